// Floors that are typed in feet and inches.
import test_tabs { BrowserTab, css, role }
import ./pages {
  add_court, color_lengths, enter, listed_groups, listed_warnings, open_file, open_with,
  saved_by_sharing,
}

with test_tabs

fn open_floor(length: Str, width: Str) -> BrowserTab {
  tab = open_with([])
  tab.type("Units", "Feet and inches")
  enter(tab, "Floor length", length)
  enter(tab, "Floor width", width)
  tab
}

fn add(tab: BrowserTab, sport: Str, entries: [(Str, Str)]) {
  add_court(tab, sport)
  for (field, text) in entries { enter(tab, field, text) }
}

fn put_at(tab: BrowserTab, left: Str, top: Str) {
  enter(tab, "From left wall", left)
  enter(tab, "From top wall", top)
}

fn add_cross_court(tab: BrowserTab, left: Str) {
  add(tab, "Volleyball", [("Length", "60"), ("Width", "30"), ("Clear space at sides", "6'")])
  tab.click("Turn")
  put_at(tab, left, "10'")
}

fn expect_one_center_line(tab: BrowserTab) {
  expect saved_by_sharing(tab) == "30.0 ft"
  expect color_lengths(tab)[1] == "Blue 235.6 ft"
  expect tab.is_visible("No close parallels, and room for every court.")
}

test "two center lines at 52 feet are one line, and stay so" {
  set_time_limit(120s)
  tab = open_floor("104", "70")
  add(tab, "Basketball", [("Length", "84"), ("Max width", "50"), ("Width", "50")])
  put_at(tab, "10'", "10'")
  add(tab, "Volleyball", [("Length", "60"), ("Width", "30")])
  put_at(tab, "22'", "20'")
  expect_one_center_line(tab)

  before = tab.stored(:local, "plan")
  tab.click("Gym settings")
  for units in ["Meters", "Feet and inches"] { tab.type("Units", units) }
  expect tab.stored(:local, "plan") == before
  expect_one_center_line(tab)

  tab.reload()
  expect_one_center_line(tab)

  for button in ["Download the plan", "New plan", "Start with a bare floor"] { tab.click(button) }
  open_file(tab, tab.downloads()[0].body)
  expect_one_center_line(tab)
}

test "six feet between two courts is enough for six feet clear, and half an inch less isn't" {
  set_time_limit(120s)
  tab = open_floor("104", "80")
  for left in ["12'", "48'"] { add_cross_court(tab, left) }
  expect listed_groups(tab) == ["2 at once Volleyball, Volleyball 2"]
  enter(tab, "From left wall", "47' 11 1/2\"")
  expect listed_groups(tab) == ["On its own Volleyball", "On its own Volleyball 2"]
}

test "a duplicate, slid an inch and back, just fits between its neighbor and the wall" {
  set_time_limit(120s)
  tab = open_floor("84", "80")
  add_cross_court(tab, "12'")
  tab.click("Duplicate")
  expect tab.value("From left wall") == "48' 0\"" and listed_warnings(tab).is_empty()
  tab.press("right")
  expect listed_warnings(tab)
    == ["Volleyball 2 is too near a wall Its clear space is 1\" short at the right wall."]
  tab.press("left")
  expect listed_groups(tab) == ["2 at once Volleyball, Volleyball 2"]
  expect listed_warnings(tab).is_empty()
}
