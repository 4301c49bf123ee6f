import json
import test_tabs { BrowserTab, css, open_tab, wait }
import ../rules/court { Court }
import ../rules/fixture { curtain, pillar }
import ../rules/samples { placed, plan_of }
import ../rules/plan { Plan }
import ../rules/sports
import ../pages {
  badge, enter, expect_zoomed_in_on, hall, listed_groups, listed_warnings, open_example_with,
  open_plan, open_with, tag, warning_button,
}
import ../rules/ticks { mm }

with test_tabs

// How many of the listed warnings aren't of a long break, and how many are.
fn kinds(tab: BrowserTab) -> (Int, Int) {
  long_breaks = listed_warnings(tab).count(it => it.contains("a long break"))
  (listed_warnings(tab).size - long_breaks, long_breaks)
}

test "a close parallel is listed and marked on the floor, by the distance that's set" {
  tab = open_with([hall, Court { ..tag, left: mm(13_880) }])
  expect listed_warnings(tab)
    == ["Tag runs 120 mm from Hall Around (21.88 m, 10 m), End line is beside end line for 4.0 m."]
  expect tab.attribute(css(".too-close"), "d") == "M21880 8000L21880 12000"
  enter(tab, "Flag parallels closer than", "120")
  expect listed_warnings(tab).is_empty()
}

test "two close parallels that are alike are told apart by their places" {
  expect listed_warnings(open_tab("/"))[..2] == ["4.38 m", "19.62 m"].map(
    down => "Futsal runs 120 mm from Basketball "
      + "Around (17 m, {down}), Side line is beside side line for 28.0 m."
  )
}

test "snapping clears the example's close parallels, if its reach is long enough" {
  tab = open_tab("/")
  tab.click("Show 4 more")
  expect kinds(tab) == (7, 1)
  enter(tab, "Snap lines that are within", "10")
  tab.click("Snap all")
  expect kinds(tab) == (7, 1)
  tab.click("Undo")
  tab.click("Snap all")
  expect kinds(tab) == (0, 3)
}

test "walls and colors are checked, and a click selects the court" {
  tab = open_with([Court { ..hall, left: mm(1500) }, Court { ..tag, top: mm(-300), color: :black }])
  expect listed_warnings(tab) == [
    "Hall is too near a wall Its clear space is 0.5 m short at the left wall.",
    "Tag runs off the floor It goes 0.3 m past a wall, so it can't be played on.",
    "Tag is the same color as Hall They overlap, so players can't tell their lines apart.",
  ]
  tab.click(css("li:last-child .caution"))
  expect tab.value("Name") == "Tag"
}

test "a court's one warning names each wall where it's short, and by how much" {
  cramped = hall.moved_to(mm(1900), mm(600))
  tab = open_plan(Plan { length: mm(23_700), width: mm(11_300), courts: [cramped] })
  expect listed_warnings(tab) == [
    "Hall is too near a wall Its clear space is 0.1 m short at the left wall, "
      + "0.2 m short at the right wall, 0.4 m short at the top wall "
      + "and 0.3 m short at the bottom wall.",
  ]
}

test "a court that's made too narrow for its markings is pointed out" {
  tab = open_with([sports.futsal.moved_to(mm(3000), mm(3000))])
  expect listed_warnings(tab).is_empty()
  tab.click("Futsal")
  enter(tab, "Max width", "14")
  expect listed_warnings(tab)
    == ["Futsal has a marking outside its boundary Penalty arc sticks out by 0.5 m."]
}

test "a clear space that's short by a hair isn't said to be short by nothing" {
  tab = open_with([Court { ..hall, clear_at_ends: mm(1829) }])
  tab.click("Hall")
  enter(tab, "From left wall", "6 ft")
  expect listed_warnings(tab)
    == ["Hall is too near a wall Its clear space is less than 1 mm short at the left wall."]
}

test "a pillar in the clear space gives the shortest slide, and one in the court blocks it" {
  short = "Basketball is too near Pillar Its clear space is"
  tab = open_with([])
  for (left, top, warning, group_count) in [
    (10_000, 2100, "", 1),
    (10_000, 2400, "{short} 0.3 m short at Pillar.", 1),
    (800, 2400, "{short} 0.2 m short at Pillar.", 1),
    (10_000, 4100, "{short} 2 m short at Pillar.", 1),
    (10_000, 4101, "Pillar blocks Basketball It's permanent, so the court can't be played on.", 0),
  ] {
    plan = plan_of([sports.basketball.moved_to(mm(3000), mm(4500))], [placed(pillar, left, top)])
    tab.store(:local, "plan", json.encode(plan))
    expect listed_warnings(tab).join("") == warning and listed_groups(tab).size == group_count
  }

  expect tab.texts(css(".groups li"))
    == ["Blocked Pillar blocks Basketball.", "Every court on the floor is blocked."]
}

test "a curtain gets no warning for the courts that it blocks, but does for a clear space" {
  (left, count) = each((18_500, "8"), (18_000, "9"))
  tab = open_example_with([placed(curtain, left, 0)])
  ninth = "Badminton 2 is too near Curtain Its clear space is 0.2 m short at Curtain."
  expect badge(tab, "To check") == count and (listed_warnings(tab)[0] == ninth) == (count == "9")
  tab.click("Curtain out")
  expect badge(tab, "To check") == "8" and listed_groups(tab).size == 3
}

test "a click on a fixture's warning selects the court, and zooms in where the two meet" {
  (fixture, x, y) = each(
    (placed(pillar, 11_800, 7800), 12_000.0, 8000.0),
    (placed(curtain, 22_950, 0), 23_000.0, 7000.0),
  )
  tab = open_with([hall], [fixture])
  tab.click(warning_button)
  expect tab.value("Name") == "Hall"
  expect_zoomed_in_on(tab, x, y)
}
