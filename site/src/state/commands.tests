import test_tabs { css, open_tab, role }
import ../pages {
  add_fixture, enter, hall, listed_groups, listed_warnings, open_with, pull, saved, saved_fixture,
  saved_place, tag, to_paint,
}
import ../rules/fixture { bleachers, curtain, pillar, stage }
import ../rules/samples { placed }
import ../rules/sports
import ../rules/ticks { mm }

with test_tabs

test "the tools turn, center, duplicate and remove the selected court" {
  tab = open_with([hall, tag])
  expect tab.is_disabled("Turn") and tab.is_disabled("Remove")
  tab.click("Hall")
  tab.click("Center")
  expect saved(tab, "Hall") == (7000, 7000, 20_000, 10_000)
  tab.click("Turn")
  expect saved(tab, "Hall") == (12_000, 2000, 20_000, 10_000)
  tab.click("Duplicate")
  expect saved(tab, "Hall 2") == (23_000, 2000, 20_000, 10_000)
  tab.click("Remove")
  expect tab.texts(css(".layer-name")) == ["Hall", "Tag"]
}

test "a court's copy goes alongside, on a side that has room, or else a meter down and right" {
  (court, place) = each(
    (sports.badminton.moved_to(mm(5000), mm(15_000)), (5000, 7700)),
    (sports.basketball.moved_to(mm(3000), mm(4500)), (4000, 5500)),
  )
  tab = open_with([court])
  tab.click(court.name)
  tab.click("Duplicate")
  expect saved_place(tab, "{court.name} 2") == place
}

test "a fixture's copy goes a meter from its longer side, and isn't locked" {
  (fixture, place) = each(
    (placed(bleachers, 7000, 22_400), (7000, 19_800)),
    (placed(pillar, 12_000, 10_000), (13_400, 10_000)),
  )
  tab = open_with([], [fixture])
  for control in [fixture.name, "Lock {fixture.name}", "Duplicate"] { tab.click(control) }
  expect saved_fixture(tab, "{fixture.name} 2").map(it => (it.0, it.1)) == place
  expect tab.attribute("Lock {fixture.name} 2", "aria-pressed") == "false"
}

test "a nudge brings back a court that's mostly past a wall, but only stops a fixture going farther" {
  tab = open_with(
    [sports.four_square.moved_to(mm(33_000), mm(5000))],
    [placed(stage, 33_000, 5000)],
  )
  tab.click("Four square")
  tab.press("left")
  expect saved_place(tab, "Four square") == (31_560, 5000)
  tab.click("Stage")
  tab.press("right")
  expect saved_fixture(tab, "Stage") == (33_000, 5000, 5000, 10_000)
  tab.press("left")
  expect saved_fixture(tab, "Stage") == (32_990, 5000, 5000, 10_000)
}

test "a copy's name counts up from the number that the court's ends in" {
  tab = open_with([Court { ..tag, name: "Under 12" }])
  for _ in 0..2 {
    tab.click("Under 12")
    tab.click("Duplicate")
  }

  expect tab.texts(css(".layer-name")) == ["Under 12", "Under 13", "Under 14"]
}

test "a copy of the example's Badminton skips the number that's taken" {
  tab = open_tab("/")
  tab.click("Badminton")
  tab.click("Duplicate")
  expect tab.value("Name") == "Badminton 3"
}

test "the keys slide and snap a court, unless it's locked" {
  tab = open_with([Court { ..hall, clear_at_ends: mm(1000) }, Court { ..tag, left: mm(13_750) }])
  tab.click("Tag")
  for key in ["shift+right", "right", "up"] { tab.press(key) }
  expect saved(tab, "Tag") == (13_860, 7990, 8000, 6000)
  tab.click("Lock Tag")
  for key in ["s", "shift+s", "r", "c", "left"] { tab.press(key) }
  expect saved(tab, "Tag") == (13_860, 7990, 8000, 6000)
  for key in ["ctrl+z", "ctrl+z", "s"] { tab.press(key) }
  expect saved(tab, "Tag") == (14_000, 7990, 8000, 6000) and tab.is_visible("Tag slid into line.")
}

test "a drag that's interrupted isn't saved" {
  key = each("escape", "ctrl+z", "delete")
  tab = open_with([hall, tag])
  pull(tab, (14_000.0, 10_000.0), (6100.0, 4100.0))
  tab.press(key)
  tab.point_at(css("#floor"), 7000.0, 7000.0)
  tab.pointer_up()
  expect saved(tab, "Tag") == if key == "delete" { none } else { some((10_000, 8000, 8000, 6000)) }
}

test "the arrow keys that rank a court don't also slide it" {
  tab = open_with([hall, tag])
  tab.click("Tag")
  tab.press_in("Move Tag", "space")
  for key in ["up", "space"] { tab.press(key) }
  expect tab.texts(css(".layer-name")) == ["Tag", "Hall"]
  expect saved(tab, "Tag") == (10_000, 8000, 8000, 6000)
}

test "keys that are meant for the colors, a field or a menu leave the court alone" {
  tab = open_with([hall, tag])
  tab.click("Tag")
  tab.press_in("Red", "right")
  expect tab.is_checked(role(:radio, "Blue"))
  tab.press_in("Name", "left")
  tab.click("Add court")
  for key in ["down", "d", "c"] { tab.press(key) }
  expect saved(tab, "Tag") == (10_000, 8000, 8000, 6000) and tab.count(css(".layer")) == 2
}

test "the arrow keys that scroll the groups don't slide a court" {
  tab = open_with([hall, tag])
  tab.click("Tag")
  tab.press_in("Groups of courts", "right")
  expect saved(tab, "Tag") == (10_000, 8000, 8000, 6000)
}

test "a control that has a use for an arrow key keeps it from the court" {
  tab = open_with([hall, tag])
  tab.click("Tag")
  tab.click("Zoom in")
  key = each("left", "right")
  for control in ["Gym floor", "Red", "Name", "Length", "Groups of courts", "Painter's sheet"] {
    if control == "Painter's sheet" { tab.click(control) }
    tab.press_in(control, key)
    expect (control, saved(tab, "Tag")) == (control, some((10_000, 8000, 8000, 6000)))
  }
}

test "the keys are listed" {
  tab = open_with([])
  tab.click("Keys")
  expect tab.is_visible("Turn a quarter")
}

test "the tools center, turn, duplicate and remove the selected fixture, and don't snap it" {
  tab = open_with([hall], [bleachers])
  tab.click("Bleachers")
  expect tab.is_disabled("Snap")
  tab.click("Center")
  expect saved_fixture(tab, "Bleachers") == (7000, 11_200, 20_000, 1600)
  tab.click("Turn")
  expect saved_fixture(tab, "Bleachers") == (16_200, 2000, 1600, 20_000)
  tab.click("Duplicate")
  expect saved_fixture(tab, "Bleachers 2") == (18_800, 2000, 1600, 20_000)
  tab.click("Remove")
  expect tab.texts(css(".layer-name")) == ["Hall", "Bleachers"]
}

test "the keys slide a fixture, unless it's locked" {
  tab = open_with([hall], [placed(curtain, 1800, 0)])
  tab.click("Curtain")
  for key in ["shift+right", "right", "up", "s", "shift+s"] { tab.press(key) }
  expect saved_fixture(tab, "Curtain") == (1910, -10, 100, 24_000)
  tab.click("Lock Curtain")
  for key in ["r", "c", "left"] { tab.press(key) }
  expect saved_fixture(tab, "Curtain") == (1910, -10, 100, 24_000) and tab.is_disabled("Turn")
}

test "the arrow keys in a fixture's kind, or among the switches, don't slide it" {
  tab = open_with([], [placed(curtain, 1800, 0)])
  tab.click("Curtain")
  for control in ["Curtain out", "Kind"] { tab.press_in(control, "down") }
  expect saved_fixture(tab, "Curtain") == (1800, 0, 100, 24_000)
}

test "a court and a fixture are each duplicated until their own limit" {
  (courts, fixtures) = each((20, 1), (1, 20))
  tab = open_with(List.filled(courts, tag), List.filled(fixtures, pillar))
  for (name, count) in [("Tag", courts), ("Pillar", fixtures)] {
    tab.click(name)
    expect tab.is_disabled("Duplicate") == (count == 20)
    tab.press("d")
  }

  expect tab.count(css(".layer")) == 22
}

test "a pillar in the example blocks three courts until it's removed, and again after Undo" {
  tab = open_tab("/")
  tab.click("Show 4 more")
  (warnings, groups) = (listed_warnings(tab), listed_groups(tab))
  add_fixture(tab, "Pillar")
  enter(tab, "From left wall", "12")
  enter(tab, "From top wall", "10")
  blocks = ["Basketball", "Futsal", "Badminton 2"].map(
    name => "Pillar blocks {name} It's permanent, so the court can't be played on."
  )
  expect listed_warnings(tab) == blocks + warnings and warnings.size == 8
  expect listed_groups(tab) == ["2 at once Volleyball, Badminton"]
  expect to_paint(tab) == "583.5 m"
  tab.click("Remove")
  expect listed_groups(tab) == groups and groups.size == 3
  tab.click("Undo")
  expect listed_groups(tab) == ["2 at once Volleyball, Badminton"]
}
