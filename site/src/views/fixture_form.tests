import test_tabs { css, open_tab, role }
import ../pages { add_fixture, enter, hall, open_example_with, open_file, open_with, saved_fixture }
import ../rules/fixture { curtain, pillar }
import ../rules/samples { placed }

with test_tabs

const names = css(".fixture-list .layer-name")

test "two of the ready-made fixtures are permanent, and two are movable and out" {
  tab = open_with([])
  for (name, state) in [
    ("Pillar", "permanent"), ("Stage", "permanent"), ("Bleachers", "out"), ("Curtain", "out"),
  ] {
    add_fixture(tab, name)
    expect (tab.value("Name"), tab.value("Kind")) == (name, state)
  }

  expect tab.texts(css(".layer small")) == ["0.4 × 0.4 m", "5 × 10 m", "20 × 1.6 m", "0.1 × 24 m"]
  expect saved_fixture(tab, "Curtain") == (16_950, 0, 100, 24_000)
}

test "a fixture's name counts up from another fixture's or a court's" {
  tab = open_tab("/")
  for _ in 0..2 { add_fixture(tab, "Pillar") }
  expect tab.texts(names) == ["Pillar", "Pillar 2"]
  enter(tab, "Name", "Basketball")
  expect tab.texts(names) == ["Pillar", "Basketball 2"]
}

test "every detail can be typed, even past a wall, but not a size of 9 mm" {
  tab = open_with([hall], [pillar])
  tab.click("Pillar")
  for (field, typed) in [
    ("Size across", "10 mm"), ("Size down", "30"), ("From left wall", "35"),
    ("From top wall", "-0.2"),
  ] {
    enter(tab, field, typed)
  }

  tab.type("Kind", "Movable, put away")
  expect not tab.is_checked("Pillar out")
  for field in ["Size across", "Size down"] { enter(tab, field, "9 mm") }
  expect tab.texts(css(".field .danger")) == List.filled(2, "Enter from 0.01 m to 200 m.")
  expect saved_fixture(tab, "Pillar") == (35_000, -200, 10, 30_000)
}

test "a locked fixture's place can't be typed" {
  tab = open_with([], [pillar])
  tab.click("Pillar")
  tab.click("Lock Pillar")
  expect tab.is_disabled("From left wall") and tab.is_disabled("From top wall")
}

test "resizing the floor doesn't move a fixture" {
  tab = open_with([], [placed(pillar, 30_000, 20_000)])
  for field in ["Floor length", "Floor width"] { enter(tab, field, "15") }
  expect saved_fixture(tab, "Pillar") == (30_000, 20_000, 400, 400)
}

test "a 21st fixture is refused, and a court isn't" {
  tab = open_with([], List.filled(19, pillar))
  add_fixture(tab, "Stage")
  expect tab.is_disabled("Add fixture") and tab.is_visible("A floor can have up to 20 fixtures.")
  expect tab.is_enabled("Add court")
}

test "a curtain that's put away is the same after a reload, and once downloaded and opened" {
  tab = open_example_with([placed(curtain, 18_500, 0)])
  tab.click("Curtain out")
  before = tab.stored(:local, "plan")
  tab.reload()
  expect tab.texts(names) == ["Curtain"] and not tab.is_checked("Curtain out")
  tab.click("Download the plan")
  tab.click("New plan")
  tab.click("Start from the example")
  expect tab.count(names) == 0
  open_file(tab, tab.downloads()[0].body)
  expect tab.stored(:local, "plan") == before and not tab.is_checked("Curtain out")
}
