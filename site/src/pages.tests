// What the tests of the page have in common.
import json
import test_tabs { BrowserTab, css, open_blank_tab, role }
import ./rules/court { Court, Dimension }
import ./rules/example
import ./rules/fixture { Fixture }
import ./rules/plan { Plan }
import ./rules/samples { box, place_and_size, plan_of, whole_mm }
import ./rules/ticks { mm }

// The figures in the tests are worked out by hand from these two. Alone, they take 60 m of black
// and 28 m of red.
pub const hall = Court {
  ..box(2000, 2000, 20_000, 10_000),
  name: "Hall",
  clear_at_ends: mm(2000),
  clear_at_sides: mm(1000),
}

pub const tag = Court {
  ..box(10_000, 8000, 8000, 6000),
  name: "Tag",
  color: :red,
  width: Dimension { least: mm(5000), size: mm(6000), most: mm(10_000) },
}

pub fn open_with(courts: [Court], fixtures: [Fixture] = []) -> BrowserTab {
  open_plan(plan_of(courts, fixtures))
}

pub fn open_example_with(fixtures: [Fixture]) -> BrowserTab {
  var plan = example.plan()
  for fixture in fixtures { _ = plan.add_fixture(fixture) }
  open_plan(plan)
}

pub fn open_plan(plan: Plan) -> BrowserTab {
  tab = open_blank_tab()
  tab.resize(1440, 900)
  tab.visit("/")
  tab.store(:local, "plan", json.encode(plan))
  tab
}

// The path that's drawn on the floor in this color.
pub fn drawn(tab: BrowserTab, court: Court) -> Text? {
  tab.attribute(css("#floor .paintwork [stroke='{court.color.css}']"), "d")
}

// A court's left, top, length and width, as they're saved, in millimeters.
pub fn saved(tab: BrowserTab, name: Str) -> (Int, Int, Int, Int)? {
  plan = try json.try_decode<Plan>(try tab.stored(:local, "plan"))
  place_and_size(try plan.courts.first_where(it => it.name == name))
}

// A fixture's left, top, size across and size down, as they're saved, in millimeters.
pub fn saved_fixture(tab: BrowserTab, name: Str) -> (Int, Int, Int, Int)? {
  plan = try json.try_decode<Plan>(try tab.stored(:local, "plan"))
  it = try plan.fixtures.first_where(other => other.name == name)
  (whole_mm(it.left), whole_mm(it.top), whole_mm(it.across), whole_mm(it.down))
}

pub fn add_fixture(tab: BrowserTab, name: Str) {
  tab.click("Add fixture")
  tab.click(role(:menuitem, name))
}

// Presses at one point of the floor, and moves to another without letting go.
pub fn pull(tab: BrowserTab, from: (F64, F64), to: (F64, F64)) {
  tab.point_at(css("#floor"), from.0, from.1)
  tab.pointer_down()
  tab.point_at(css("#floor"), to.0, to.1)
}

pub fn enter(tab: BrowserTab, field: Str, text: Str) {
  tab.type(field, text)
  tab.press("enter")
}
