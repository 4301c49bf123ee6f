// What the tests of the page have in common.
import json
import test_tabs { BrowserTab, css, open_blank_tab, role, wait }
import ./rules/court { Court, Dimension }
import ./rules/example
import ./rules/fixture { Fixture }
import ./rules/plan { Plan }
import ./rules/samples { box, place_and_size, plan_of, whole_mm }
import ./rules/ticks { mm }

// The figures in the tests are worked out by hand from these two. Alone, they take 60 m of black
// and 28 m of red.
pub const hall = Court {
  ..box(2000, 2000, 20_000, 10_000),
  name: "Hall",
  clear_at_ends: mm(2000),
  clear_at_sides: mm(1000),
}

pub const tag = Court {
  ..box(10_000, 8000, 8000, 6000),
  name: "Tag",
  color: :red,
  width: Dimension { least: mm(5000), size: mm(6000), most: mm(10_000) },
}

pub fn open_with(courts: [Court], fixtures: [Fixture] = []) -> BrowserTab {
  open_plan(plan_of(courts, fixtures))
}

pub fn open_example_with(fixtures: [Fixture]) -> BrowserTab {
  var plan = example.plan()
  for fixture in fixtures { _ = plan.add(:fixture(fixture)) }
  open_plan(plan)
}

pub fn open_plan(plan: Plan) -> BrowserTab {
  tab = open_blank_tab()
  tab.resize(1440, 900)
  tab.visit("/")
  tab.store(:local, "plan", json.encode(plan))
  tab
}

// The path that's drawn on the floor in this color.
pub fn drawn(tab: BrowserTab, court: Court) -> Text? {
  tab.attribute(css("#floor .paintwork [stroke='{court.color.css}']"), "d")
}

// A court's left, top, length and width, as they're saved, in millimeters.
pub fn saved(tab: BrowserTab, name: Str) -> (Int, Int, Int, Int)? {
  plan = try json.try_decode<Plan>(try tab.stored(:local, "plan"))
  place_and_size(try plan.courts.first_where(it => it.name == name))
}

// Just its left and top.
pub fn saved_place(tab: BrowserTab, name: Str) -> (Int, Int)? {
  saved(tab, name).map(it => (it.0, it.1))
}

// A fixture's left, top, size across and size down, as they're saved, in millimeters.
pub fn saved_fixture(tab: BrowserTab, name: Str) -> (Int, Int, Int, Int)? {
  plan = try json.try_decode<Plan>(try tab.stored(:local, "plan"))
  it = try plan.fixtures.first_where(other => other.name == name)
  (whole_mm(it.left), whole_mm(it.top), whole_mm(it.across), whole_mm(it.down))
}

pub const warning_button = css(".caution")

// The warnings that "To check" lists, each as its title and then its detail.
pub fn listed_warnings(tab: BrowserTab) -> List<Text> { tab.texts(warning_button) }

pub fn listed_groups(tab: BrowserTab) -> List<Text> { tab.texts(css(".group")) }

// The figure beside the heading of the panel that has this name.
pub fn badge(tab: BrowserTab, panel: Str) -> Text {
  tab.texts(css("[aria-label='{panel}'] .badge")).join(" ")
}

pub fn to_paint(tab: BrowserTab) -> Text { tab.texts(css(".figures dd"))[0] }

pub fn saved_by_sharing(tab: BrowserTab) -> Text { tab.texts(css(".figures dd"))[1] }

pub fn color_lengths(tab: BrowserTab) -> List<Text> { tab.texts(css(".totals li")) }

pub data SheetRow { number: Text, marking: Text, course: Text, length: Text, notes: Text }

// A court's measurements on the sheet, which has to be showing.
pub fn sheet_rows(tab: BrowserTab, court: Str) -> List<SheetRow> {
  tab.texts(css("[aria-label='Layout of {court}'] td")).chunks(5).list().map(cells => SheetRow {
    number: cells[0],
    marking: cells[1],
    course: cells[2],
    length: cells[3],
    notes: cells[4],
  })
}

// The frame shows 7 m of floor, around this place in millimeters. It's measured from the selected
// court.
pub fn expect_zoomed_in_on(tab: BrowserTab, x: F64, y: F64) {
  wait(1s)
  area = css("#floor .playing-area")
  [left, top, across] = ["x", "y", "width"].filter_map(it => tab.attribute(area, it)?.to_float())
    else panic("no court is selected")
  (frame, court) = (tab.bounding_box(css("#frame")), tab.bounding_box(area))
  scale = court.width / across
  expect (7000.0 * scale).is_near(frame.width, 2.0)
  expect (court.x + (x - left) * scale).is_near(frame.x + frame.width / 2.0, 2.0)
  expect (court.y + (y - top) * scale).is_near(frame.y + frame.height / 2.0, 2.0)
}

pub fn add_court(tab: BrowserTab, name: Str) {
  tab.click("Add court")
  tab.click(role(:menuitem, name))
}

pub fn add_fixture(tab: BrowserTab, name: Str) {
  tab.click("Add fixture")
  tab.click(role(:menuitem, name))
}

// Presses at one point of the floor, and moves to another without letting go.
pub fn pull(tab: BrowserTab, from: (F64, F64), to: (F64, F64)) {
  tab.point_at(css("#floor"), from.0, from.1)
  tab.pointer_down()
  tab.point_at(css("#floor"), to.0, to.1)
}

pub fn enter(tab: BrowserTab, field: Str, text: Str) {
  tab.type(field, text)
  tab.press("enter")
}

pub fn open_file(tab: BrowserTab, contents: [u8]) {
  tab.add_file("gym.json", "application/json", contents)
  tab.type(css("input[type=file]"), "gym.json")
}
