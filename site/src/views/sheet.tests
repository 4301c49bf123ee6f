import test_tabs { BrowserTab, css, open_tab }
import ../pages { hall, listed_groups, open_example_with, open_plan, open_with, sheet_rows, tag }
import ../rules/fixture { Fixture, bleachers, curtain, pillar }
import ../rules/marking { Shape }
import ../rules/plan { Plan }
import ../rules/samples { box, placed, spot }
import ../rules/sports
import ../rules/ticks { mm }
import ../rules/units { Units }

with test_tabs

// Tag shares 4 m of Hall's right end, and its left end crosses Hall's bottom side.
fn open_sheet() -> BrowserTab {
  tab = open_with([hall, Court { ..tag, left: mm(14_000), top: mm(8000) }])
  tab.click("Painter's sheet")
  tab
}

test "the sheet gives each color's length, and paints the lowest rank first" {
  tab = open_sheet()
  expect tab.texts(css(".color-totals td"))
    == ["Black", "Hall", "60.0 m", "3.00 m²", "Red", "Tag", "23.8 m", "1.19 m²"]
  expect tab.texts(css(".coats li")) == ["1. Red, 23.8 m Tag", "2. Black, 60.0 m Hall"]
  expect tab.texts(css(".in-all"))
    == ["That's 83.8 m in all. Shared lines are counted once, which saves 4.0 m."]
  expect tab.attribute(css(".coats li:first-child [stroke='{hall.color.css}']"), "d") == ""
}

test "the sheet says where each line goes" {
  tab = open_sheet()
  tab.set_printing(true)
  expect tab.texts(css("[aria-label='Layout of Tag'] dd"))
    == ["2", "Red, 50 mm", "8 × 6 m", "10 m", "0 m at ends, 0 m at sides"]
  expect sheet_rows(tab, "Tag")
      .map(it => [it.number, it.marking, it.course, it.length, it.notes].join(" | "))
    == [
      "1 | Side line | (14 m, 8 m) to (22 m, 8 m) | 7.95 m | 1 break for Hall.",
      "2 | Side line | (14 m, 14 m) to (22 m, 14 m) | 8 m | ",
      "3 | End line | (14 m, 8 m) to (14 m, 14 m) | 5.9 m | 1 break for Hall.",
      "4 | End line | (22 m, 8 m) to (22 m, 14 m) | 1.95 m | Uses Hall's line for 4 m. 1 break for Hall.",
    ]
}

test "a break at a shared line is measured from the width that's painted there" {
  var futsal = sports.futsal.moved_to(mm(3000), mm(4500))
  futsal.width.size = mm(15_000)
  basketball = sports.basketball.moved_to(mm(3000), mm(4500))
  (higher, each_line, in_all) =
    each(([basketball, futsal], "4.78 m", 28_980), ([futsal, basketball], "4.75 m", 28_890))
  courts = higher[..] + [sports.four_square.moved_to(mm(11_500), mm(3000))]
  tab = open_with(courts)
  tab.click("Painter's sheet")
  rows = sheet_rows(tab, "Four square")
  expect rows[2..5].map(row => "{row.marking} | {row.length} | {row.notes}")
    == ["End line", "End line", "Center line"].map(
      name => "{name} | {each_line} | 1 break for {higher[0].name}."
    )
  expect rows.sum(row => Units.metric.read(row.length) else panic("not a length")) == mm(in_all)
}

test "a row's number is drawn on its line" {
  label =
    open_sheet().attribute(css("[aria-label='Layout of Tag'] .line-number", text: "3"), "transform")
  expect label?.starts_with("translate(14000 9800)") == true
}

test "printing from the plan prints the sheet, where the keys don't change a court" {
  tab = open_with([hall, tag])
  tab.click("Tag")
  tab.set_printing(true)
  expect tab.is_visible("Painting order") and not tab.is_visible("Undo")
  tab.set_printing(false)
  tab.press("delete")
  expect tab.is_disabled("Undo")
}

test "a bare floor has a sheet too" {
  tab = open_with([])
  tab.click("Print")
  expect tab.is_visible("There's nothing to paint.")
}

// A court with this many lines, as one with dashed markings has.
fn dashed(top: Int, lines: Int) -> Court {
  dashes =
    List.filled_by(lines - 4, n => Shape.line(spot(n * 200, 1000), spot(n * 200 + 100, 1000)))
  box(1000, top, 30_000, 2000, dashes)
}

test "the browser's own Print command gets every line of a court that has many" {
  tab = open_with([dashed(1000, 100)])
  tab.set_printing(true)
  expect tab.count(css(".court-sheet .line-number")) == 100
  expect tab.count(css(".court-sheet td")) == 5 * 100
}

test "every table on the sheet has all its rows, however it's reached" {
  set_time_limit(120s)
  lines = [4, 26, 51, 120, 300, 4, 4, 4, 4, 4, 90]
  tab = open_with(List.filled_by(lines.size, n => Court {
    ..dashed(n * 2100, lines[n]),
    color: Color.all[n],
  }))

  route = each("on screen", "Print button", "Print command")
  if route == "on screen" { tab.click("Painter's sheet") }
  if route == "Print button" { tab.click("Print") }
  if route != "on screen" { tab.set_printing(true) }
  expect tab.count(css(".color-totals tbody tr")) == lines.size
  expect tab.texts(css(".court-sheet td:first-child"))
    == lines.flat_map(count => List.filled_by(count, n => "{n + 1}"))
}

test "the finished floor is as wide as the page, names the courts, and marks two walls" {
  tab = open_tab("/")
  tab.click("Painter's sheet")
  tab.set_printing(each(false, true))
  expect tab.texts(css("#finished-floor .tag")).sorted()
    == ["Badminton", "Badminton 2", "Basketball", "Futsal", "Volleyball"]
  (page, floor) =
    (tab.bounding_box(css(".sheet hgroup")), tab.bounding_box(css("#finished-floor > rect")))
  expect floor.width > page.width * 0.95
  top = tab.bounding_box(css("#finished-floor text", text: "Top wall"))
  left = tab.bounding_box(css("#finished-floor text", text: "Left wall"))
  expect top.y + top.height <= floor.y and left.x + left.width <= floor.x
}

test "a floor that's deeper than it's long still fits on one sheet of paper" {
  tab = open_plan(Plan { length: mm(15_000), width: mm(40_000), courts: [] })
  tab.click("Painter's sheet")
  expect tab.bounding_box(css("#finished-floor")).height <= 845.0
}

test "the sheet lists and draws a curtain, and says that its one group is with that out" {
  tab = open_example_with([placed(curtain, 18_500, 0)])
  tab.click("Painter's sheet")
  expect tab.texts(css(".fixture-table td"))
    == ["Curtain", "Movable", "(18.5 m, 0 m)", "0.1 × 24 m"]
  expect tab.texts(css(".what-is-out")) == ["This is with Curtain out."]
  expect listed_groups(tab) == ["3 at once Volleyball, Badminton, Badminton 2"]
  expect tab.texts(css("#finished-floor .tag")).sorted()
    == ["Badminton", "Badminton 2", "Basketball", "Curtain", "Futsal", "Volleyball"]
  expect tab.count(css("#finished-floor > .fixture")) == 1
  expect tab.count(css(".court-sheet svg > .fixture")) == 5
  expect tab.texts(css(".court-sheet .tag")) == List.filled(5, "Curtain")
  expect tab.texts(css(".unresolved li"))[..2] == ["4.38 m", "19.62 m"].map(
    down => "Futsal runs 120 mm from Basketball. "
      + "Around (17 m, {down}), Side line is beside side line for 28.0 m."
  )
}

test "the sheet lists all 20 fixtures, and says which are out and which are put away" {
  away = Fixture { ..bleachers, state: :put_away }
  tab = open_with([], [curtain, away, bleachers] + List.filled(17, pillar))
  tab.set_printing(true)
  expect tab.texts(css(".fixture-table td:nth-child(2)"))
    == List<Text>.filled(3, "Movable") + List<Text>.filled(17, "Permanent")
  expect tab.texts(css(".what-is-out"))
    == ["This is with Curtain and Bleachers 2 out, and with Bleachers put away."]
}

test "a sheet with no fixtures says nothing of them" {
  tab = open_sheet()
  expect tab.count(css(".fixture-table, .what-is-out, .blocked")) == 0
}

test "a name with no room at its corner stays on the floor, clear of the wall's" {
  tab = open_example_with([placed(bleachers, 7000, 0)])
  tab.click("Painter's sheet")
  name = tab.bounding_box(css("#finished-floor text", text: "Bleachers"))
  expect name.y >= tab.bounding_box(css("#finished-floor > rect:first-child")).y
}
