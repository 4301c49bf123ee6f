// What "To check" warns of, and where a click on a warning goes.
import json
import test_tabs { BrowserTab, css, open_tab }
import ./pages {
  badge, enter, expect_zoomed_in_on, hall, listed_groups, listed_warnings, open_example_with,
  open_plan, open_with, saved, sheet_rows, tag, warning_button,
}
import ./rules/court { Court }
import ./rules/fixture { curtain, pillar }
import ./rules/marking { Marking, crosswise, far, lengthwise, middle, near }
import ./rules/plan { Plan }
import ./rules/samples { placed, plan_of }
import ./rules/sports
import ./rules/ticks { mm }

with test_tabs

const basketball = sports.basketball.moved_to(mm(3000), mm(4500))
const shortest = "Shortest piece to paint"

// Walls, colors and stray markings

test "walls and colors are checked, and a click selects the court" {
  tab = open_with([Court { ..hall, left: mm(1500) }, Court { ..tag, top: mm(-300), color: :black }])
  expect listed_warnings(tab) == [
    "Hall is too near a wall Its clear space is 0.5 m short at the left wall.",
    "Tag runs off the floor It goes 0.3 m past a wall, so it can't be played on.",
    "Tag is the same color as Hall They overlap, so players can't tell their lines apart.",
  ]
  tab.click(css("li:last-child .caution"))
  expect tab.value("Name") == "Tag"
}

test "a court's one warning names each wall where it's short, and by how much" {
  cramped = hall.moved_to(mm(1900), mm(600))
  tab = open_plan(Plan { length: mm(23_700), width: mm(11_300), courts: [cramped] })
  expect listed_warnings(tab) == [
    "Hall is too near a wall Its clear space is 0.1 m short at the left wall, "
      + "0.2 m short at the right wall, 0.4 m short at the top wall "
      + "and 0.3 m short at the bottom wall.",
  ]
}

test "a court that's made too narrow for its markings is pointed out" {
  tab = open_with([sports.futsal.moved_to(mm(3000), mm(3000))])
  expect listed_warnings(tab).is_empty()
  tab.click("Futsal")
  enter(tab, "Max width", "14")
  expect listed_warnings(tab)
    == ["Futsal has a marking outside its boundary Penalty arc sticks out by 0.5 m."]
}

test "a clear space that's short by a hair isn't said to be short by nothing" {
  tab = open_with([Court { ..hall, clear_at_ends: mm(1829) }])
  tab.click("Hall")
  enter(tab, "From left wall", "6 ft")
  expect listed_warnings(tab)
    == ["Hall is too near a wall Its clear space is less than 1 mm short at the left wall."]
}

// Fixtures

test "a pillar in the clear space gives the shortest slide, and one in the court blocks it" {
  short = "Basketball is too near Pillar Its clear space is"
  tab = open_with([])
  for (left, top, warning, group_count) in [
    (10_000, 2100, "", 1),
    (10_000, 2400, "{short} 0.3 m short at Pillar.", 1),
    (800, 2400, "{short} 0.2 m short at Pillar.", 1),
    (10_000, 4100, "{short} 2 m short at Pillar.", 1),
    (10_000, 4101, "Pillar blocks Basketball It's permanent, so the court can't be played on.", 0),
  ] {
    plan = plan_of([basketball], [placed(pillar, left, top)])
    tab.store(:local, "plan", json.encode(plan))
    expect listed_warnings(tab).join("") == warning and listed_groups(tab).size == group_count
  }

  expect tab.texts(css(".groups li"))
    == ["Blocked Pillar blocks Basketball.", "Every court on the floor is blocked."]
}

test "a curtain gets no warning for the courts that it blocks, but does for a clear space" {
  (left, count) = each((18_500, "8"), (18_000, "9"))
  tab = open_example_with([placed(curtain, left, 0)])
  ninth = "Badminton 2 is too near Curtain Its clear space is 0.2 m short at Curtain."
  expect badge(tab, "To check") == count and (listed_warnings(tab)[0] == ninth) == (count == "9")
  tab.click("Curtain out")
  expect badge(tab, "To check") == "8" and listed_groups(tab).size == 3
}

test "a click on a fixture's warning selects the court, and zooms in where the two meet" {
  (fixture, x, y) = each(
    (placed(pillar, 11_800, 7800), 12_000.0, 8000.0),
    (placed(curtain, 22_950, 0), 23_000.0, 7000.0),
  )
  tab = open_with([hall], [fixture])
  tab.click(warning_button)
  expect tab.value("Name") == "Hall"
  expect_zoomed_in_on(tab, x, y)
}

// Close parallels

// How many of the listed warnings aren't of a long break, and how many are.
fn kinds(tab: BrowserTab) -> (Int, Int) {
  long_breaks = listed_warnings(tab).count(it => it.contains("a long break"))
  (listed_warnings(tab).size - long_breaks, long_breaks)
}

test "a close parallel is listed and marked on the floor, by the distance that's set" {
  tab = open_with([hall, Court { ..tag, left: mm(13_880) }])
  expect listed_warnings(tab)
    == ["Tag runs 120 mm from Hall Around (21.88 m, 10 m), End line is beside end line for 4.0 m."]
  expect tab.attribute(css(".too-close"), "d") == "M21880 8000L21880 12000"
  enter(tab, "Flag parallels closer than", "120")
  expect listed_warnings(tab).is_empty()
}

test "two close parallels that are alike are told apart by their places" {
  expect listed_warnings(open_tab("/"))[..2] == ["4.38 m", "19.62 m"].map(
    down => "Futsal runs 120 mm from Basketball "
      + "Around (17 m, {down}), Side line is beside side line for 28.0 m."
  )
}

test "snapping clears the example's close parallels, if its reach is long enough" {
  tab = open_tab("/")
  tab.click("Show 4 more")
  expect kinds(tab) == (7, 1)
  enter(tab, "Snap lines that are within", "10")
  tab.click("Snap all")
  expect kinds(tab) == (7, 1)
  tab.click("Undo")
  tab.click("Snap all")
  expect kinds(tab) == (0, 3)
}

// Markings that are left with no paint

const lost = "Custom court's Line isn't painted at all"

// Under the `higher` courts is a custom one, with a line across it that's `along` from its left
// end.
fn open_line(higher: [Court], along: Int, from: Int, to: Int) -> BrowserTab {
  line = Marking { name: "Line", shape: crosswise(near(mm(along)), near(mm(from)), near(mm(to))) }
  custom = Court { ..sports.custom.moved_to(mm(5000), mm(1000)), markings: [line] }
  open_with(higher + [custom])
}

test "a line that's all break and dabs gets a warning, on the page and the sheet" {
  tab = open_line([basketball], 2000, 3400, 3600)
  detail = "Around (7 m, 4.5 m), none of it is left to paint."
  expect listed_warnings(tab) == ["{lost} {detail}"]
  tab.click("Painter's sheet")
  expect tab.texts(css(".unresolved li")) == ["{lost}. {detail}"]
}

test "with no shortest piece, only a line that's wholly in the break gets one" {
  (from, to, length, warnings) = each((3400, 3600, "0.1 m", 0), (3460, 3540, "0 m", 1))
  tab = open_line([basketball], 2000, from, to)
  enter(tab, shortest, "0")
  expect listed_warnings(tab).map(it => it.starts_with(lost)) == List.filled(warnings, true)
  tab.click("Painter's sheet")
  expect sheet_rows(tab, "Custom court")[4].length == length
}

test "a line that shares a dab gets one, unless that's long enough to paint" {
  tab = open_line([basketball, sports.volleyball.moved_to(mm(8000), mm(4050))], 3000, 3150, 3350)
  enter(tab, shortest, "401")
  tab.click("Painter's sheet")
  expect tab.texts(css(".unresolved li")).filter(it => it.contains("at all"))
    == ["{lost}. Around (8 m, 4.25 m), none of it is left to paint."]
  tab.click("Floor plan")
  enter(tab, shortest, "400")
  tab.click("Painter's sheet")
  expect not tab.texts(css(".sheet"))[0].contains("at all")
}

test "a click selects the marking's court, and zooms in on its middle" {
  tab = open_line([basketball], 2000, 3400, 3600)
  tab.click(warning_button)
  expect tab.value("Name") == "Custom court"
  expect_zoomed_in_on(tab, 7000.0, 4500.0)
}

// Long breaks, as where a straight line grazes a higher-ranked curve

fn open_badminton_at(left: Int) -> BrowserTab {
  open_with([basketball, Court { ..sports.badminton.moved_to(mm(left), mm(5400)), turns: 1 }])
}

test "a line that loses over half a meter in one break gets a warning" {
  expect listed_warnings(open_badminton_at(10_900)) == [
    "Badminton loses 1.378 m of line to Basketball "
      + "Around (11.36 m, 12 m), Singles side line has a long break.",
  ]
}

test "a line whose longest break is 0.452 m gets none" {
  expect listed_warnings(open_badminton_at(10_500)).is_empty()
}

const badminton_2 = "Badminton 2 loses 1.378 m of line to Basketball"

test "the example's one long break comes after its other warnings" {
  tab = open_tab("/")
  tab.click("Show 4 more")
  expect listed_warnings(tab).map(it => it.starts_with(badminton_2))
    == [false, false, false, false, false, false, false, true]
}

test "Snap all leaves the example three long breaks, which are on the sheet too" {
  tab = open_tab("/")
  tab.click("Snap all")
  expect ["Basketball", "Volleyball", "Futsal", "Badminton", "Badminton 2"].filter_map(
    name => saved(tab, name)
  )
    == [
      (3000, 4500, 28_000, 15_000),
      (22_000, 3000, 18_000, 9000),
      (3000, 4500, 28_000, 15_000),
      (3360, 5400, 13_400, 6100),
      (10_900, 5400, 13_400, 6100),
    ]
  badminton = "Badminton loses 1.012 m of line to Basketball and Futsal"
  expected = [
    (badminton_2, "11.36 m, 12 m"),
    (badminton, "9 m, 9.994 m"),
    (badminton, "9 m, 14.006 m"),
  ].map(((title, place)) => (title, "Around ({place}), Singles side line has a long break."))
  expect listed_warnings(tab) == expected.map(it => "{it.0} {it.1}")
  tab.click("Painter's sheet")
  expect tab.texts(css(".unresolved li")) == expected.map(it => "{it.0}. {it.1}")
}

test "a click selects the court that loses the paint, and zooms in on the break" {
  tab = open_badminton_at(10_900)
  tab.click(warning_button)
  expect tab.value("Name") == "Badminton"
  expect_zoomed_in_on(tab, 11_360.0, 12_000.0)
}

// Long breaks across the joint of a line that's entered as two halves

fn open_under(higher: Court, top: Int, markings: [Marking]) -> BrowserTab {
  custom = Court { ..sports.custom.moved_to(mm(11_000), mm(top)), markings }
  tab = open_with([higher, custom])
  enter(tab, shortest, "400")
  tab
}

// The half and its mirror image, or else two markings.
fn halves(mirrored: Marking, other: Marking) -> List<Marking> {
  if each(true, false) { return [mirrored] }
  [Marking { name: mirrored.name, shape: mirrored.shape }, other]
}

test "a dab at the joint is one dab, and makes one long break" {
  markings = halves(
    Marking {
      name: "Line",
      shape: crosswise(near(mm(2000)), near(), middle()),
      on_both_sides: true,
    },
    Marking { name: "Rest", shape: crosswise(near(mm(2000)), middle(), far()) },
  )
  tab = open_under(sports.badminton.moved_to(mm(5000), mm(7000)), 3730, markings)
  loses = "Custom court loses 0.55 m of line to Badminton"
  expect badge(tab, "Crossings") == "5"
  expect listed_warnings(tab) == [
    "{loses} Around (11 m, 7.23 m), End line has a long break.",
    "{loses} Around (13 m, 7.23 m), Line has a long break.",
  ]
  tab.click("Painter's sheet")
  expect tab.texts(css(".dabs"))[0].contains(" 2 dabs in all")
  expect sheet_rows(tab, "Custom court")[4..].map(row => row.notes)
    == List.filled(2, "1 break for Badminton. 1 dab left out.")
}

test "a long break across the joint has one warning, which names the first row" {
  markings = halves(
    Marking { name: "Line", shape: lengthwise(middle(), near(), middle()), at_both_ends: true },
    Marking { name: "Rest", shape: lengthwise(middle(), middle(), far()) },
  )
  tab = open_under(sports.netball.moved_to(mm(1750), mm(4375)), 8050, markings)
  expect badge(tab, "Crossings") == "7"
  expect listed_warnings(tab).filter(it => it.contains("a long break")) == [
    "Custom court loses 0.527 m of line to Netball Around (17 m, 11.55 m), Line has a long break.",
  ]
}
