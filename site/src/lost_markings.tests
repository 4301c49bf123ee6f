// Floors where breaks and dabs take all of a short marking's paint.
import test_tabs { BrowserTab, css, wait }
import ./pages {
  enter, expect_zoomed_in_on, listed_warnings, open_with, sheet_rows, warning_button,
}
import ./rules/court { Court }
import ./rules/marking { Marking, crosswise, near }
import ./rules/sports
import ./rules/ticks { mm }

with test_tabs

const shortest = "Shortest piece to paint"
const basketball = sports.basketball.moved_to(mm(3000), mm(4500))
const lost = "Custom court's Line isn't painted at all"

// Under the `higher` courts is a custom one, with a line across it that's `along` from its left
// end.
fn open_line(higher: [Court], along: Int, from: Int, to: Int) -> BrowserTab {
  line = Marking { name: "Line", shape: crosswise(near(mm(along)), near(mm(from)), near(mm(to))) }
  custom = Court { ..sports.custom.moved_to(mm(5000), mm(1000)), markings: [line] }
  open_with(higher + [custom])
}

test "a line that's all break and dabs gets a warning, on the page and the sheet" {
  tab = open_line([basketball], 2000, 3400, 3600)
  detail = "Around (7 m, 4.5 m), none of it is left to paint."
  expect listed_warnings(tab) == ["{lost} {detail}"]
  tab.click("Painter's sheet")
  expect tab.texts(css(".unresolved li")) == ["{lost}. {detail}"]
}

test "with no shortest piece, only a line that's wholly in the break gets one" {
  (from, to, length, warnings) = each((3400, 3600, "0.1 m", 0), (3460, 3540, "0 m", 1))
  tab = open_line([basketball], 2000, from, to)
  enter(tab, shortest, "0")
  expect listed_warnings(tab).map(it => it.starts_with(lost)) == List.filled(warnings, true)
  tab.click("Painter's sheet")
  expect sheet_rows(tab, "Custom court")[4].length == length
}

test "a line that shares a dab gets one, unless that's long enough to paint" {
  tab = open_line([basketball, sports.volleyball.moved_to(mm(8000), mm(4050))], 3000, 3150, 3350)
  enter(tab, shortest, "401")
  tab.click("Painter's sheet")
  expect tab.texts(css(".unresolved li")).filter(it => it.contains("at all"))
    == ["{lost}. Around (8 m, 4.25 m), none of it is left to paint."]
  tab.click("Floor plan")
  enter(tab, shortest, "400")
  tab.click("Painter's sheet")
  expect not tab.texts(css(".sheet"))[0].contains("at all")
}

test "a click selects the marking's court, and zooms in on its middle" {
  tab = open_line([basketball], 2000, 3400, 3600)
  tab.click(warning_button)
  expect tab.value("Name") == "Custom court"
  expect_zoomed_in_on(tab, 7000.0, 4500.0)
}
