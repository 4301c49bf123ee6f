// Floors where a straight line grazes a higher-ranked curve, and loses a long stretch of paint.
import test_tabs { BrowserTab, css, open_tab, wait }
import ./pages { expect_zoomed_in_on, listed_warnings, open_with, saved, warning_button }
import ./rules/court { Court }
import ./rules/sports
import ./rules/ticks { mm }

with test_tabs

fn open_badminton_at(left: Int) -> BrowserTab {
  open_with([
    sports.basketball.moved_to(mm(3000), mm(4500)),
    Court { ..sports.badminton.moved_to(mm(left), mm(5400)), turns: 1 },
  ])
}

test "a line that loses over half a meter in one break gets a warning" {
  expect listed_warnings(open_badminton_at(10_900)) == [
    "Badminton loses 1.378 m of line to Basketball "
      + "Around (11.36 m, 12 m), Singles side line has a long break.",
  ]
}

test "a line whose longest break is 0.452 m gets none" {
  expect listed_warnings(open_badminton_at(10_500)).is_empty()
}

const badminton_2 = "Badminton 2 loses 1.378 m of line to Basketball"

test "the example's one long break comes after its other warnings" {
  tab = open_tab("/")
  tab.click("Show 4 more")
  expect listed_warnings(tab).map(it => it.starts_with(badminton_2))
    == [false, false, false, false, false, false, false, true]
}

test "Snap all leaves the example three long breaks, which are on the sheet too" {
  tab = open_tab("/")
  tab.click("Snap all")
  expect ["Basketball", "Volleyball", "Futsal", "Badminton", "Badminton 2"].filter_map(
    name => saved(tab, name)
  )
    == [
      (3000, 4500, 28_000, 15_000),
      (22_000, 3000, 18_000, 9000),
      (3000, 4500, 28_000, 15_000),
      (3360, 5400, 13_400, 6100),
      (10_900, 5400, 13_400, 6100),
    ]
  badminton = "Badminton loses 1.012 m of line to Basketball and Futsal"
  expected = [
    (badminton_2, "11.36 m, 12 m"),
    (badminton, "9 m, 9.994 m"),
    (badminton, "9 m, 14.006 m"),
  ].map(((title, place)) => (title, "Around ({place}), Singles side line has a long break."))
  expect listed_warnings(tab) == expected.map(it => "{it.0} {it.1}")
  tab.click("Painter's sheet")
  expect tab.texts(css(".unresolved li")) == expected.map(it => "{it.0}. {it.1}")
}

test "a click selects the court that loses the paint, and zooms in on the break" {
  tab = open_badminton_at(10_900)
  tab.click(warning_button)
  expect tab.value("Name") == "Badminton"
  expect_zoomed_in_on(tab, 11_360.0, 12_000.0)
}
