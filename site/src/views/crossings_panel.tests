import test_tabs { css, wait }
import ../pages { badge, expect_zoomed_in_on, hall, open_with, sheet_rows, tag }
import ../rules/court { Court }
import ../rules/marking { Arc, Marking, Spot, middle }
import ../rules/sports
import ../rules/ticks { mm }

with test_tabs

test "a crossing names the court that breaks, and shows a close-up of it" {
  tab = open_with([hall, tag])
  expect tab.texts(css(".crossing")) == ["Tag breaks for Hall 2 places"]
  expect badge(tab, "Crossings") == "2"
  expect tab.attribute(css(".crossing svg"), "viewBox") == "9740 11740 520 520"
}

test "each click brings the next place to the middle of the view" {
  tab = open_with([hall, tag])
  tab.click("Tag")

  // Hall's bottom side crosses Tag's left end, and then its right.
  for x in [10_000.0, 18_000.0] {
    tab.click(css(".crossing"))
    expect_zoomed_in_on(tab, x, 12_000.0)
  }
}

test "a circle that's crossed where its measurements start has one break there" {
  center = Spot { along: middle(), across: middle() }
  circle = Marking { name: "Circle", shape: :arc(Arc { center, radius: mm(1000) }) }
  tab = open_with([
    sports.custom.moved_to(mm(14_000), mm(12_000)),
    Court { ..sports.custom.moved_to(mm(11_000), mm(8500)), markings: [circle] },
  ])
  expect tab.texts(css(".crossing")) == ["Custom court 2 breaks for Custom court 4 places"]
  tab.click("Painter's sheet")
  row = sheet_rows(tab, "Custom court 2").remove(4)
  expect (row.course, row.length, row.notes)
    == ("Radius 1 m around (17 m, 12 m)", "6.078 m", "2 breaks for Custom court.")
}

test "ten pairs of courts are listed at first, and the rest on request" {
  tab = open_with([
    sports.basketball.moved_to(mm(3000), mm(4500)),
    sports.netball.moved_to(mm(1750), mm(3000)),
    sports.volleyball.moved_to(mm(6000), mm(7000)),
    sports.tennis.moved_to(mm(5500), mm(8000)),
    sports.badminton.moved_to(mm(10_000), mm(10_000)),
    sports.pickleball.moved_to(mm(12_000), mm(11_000)),
  ])
  expect badge(tab, "Crossings") == "176" and tab.count(css(".crossing")) == 10
  tab.click(css("[aria-label=Crossings] button", text: "Show 5 more"))
  expect tab.count(css(".crossing")) == 15
  tab.click("Show fewer")
  expect tab.count(css(".crossing")) == 10
}
