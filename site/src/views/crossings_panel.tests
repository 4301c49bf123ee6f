import test_tabs { css, wait }
import ../pages { badge, expect_zoomed_in_on, hall, open_with, tag }

with test_tabs

test "a crossing names the court that breaks, and shows a close-up of it" {
  tab = open_with([hall, tag])
  expect tab.texts(css(".crossing")) == ["Tag breaks for Hall 2 places"]
  expect badge(tab, "Crossings") == "2"
  expect tab.attribute(css(".crossing svg"), "viewBox") == "9740 11740 520 520"
}

test "each click brings the next place to the middle of the view" {
  tab = open_with([hall, tag])
  tab.click("Tag")

  // Hall's bottom side crosses Tag's left end, and then its right.
  for x in [10_000.0, 18_000.0] {
    tab.click(css(".crossing"))
    expect_zoomed_in_on(tab, x, 12_000.0)
  }
}
