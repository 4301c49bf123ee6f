import test_tabs { css, wait }
import ../pages { hall, open_with, tag }

with test_tabs

test "a crossing names the court that breaks, and shows a close-up of it" {
  tab = open_with([hall, tag])
  expect tab.texts(css(".crossing")) == ["Tag breaks for Hall 2 places"]
  expect tab.texts(css("[aria-label=Crossings] .badge")) == ["2"]
  expect tab.attribute(css(".crossing svg"), "viewBox") == "9740 11740 520 520"
}

test "each click brings the next place to the middle of the view" {
  tab = open_with([hall, tag])
  tab.click("Tag")
  frame = tab.bounding_box(css("#frame"))

  // The breaks are two thirds of the way down Tag's left end, and then its right.
  for across in [0.0, 1.0] {
    tab.click(css(".crossing"))
    wait(1s)
    court = tab.bounding_box(css("#floor .playing-area"))
    expect (court.x + court.width * across).is_near(frame.x + frame.width / 2.0, 2.0)
    expect (court.y + court.height * 2.0 / 3.0).is_near(frame.y + frame.height / 2.0, 2.0)
  }
}
