import test_tabs { css }
import ../rules/court { Court }
import ../pages { color_lengths, enter, hall, open_with, saved_by_sharing, tag, to_paint }
import ../rules/ticks { mm }

with test_tabs

test "a color's length leaves out its breaks" {
  tab = open_with([hall, tag])
  expect color_lengths(tab) == ["Black 60.0 m", "Red 27.8 m"]
  enter(tab, "Bare floor on each side of a crossing", "100")
  expect color_lengths(tab) == ["Black 60.0 m", "Red 27.5 m"]
  expect (to_paint(tab), saved_by_sharing(tab)) == ("87.5 m", "0.0 m")
}

test "a shared line is counted once, in the higher-ranked color" {
  // Tag shares its top line of 8 m, and both of its ends stop 5 cm short of that.
  tab = open_with([hall, Court { ..tag, top: mm(2000) }])
  expect color_lengths(tab) == ["Black 60.0 m", "Red 19.9 m"]
  expect (to_paint(tab), saved_by_sharing(tab)) == ("79.9 m", "8.0 m")
  tab.type("Units", "Feet and inches")
  expect (to_paint(tab), saved_by_sharing(tab)) == ("262.1 ft", "26.2 ft")
}
