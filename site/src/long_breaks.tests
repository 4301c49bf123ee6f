// Floors where a straight line grazes a higher-ranked curve, and loses a long stretch of paint.
import test_tabs { BrowserTab, css }
import ./pages { open_with }
import ./rules/court { Court }
import ./rules/sports
import ./rules/ticks { mm }

with test_tabs

const listed = css(".caution")

fn open_badminton_at(left: Int) -> BrowserTab {
  open_with([
    sports.basketball.moved_to(mm(3000), mm(4500)),
    Court { ..sports.badminton.moved_to(mm(left), mm(5400)), turns: 1 },
  ])
}

test "a line that loses over half a meter in one break gets a warning" {
  expect open_badminton_at(10_900).texts(listed) == [
    "Badminton loses 1.378 m of line to Basketball "
      + "Singles side line has a long break around (11.36 m, 12 m).",
  ]
}

test "a line whose longest break is 0.452 m gets none" {
  expect open_badminton_at(10_500).texts(listed).is_empty()
}
