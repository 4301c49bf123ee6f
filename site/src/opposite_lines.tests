// Snapping a court whose two side lines are out in opposite directions.
import test_tabs { css }
import ./pages { color_lengths, open_plan, open_with, pull, saved }
import ./rules/court { Court }
import ./rules/plan { Plan }
import ./rules/samples { plan_of }
import ./rules/sports
import ./rules/ticks { mm }

with test_tabs

const basketball = sports.basketball.moved_to(mm(3000), mm(4500))
const in_line = (3000, 4500, 28_000, 15_000)

fn sized(court: Court, top: Int, width: Int) -> Court {
  var moved = court.moved_to(mm(3000), mm(top))
  moved.width.size = mm(width)
  moved
}

test "Snap, Snap all and a drag each shrink a court onto both side lines" {
  set_time_limit(120s)
  tab = open_with([basketball, sized(sports.futsal, 4350, 15_300)])
  tab.click("Futsal")
  way = each("Snap", "Snap all", "drag")
  if way == "drag" {
    pull(tab, (12_000.0, 12_000.0), (15_000.0, 12_000.0))
    tab.point_at(css("#floor"), 12_100.0, 12_000.0)
    tab.pointer_up()
  } else {
    tab.click(way)
  }

  expect saved(tab, "Futsal") == in_line and color_lengths(tab)[1] == "Red 55.5 m"
}

test "both lines snap from as far as the reach, and no farther" {
  (top, width, snapped) =
    each((4250, 15_500, in_line), (4249, 15_502, (3000, 4249, 28_000, 15_502)))
  tab = open_with([basketball, sized(sports.futsal, top, width)])
  tab.click("Snap all")
  expect saved(tab, "Futsal") == snapped
}

test "a court that may not shrink so far slides onto one line" {
  var futsal = sized(sports.futsal, 4350, 15_300)
  futsal.width.least = mm(15_200)
  tab = open_with([basketball, futsal])
  tab.click("Snap all")
  expect saved(tab, "Futsal") == (3000, 4500, 28_000, 15_300)
}

test "a court with no room to slide shrinks, and blames no wall" {
  courts = [sized(basketball, 1150, 15_000), sized(sports.futsal, 1000, 15_300)]
  tab = open_plan(Plan { ..plan_of(courts), width: mm(17_300) })
  tab.click("Snap all")
  expect saved(tab, "Futsal") == (3000, 1150, 28_000, 15_000)
  expect tab.is_visible("Futsal is now 28 × 15 m.")
}

test "a court grows onto both side lines" {
  tab = open_with([sized(sports.futsal, 4500, 15_000), sized(basketball, 4650, 14_700)])
  tab.click("Snap all")
  expect saved(tab, "Basketball") == in_line and color_lengths(tab)[1] == "Black 100.7 m"
}
