// The rules working together, on floors that nobody would choose by hand.
import ./breaks { breaks_in }
import ./court { Court }
import ./dabs { paint_without_dabs }
import ./layout
import ./painting { Line, paint }
import ./parallels { close_pairs }
import ./plan { shortest_piece_limit }
import ./samples { plan_of }
import ./snap_plan { snap_all }
import ./sports
import ./stroke { strokes_of }
import ./tally
import ./ticks { mm }
import ./track
import ./vector { nearest }
import ./warnings { warnings_about }

test "any courts that can be entered give totals that agree with each other" (courts: List<Court>) {
  var plan =
    plan_of(courts.first_items(4).map(it => Court { ..it, markings: it.markings.first_items(3) }))
  _ = snap_all(edit plan)
  strokes = strokes_of(plan.courts)
  lines = paint_without_dabs(strokes, plan.break_gap, each(0, shortest_piece_limit))
  total = tally.amount_of(lines).length
  expect tally.color_totals(plan.courts, lines).sum(it => it.amount.length) == total
  expect tally.painting_order(plan.courts, lines).sum(it => it.amount.length) == total
  expect breaks_in(lines).all(it => it.over < it.rank)
  pairs = close_pairs(strokes, plan.close_distance)
  expect warnings_about(plan, lines, pairs).size >= pairs.size
  for rank in 0..plan.courts.size { expect layout.rows(plan, lines, rank).size >= 4 }
}

type Digit = Int where 0 <= it <= 8
data Placing { sport: Digit, left: Digit, top: Digit, is_turned: Bool }

fn placed(placing: Placing) -> Court {
  court = sports.all[placing.sport].moved_to(placing.left * mm(500), placing.top * mm(500))
  Court { ..court, turns: if placing.is_turned { 1 } else { 0 } }
}

test "no paint runs across a higher-ranked court's line" (first: Placing, second: Placing) {
  set_time_limit(120s)
  expect_no_paint_across(placed(first), placed(second))
}

test "paint may start again just where a higher-ranked arc ends" {
  futsal = Court { ..sports.futsal.moved_to(0, mm(2500)), turns: 1 }
  expect_no_paint_across(futsal, sports.tennis.moved_to(0, mm(3000)))
}

fn expect_no_paint_across(first: Court, second: Court) {
  lines = paint(strokes_of([first, second]), 0)
  for lower in lines.filter(line => line.stroke.rank == 1) {
    for higher in lines.filter(line => line.stroke.rank == 0) {
      expect not runs_across(lower, higher)
    }
  }
}

// Walks the lower line's paint, in steps that are too short to jump over any of the sports' lines.
fn runs_across(lower: Line, higher: Line) -> Bool {
  (own, other) = (lower.stroke, higher.stroke)
  if track.are_parallel(own.track, other.track) { return false }
  if not own.bounds.widened(mm(500)).meets(other.bounds.widened(mm(500))) { return false }
  for span in lower.painted {
    for at in span.from..span.to by mm(35) {
      (along, aside) = other.track.locate(own.track.point_at(F64(at)))
      if aside.abs() < F64(other.width / 2 - mm(1))
          and other.span.from < nearest(along) < other.span.to {
        return true
      }
    }
  }

  false
}
