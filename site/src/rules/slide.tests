import ./fixture { pillar, stage }
import ./samples { box, place_and_size, placed, plan_of }
import ./ticks { mm, sixteenth }

const two_courts = plan_of([box(1000, 1000, 9000, 9000), box(12_000, 3000, 4000, 4000)])

test "a drag ends at the pointer, or on a line nearby if it snaps" {
  for (snaps, left) in [(false, 1100), (true, 1000)] {
    plan = after_slide(two_courts, Slide { id: 2, right: mm(-10_900), down: mm(500), snaps })
    expect plan.courts.map(place_and_size) == [(1000, 1000, 9000, 9000), (left, 3500, 4000, 4000)]
  }
}

test "a drag of a court that has since been removed changes nothing" {
  expect after_slide(two_courts, Slide { id: 3, right: mm(500), down: 0, snaps: true })
    == two_courts
}

// These keep the first court's middle on the floor.
type Pull = Int where -440_000 <= it <= 1_400_000

test "a drag ends on the nearest whole step to the pointer" (right: Pull, down: Pull) {
  for (plan, step) in [
    (two_courts, mm(10)),
    (Plan { ..two_courts, units: :imperial }, 16 * sixteenth),
  ] {
    court = after_slide(plan, Slide { id: 1, right, down, snaps: false }).courts[0]
    for (start, pull) in [(court.left, right), (court.top, down)] {
      expect (start - mm(1000) - pull).abs() <= step / 2
      expect pull == 0 or start % step == 0
    }
  }
}

test "a fixture can't be dragged out of sight, and one that's mostly past a wall doesn't jump" {
  (fixture, right, left) = each(
    (placed(pillar, 1000, 0), -9000, -200),
    (placed(pillar, 1000, 0), 99_000, 33_800),
    (placed(stage, -4000, 0), 10, -3990),
    (placed(stage, -4000, 0), -10, -4000),
    (placed(stage, 33_000, 0), -10, 32_990),
  )
  plan =
    after_slide(plan_of([], [fixture]), Slide { id: 1, right: mm(right), down: 0, snaps: true })
  expect plan.fixtures[0].left == mm(left)
}
