import ./samples { box, place_and_size, plan_of }
import ./sports
import ./ticks { mm }

test "a court that's snapped to the middle of an odd length stays on whole millimeters" {
  plan = plan_of([sports.pickleball.moved_to(mm(10_000), mm(9000))])
  expect place_and_size(snap_court(plan, box(14_600, 2000, 1000, 20_000)).court).0 == 14_571
}

test "snapping them all moves the lower-ranked court, unless it's locked" {
  var plan = plan_of([box(1000, 1000, 9000, 9000), box(1100, 3000, 4000, 4000)])
  var locked = plan_of(plan.courts)
  locked.courts[1].is_locked = true
  _ = snap_all(edit plan)
  _ = snap_all(edit locked)
  expect plan.courts.map(it => it.left) == [mm(1000), mm(1000)]
  expect locked.courts.map(it => it.left) == [mm(1100), mm(1100)]
}

test "a neighbor is in the way whatever its rank, and locked or not" {
  mover = box(1100, 3000, 4000, 4000)
  neighbor = Court {
    ..box(6100, 3000, 2000, 2000),
    clear_at_ends: mm(1000),
    is_locked: each(false, true),
  }

  var plan = plan_of([box(1200, 1000, 9000, 9000)] + each([mover, neighbor], [neighbor, mover]))
  before = copy plan
  expect snap_all(edit plan).count(snap => not snap.obstacles.is_empty()) == 1
  expect plan == before
}
