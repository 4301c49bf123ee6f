import ./samples { box, court_of, place_and_size, plan_of }
import ./snap_plan { snap_court }
import ./sports

test "a court can't be slid out of sight" {
  court = court_of(slid(plan_of([]), :court(box(0, 0, 4000, 2000)), mm(-99_000), mm(99_000)))
  expect (court.left, court.top) == (mm(-2000), mm(23_000))
}

test "a slide ends on a whole centimeter or inch, and leaves the other direction alone" {
  item = Item.court(box(1003, 1003, 4000, 2000))
  expect slid(plan_of([]), item, mm(500), 0) == item.moved_to(mm(1500), mm(1003))
  expect slid(Plan { units: :imperial, courts: [] }, item, 0, mm(515))
    == item.moved_to(mm(1003), mm(1524))
}

test "a court of an odd length is centered, turned and snapped onto whole millimeters" {
  plan = plan_of([box(14_900, 2000, 1000, 20_000)])
  court = court_of(centered(plan, :court(sports.pickleball)))
  expect place_and_size(court) == (10_295, 8952, 13_411, 6096)
  expect place_and_size(court.turned()) == (13_952, 5295, 13_411, 6096)
  expect place_and_size(snap_court(plan, court).court) == (10_329, 8952, 13_411, 6096)
}
