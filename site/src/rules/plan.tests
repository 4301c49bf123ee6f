import ./fixture { curtain, pillar, ready_made }
import ./samples { box, place_and_size, plan_of }
import ./snap_plan { snap_court }
import ./sports
import ./ticks { mm }

test "a second court of a sport is numbered, and ranked with the first" {
  plan = plan_of([
    sports.badminton,
    sports.futsal,
    sports.badminton,
    Court { ..sports.badminton, name: "Badminton 2" },
  ])
  expect plan.courts.map(it => it.name) == ["Badminton", "Badminton 2", "Badminton 3", "Futsal"]
  expect plan.courts.map(it => it.id) == [1, 3, 4, 2]
}

test "a full plan takes no more courts" {
  var plan = plan_of(List.filled(most_courts, sports.badminton))
  expect plan.add(sports.futsal) is none
}

test "names count up among courts and fixtures together" {
  var plan = plan_of([sports.basketball], [pillar, pillar])
  _ = plan.add(Court { ..sports.badminton, name: "Pillar" })
  expect plan.pieces().map(it => it.name) == ["Basketball", "Pillar 3", "Pillar", "Pillar 2"]
  plan.rename(plan.fixtures[0].id, "Basketball")
  plan.rename(plan.courts[1].id, "Pillar 2")
  plan.rename(plan.fixtures[1].id, " Pillar 2 ")
  expect plan.pieces().map(it => it.name) == ["Basketball", "Pillar 3", "Basketball 2", "Pillar 2"]
}

test "a plan takes 20 fixtures, apart from its courts" {
  var plan = plan_of(List.filled(19, sports.badminton), List.filled(20, pillar))
  expect plan.add_fixture(curtain) is none and plan.add(sports.futsal) is not none
  expect (plan.courts.size, plan.fixtures.size) == (20, 20)
}

test "a court can't be slid out of sight" {
  court = plan_of([]).slid(box(0, 0, 4000, 2000), mm(-99_000), mm(99_000))
  expect (court.left, court.top) == (mm(-2000), mm(23_000))
}

test "a slide ends on a whole centimeter or inch, and leaves the other direction alone" {
  court = box(1003, 1003, 4000, 2000)
  expect plan_of([]).slid(court, mm(500), 0) == court.moved_to(mm(1500), mm(1003))
  expect Plan { units: :imperial, courts: [] }.slid(court, 0, mm(515))
    == court.moved_to(mm(1003), mm(1524))
}

test "a court of an odd length is centered, turned and snapped onto whole millimeters" {
  plan = plan_of([box(14_900, 2000, 1000, 20_000)])
  court = plan.centered(sports.pickleball)
  expect place_and_size(court) == (10_295, 8952, 13_411, 6096)
  expect place_and_size(court.turned()) == (13_952, 5295, 13_411, 6096)
  expect place_and_size(snap_court(plan, court).court) == (10_329, 8952, 13_411, 6096)
}

test "a saved plan reads back, unless it has been made to break a rule" {
  plan = plan_of(sports.all)
  saved = json.encode(plan)
  expect json.try_decode<Plan>(saved) == plan
  expect json.try_decode<Plan>(saved.replace("\"size\":{mm(28_000)}", "\"size\":{mm(28_000) + 1}"))
    is none
  expect json.try_decode<Plan>(saved.replace(`"id":2`, `"id":1`)) is none
  expect json.try_decode<Plan>(`{}`) is none
}

test "saved fixtures read back, unless one is too thin, has a taken id, or is the 21st" {
  plan = plan_of([sports.basketball], ready_made + List.filled(16, pillar))
  saved = json.encode(plan)
  expect json.try_decode<Plan>(saved) == plan
  (was, now) = each(
    ("\"across\":{mm(100)}", "\"across\":{mm(10) - 1}"),
    (`"id":2,`, `"id":1,`),
    (`"id":2,`, `"id":3,`),
    (`"fixtures":[`, `"fixtures":[{"id":99,"name":"Post","state":"out","across":800,"down":800},`),
  )
  expect json.try_decode<Plan>(saved.replace(was, now)) is none
}
