import ./fixture { curtain, pillar, ready_made }
import ./samples { plan_of }
import ./sports
import ./ticks { mm }

test "a second court of a sport is numbered, and ranked with the first" {
  plan = plan_of([
    sports.badminton,
    sports.futsal,
    sports.badminton,
    Court { ..sports.badminton, name: "Badminton 2" },
  ])
  expect plan.courts.map(it => it.name) == ["Badminton", "Badminton 2", "Badminton 3", "Futsal"]
  expect plan.courts.map(it => it.id) == [1, 3, 4, 2]
}

test "a full plan takes no more courts" {
  var plan = plan_of(List.filled(most_courts, sports.badminton))
  expect plan.add(:court(sports.futsal)) is none
}

test "names count up among courts and fixtures together" {
  var plan = plan_of([sports.basketball], [pillar, pillar])
  _ = plan.add(:court(Court { ..sports.badminton, name: "Pillar" }))
  expect plan.items().map(it => it.name()) == ["Basketball", "Pillar 3", "Pillar", "Pillar 2"]
  plan.rename(plan.fixtures[0].id, "Basketball")
  plan.rename(plan.courts[1].id, "Pillar 2")
  plan.rename(plan.fixtures[1].id, " Pillar 2 ")
  expect plan.items().map(it => it.name()) == ["Basketball", "Pillar 3", "Basketball 2", "Pillar 2"]
}

test "a plan takes 20 fixtures, apart from its courts" {
  var plan = plan_of(List.filled(19, sports.badminton), List.filled(20, pillar))
  expect plan.add(:fixture(curtain)) is none and plan.add(:court(sports.futsal)) is not none
  expect (plan.courts.size, plan.fixtures.size) == (20, 20)
}

test "a saved plan reads back, unless it has been made to break a rule" {
  plan = plan_of(sports.all)
  saved = json.encode(plan)
  expect json.try_decode<Plan>(saved) == plan
  expect json.try_decode<Plan>(saved.replace("\"size\":{mm(28_000)}", "\"size\":{mm(28_000) + 1}"))
    is none
  expect json.try_decode<Plan>(saved.replace(`"id":2`, `"id":1`)) is none
  expect json.try_decode<Plan>(`{}`) is none
}

test "saved fixtures read back, unless one is too thin, has a taken id, or is the 21st" {
  plan = plan_of([sports.basketball], ready_made + List.filled(16, pillar))
  saved = json.encode(plan)
  expect json.try_decode<Plan>(saved) == plan
  (was, now) = each(
    ("\"across\":{mm(100)}", "\"across\":{mm(10) - 1}"),
    (`"id":2,`, `"id":1,`),
    (`"id":2,`, `"id":3,`),
    (`"fixtures":[`, `"fixtures":[{"id":99,"name":"Post","state":"out","across":800,"down":800},`),
  )
  expect json.try_decode<Plan>(saved.replace(was, now)) is none
}
