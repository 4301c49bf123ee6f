// The conversion is proved. These test that the saved text reaches it, and reaches it just once.
import json

test "any plan of the first version is read as its conversion" (plan: PlanV1) {
  opened = json.try_decode<Plan>(json.encode(plan))
  expect opened == plan.in_ticks()
  expect json.try_decode<Plan>(json.encode(plan.in_ticks())) == opened
}

test "a figure that the first version left out has that version's default" {
  side = `{"least":4000,"size":5000,"most":6000}`
  text = `{"courts":[{"name":"Box","color":"red","length":` + side + `,"width":` + side + `}]}`
  plan = json.try_decode<Plan>(text) else panic("unreadable")
  expect [plan.length, plan.width, plan.snap_reach, plan.close_distance, plan.break_gap]
    == [34_000, 24_000, 250, 200, 25].map(it => mm(it))
  expect (plan.courts[0].line_width, plan.courts[0].length.size) == (mm(50), mm(5000))
}
