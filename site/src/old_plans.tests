// Plans as earlier versions of the page saved and downloaded them. The first had whole millimeters.
import json
import test_tabs { BrowserTab, css }
import ./pages { listed_warnings, open_file, open_with, saved, saved_by_sharing, to_paint }
import ./rules/example
import ./rules/plan { Plan }

const old_example: Str = embed "golden/example_v1.json"

// An 84 ft basketball court, which is an odd 25,603 mm, with volleyball snapped to its center line.
const old_plan_in_feet: Str = embed "golden/feet_v1.json"

const example_before_fixtures: Str = embed "golden/example_v2.json"

const example_before_dabs: Str = embed "golden/example_v2_fixtures.json"

test "an old example is today's, but leaves nothing out" {
  expect json.try_decode<Plan>(each(old_example, example_before_fixtures, example_before_dabs))
    == Plan { ..example.plan(), shortest_piece: 0 }
}

expect example.plan().fixtures.is_empty()

fn open_old(plan: Str) -> BrowserTab {
  tab = open_with([])
  if each("downloaded", "saved") == "downloaded" {
    open_file(tab, plan)
  } else {
    tab.store(:local, "plan", plan)
  }

  tab.reload()
  tab
}

test "an old plan opens with each court where it was" with test_tabs {
  tab = open_old(each(old_example, example_before_fixtures, example_before_dabs))
  expect tab.value("Shortest piece to paint") == "0 mm"
  expect saved(tab, "Futsal") == (2880, 4380, 28_240, 15_240)
  expect (to_paint(tab), saved_by_sharing(tab)) == ("584.1 m", "46.0 m")
  expect tab.count(css(".alert")) == 0
  tab.click("Futsal")
  expect ["Length", "Width", "From left wall", "From top wall"].map(field => tab.value(field))
    == ["28.24 m", "15.24 m", "2.88 m", "4.38 m"]
}

test "an old plan keeps its settings, and the lines that it shared" with test_tabs {
  tab = open_old(old_plan_in_feet)
  settings = [
    "Gym name",
    "Floor length",
    "Snap lines that are within",
    "Flag parallels closer than",
    "Bare floor on each side of a crossing",
  ]
  expect settings.map(field => tab.value(field)) == ["Annex", "104' 0\"", "10\"", "8\"", "2\""]
  expect saved_by_sharing(tab) == "30.0 ft" and listed_warnings(tab).is_empty()
  expect tab.attribute("Lock Basketball", "aria-pressed") == "true"
}
