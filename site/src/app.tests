import test_tabs { css, open_tab }
import ./pages {
  badge, drawn, enter, hall, listed_groups, listed_warnings, open_example_with, open_with, pull,
  saved_by_sharing, saved_fixture, sheet_rows, tag, to_paint,
}
import ./rules/fixture { pillar, ready_made }
import ./rules/plan { most_courts, most_fixtures }
import ./rules/samples { placed }
import ./rules/sports
import ./rules/ticks { mm }

with test_tabs

test "the first visit shows an example" {
  expect open_tab("/").count(css("#floor .paintwork path")) == 5
}

test "the README's example runs as shown" {
  tab = open_tab("/")
  expect (to_paint(tab), saved_by_sharing(tab)) == ("583.5 m", "46.0 m")
  expect badge(tab, "To check") == "8"
  expect listed_warnings(tab)[0].starts_with("Futsal runs 120 mm from Basketball ")

  tab.click("Snap all")
  expect tab.is_visible("Futsal is now 28 × 15 m.")
  expect (to_paint(tab), saved_by_sharing(tab)) == ("495.4 m", "135.0 m")
  expect badge(tab, "To check") == "3"
  expect listed_warnings(tab)[0].starts_with("Badminton 2 loses 1.378 m of line to Basketball ")
  expect listed_groups(tab)[0] == "3 at once Volleyball, Badminton, Badminton 2"

  tab.click("Print")
  expect tab.texts(css(".coats li")) == [
    "1. Green, 169.9 m Badminton, Badminton 2",
    "2. Red, 55.2 m Futsal",
    "3. Blue, 65.0 m Volleyball",
    "4. Black, 205.3 m Basketball",
  ]
  row = sheet_rows(tab, "Futsal").remove(0)
  expect (row.course, row.length, row.notes)
    == ("(3 m, 4.5 m) to (31 m, 4.5 m)", "0 m", "Uses Basketball's line for 28 m.")
}

test "the higher-ranked court is drawn whole, and the other breaks where they cross" {
  tab = open_with([hall, tag])
  expect drawn(tab, hall)
    == "M1975 2000L22025 2000M1975 12000L22025 12000"
      + "M2000 1975L2000 12025M22000 1975L22000 12025"
  expect drawn(tab, tag)
    == "M9975 8000L18025 8000M9975 14000L18025 14000"
      + "M10000 7975L10000 11950M10000 12050L10000 14025"
      + "M18000 7975L18000 11950M18000 12050L18000 14025"
}

test "a court can be dragged across a full floor" {
  set_time_limit(120s)
  crowd = List.filled_by(
    most_courts,
    n => sports.all[n % 8].moved_to(mm(1000 + n * 170), mm(2000 + n * 230)),
  )
  tab = open_with(crowd[1..] + [tag])
  pull(tab, (17_000.0, 13_500.0), (17_000.0, 14_000.0))
  for step in 0..=20 {
    tab.point_at(css("#floor"), 12_000.0 + F64(step) * 500.0, 14_000.0)
  }

  tab.pointer_up()
  expect tab.is_enabled("Undo") and tab.count(css("#floor .paintwork path")) == most_courts
}

test "both screens fit a phone" {
  tab = open_tab("/")
  tab.resize(360, 740)
  expect not tab.overflows_horizontally(css("html"))
  tab.click("Painter's sheet")
  expect not tab.overflows_horizontally(css("html"))
}

test "a saved plan that's damaged is reported" {
  tab = open_tab("/")
  tab.store(:local, "plan", "not a plan")
  tab.reload()
  expect tab.is_visible("The saved plan couldn't be read, so this is the example.")
}

test "printing in the middle of a drag prints the saved plan" {
  tab = open_with([hall, tag])
  pull(tab, (14_000.0, 10_000.0), (6100.0, 4100.0))
  tab.set_printing(true)
  expect tab.texts(css(".coats li")) == ["1. Red, 27.8 m Tag", "2. Black, 60.0 m Hall"]
}

test "the page survives random use" {
  set_time_limit(480s)
  open_tab("/").run_random_steps(150)
}

test "the higher-ranked court's paint is on top" {
  tab = open_with([hall, tag])
  expect tab.attribute(css("#floor .paintwork path:last-of-type"), "stroke") == "{hall.color.css}"
}

test "a floor that's full of courts and fixtures can be dragged on, snapped and printed" {
  set_time_limit(120s)
  tab = open_with(
    List.filled_by(
      most_courts,
      n => sports.all[n % 8].moved_to(mm(1000 + n * 170), mm(2000 + n * 230)),
    ),
    List.filled_by(most_fixtures, n => placed(ready_made[n % 4], n * 1600, n * 1100)),
  )
  enter(tab, "Shortest piece to paint", "500")
  pull(tab, (200.0, 200.0), (2200.0, 1200.0))
  tab.pointer_up()
  tab.click("Snap all")
  expect saved_fixture(tab, "Pillar") == (2000, 1000, 400, 400)
  tab.resize(360, 740)
  expect not tab.overflows_horizontally(css("html"))
  tab.click("Painter's sheet")
  expect tab.count(css("#finished-floor .tag")) == most_courts + most_fixtures
  expect not tab.overflows_horizontally(css("html"))
}

test "what another tab does to a fixture while it's dragged isn't lost by the drop" {
  tab = open_with([hall], [placed(pillar, 5000, 5000)])
  other = open_tab("/")
  pull(tab, (5200.0, 5200.0), (9200.0, 5200.0))
  other.click("Pillar")
  (control, left) = each(("Lock Pillar", some(5000)), ("Remove", none), ("Duplicate", some(9000)))
  other.click(control)
  tab.pointer_up()
  expect saved_fixture(other, "Pillar").map(it => it.0) == left
  expect (saved_fixture(tab, "Pillar 2") is not none) == (control == "Duplicate")
}

test "the page survives random use with fixtures" {
  set_time_limit(120s)
  open_example_with(ready_made).run_random_steps(80)
}
