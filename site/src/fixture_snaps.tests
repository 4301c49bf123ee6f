// Snapping on floors that have a curtain or bleachers.
import test_tabs { BrowserTab, css }
import ./pages { enter, listed_warnings, open_example_with, open_with, pull, saved_place, to_paint }
import ./rules/fixture { Fixture, State, bleachers, curtain }
import ./rules/samples { placed }
import ./rules/sports
import ./rules/ticks { mm }

with test_tabs

const held = "A better move was passed up, because Bleachers was in Volleyball's way."

// Volleyball needs 3 m clear, and is this far down. Basketball's side line is at 4.5 m.
fn open_hall(top: Int, depth: Int, state: State = :out) -> BrowserTab {
  open_with(
    [sports.basketball.moved_to(mm(3000), mm(4500)), sports.volleyball.moved_to(mm(8000), mm(top))],
    [Fixture { ..placed(bleachers, 7000, 0), down: mm(depth), state }],
  )
}

fn is_short_by(tab: BrowserTab, length: Str) -> Bool {
  listed_warnings(tab)
    .has("Volleyball is too near Bleachers Its clear space is {length} short at Bleachers.")
}

test "a curtain across the hall doesn't stop Futsal snapping to Basketball" {
  tab = open_example_with([Fixture { ..placed(curtain, 18_500, 0), state: each(:out, :put_away) }])
  tab.click("Snap all")
  expect tab.is_visible("Futsal is now 28 × 15 m.") and to_paint(tab) == "495.4 m"
  expect ["Basketball", "Volleyball", "Futsal", "Badminton", "Badminton 2"].filter_map(
    name => saved_place(tab, name)
  ) == [(3000, 4500), (22_000, 3000), (3000, 4500), (3360, 5400), (10_900, 5400)]
}

test "a snap doesn't start a shortfall at the bleachers, whether they're out or put away" {
  tab = open_hall(4600, 1600, each(:out, :put_away))
  tab.click("Volleyball")
  tab.click(each("Snap", "Snap all"))
  expect saved_place(tab, "Volleyball") == (8000, 4600) and tab.is_visible(held)
  enter(tab, "From top wall", "4.5")
  expect saved_place(tab, "Volleyball") == (8000, 4500)
}

test "a snap goes right up to the bleachers" {
  tab = open_hall(4600, 1500, each(:out, :put_away))
  tab.click("Snap all")
  expect saved_place(tab, "Volleyball") == (8000, 4500)
    and tab.is_visible("Volleyball slid into line.")
}

test "a snap may lessen a shortfall, but not increase one" {
  (top, depth, before, snapped) = each((4400, 1600, "0.2 m", 4500), (4600, 1700, "0.1 m", 4600))
  tab = open_hall(top, depth)
  expect is_short_by(tab, before)
  tab.click("Snap all")
  expect saved_place(tab, "Volleyball") == (8000, snapped) and is_short_by(tab, "0.1 m")
}

test "a drag's snap is judged from where the pointer put the court" {
  (pointer, top) = each((8600.0, 4600), (8550.0, 4550), (8400.0, 4500))
  tab = open_hall(6000, 1600, :put_away)
  pull(tab, (12_000.0, 10_000.0), (12_000.0, pointer))
  tab.pointer_up()
  expect saved_place(tab, "Volleyball") == (8000, top)
}
