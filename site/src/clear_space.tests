// Snapping on school floors where the best line to share is in a clear space.
import test_tabs { BrowserTab, css, open_tab }
import ./pages {
  enter, listed_groups, listed_warnings, open_plan, open_with, pull, saved, saved_place, to_paint,
}
import ./rules/court { Court }
import ./rules/plan { Plan }
import ./rules/samples { plan_of }
import ./rules/sports
import ./rules/ticks { mm }

with test_tabs

const message = css("[data-kind=info]")

// Basketball, with a badminton court across it at each of these distances from the left wall.
fn open_row(lefts: [Int]) -> BrowserTab {
  row = lefts.map(left => Court { ..sports.badminton.moved_to(mm(left), mm(3400)), turns: 1 })
  plan = plan_of([sports.basketball.moved_to(mm(3250), mm(2500))] + row)
  open_plan(Plan { ..plan, length: mm(34_500), width: mm(20_000) })
}

fn wall_warnings(tab: BrowserTab, name: Str) -> List<Text> {
  listed_warnings(tab).filter(it => it.starts_with("{name} is too near a wall"))
}

test "Snap all keeps four badminton courts playable at once" {
  tab = open_row([3100, 10_400, 17_700, 25_000])
  tab.click("Snap all")
  expect ["", " 2", " 3", " 4"].filter_map(number => saved_place(tab, "Badminton{number}"))
    == [(2950, 3400), (10_400, 3400), (17_700, 3400), (25_150, 3400)]
  expect listed_groups(tab)[0] == "4 at once Badminton, Badminton 2, Badminton 3, Badminton 4"
  expect tab.has_text(message, "Badminton 2 was in Badminton's way.")

  // It now shares the free-throw line, as well as the three-point line that it already did.
  tab.click("Badminton")
  expect tab.attribute(css(".borrowed"), "d") == "M9050 7550L9050 12450M3250 3400L6240 3400"
}

test "Snap goes right up to a neighbor's clear space, and not a millimeter into it" {
  (neighbor, left, more) = each(
    (10_550, 3250, ""),
    (10_549, 2950, " A better move was passed up, because Badminton 2 was in Badminton's way."),
  )
  tab = open_row([3100, neighbor])
  tab.click("Badminton")
  tab.click("Snap")
  expect saved_place(tab, "Badminton") == (left, 3400)
  expect listed_groups(tab)[0] == "2 at once Badminton, Badminton 2"
  expect tab.is_visible("Badminton slid into line.{more}")
}

test "a drag keeps the games that were playable where the pointer put the court" {
  (pointer, left, best) = each(
    (6100.0, 2950, "2 at once Badminton, Badminton 2"),
    (6200.0, 3250, "On its own Basketball"),
  )
  tab = open_row([2000, 10_400])
  pull(tab, (5000.0, 9000.0), (pointer, 9000.0))
  tab.pointer_up()
  expect saved_place(tab, "Badminton") == (left, 3400) and listed_groups(tab)[0] == best
}

test "a court can still be nudged or typed into a clear space" {
  tab = open_row([3100, 10_400])
  tab.click("Badminton")
  if each(true, false) { tab.press("right") } else { enter(tab, "From left wall", "3.11") }
  expect saved_place(tab, "Badminton") == (3110, 3400) and tab.count(css(".group.alone")) == 3
}

test "Snap all doesn't push a clear space through a wall" {
  tab = open_with([
    sports.basketball.moved_to(mm(2900), mm(4500)),
    sports.volleyball.moved_to(mm(3000), mm(7500)),
  ])
  tab.click("Snap all")
  expect saved_place(tab, "Basketball") == (2900, 4500)
    and saved_place(tab, "Volleyball") == (3000, 7500)
  expect tab.is_visible("A better move was passed up, because a wall was in Volleyball's way.")
  expect listed_warnings(tab) == [
    "Volleyball runs 100 mm from Basketball "
      + "Around (3 m, 12 m), End line is beside end line for 9.0 m.",
  ]
}

test "Snap all still mends the example" {
  tab = open_tab("/")
  tab.click("Snap all")
  expect tab.is_visible("Futsal is now 28 × 15 m.")
  expect to_paint(tab) == "495.4 m"
  expect listed_warnings(tab).map(it => it.contains("a long break")) == [true, true, true]
}

const volleyball_held = "A better move was passed up, because a wall was in Volleyball's way."

// Volleyball is 10 mm short on the left and just fits at the top, 200 mm from Basketball's line.
fn open_corner() -> BrowserTab {
  open_with([
    sports.basketball.moved_to(mm(2000), mm(2800)),
    sports.volleyball.moved_to(mm(2990), mm(3000)),
  ])
}

test "a clear space that's short at one wall isn't cut at another" {
  tab = open_corner()
  tab.click("Volleyball")
  tab.click(each("Snap", "Snap all"))
  expect saved_place(tab, "Volleyball") == (2990, 3000) and tab.is_visible(volleyball_held)
}

test "the warning names the left wall alone, until the top is made short too" {
  tab = open_corner()
  tab.click("Snap all")
  on_left = "Volleyball is too near a wall Its clear space is 0.01 m short at the left wall"
  expect wall_warnings(tab, "Volleyball") == ["{on_left}."]
  tab.click("Volleyball")
  enter(tab, "From top wall", "2.8")
  expect wall_warnings(tab, "Volleyball") == ["{on_left} and 0.2 m short at the top wall."]
}

test "a drag's snap keeps the clear space that fitted where the pointer put the court" {
  (pointer, top) = each((7000.0, 3000), (6990.0, 2990), (6700.0, 2800))
  tab = open_corner()
  pull(tab, (9000.0, 7000.0), (9000.0, 9000.0))
  tab.point_at(css("#floor"), 9000.0, pointer)
  tab.pointer_up()
  expect saved_place(tab, "Volleyball") == (2990, top)
}

// Two courts of 28 by 15 m on a floor of 30 by 17, where neither has its 2 m clear at the ends.
fn open_tight(basketball: Int, futsal: Int) -> BrowserTab {
  var lower = sports.futsal.moved_to(mm(futsal), mm(1000))
  lower.width.size = mm(15_000)
  plan = plan_of([sports.basketball.moved_to(mm(basketball), mm(1000)), lower])
  open_plan(Plan { ..plan, length: mm(30_000), width: mm(17_000) })
}

test "a court that's short at both ends snaps toward the middle" {
  tab = open_tight(1000, 1100)
  lead = "Futsal is too near a wall Its clear space is"
  expect wall_warnings(tab, "Futsal")
    == ["{lead} 0.9 m short at the left wall and 1.1 m short at the right wall."]
  tab.click("Snap all")
  expect saved(tab, "Futsal") == (1000, 1000, 28_000, 15_000)
  expect wall_warnings(tab, "Futsal")
    == ["{lead} 1 m short at the left wall and 1 m short at the right wall."]
}

test "a court that's short at both ends doesn't snap away from the middle" {
  tab = open_tight(900, 1000)
  tab.click("Snap all")
  expect saved(tab, "Futsal") == (1000, 1000, 28_000, 15_000)
  expect tab.is_visible("A better move was passed up, because a wall was in Futsal's way.")
}
