// Snap, Snap all and the snap of a drag.
import test_tabs { BrowserTab, css, open_tab }
import ./pages {
  color_lengths, enter, hall, listed_groups, listed_warnings, open_example_with, open_plan,
  open_with, pull, saved, saved_place, tag, to_paint,
}
import ./rules/court { Court }
import ./rules/fixture { Fixture, State, bleachers, curtain, pillar, stage }
import ./rules/plan { Plan }
import ./rules/samples { box, placed, plan_of }
import ./rules/sports
import ./rules/ticks { mm }

with test_tabs

const basketball = sports.basketball.moved_to(mm(3000), mm(4500))

test "Snap all mends the example" {
  tab = open_tab("/")
  tab.click("Snap all")
  expect tab.is_visible("Futsal is now 28 × 15 m.")
  expect to_paint(tab) == "495.4 m"
  expect listed_warnings(tab).map(it => it.contains("a long break")) == [true, true, true]
}

test "Snap all says what it did, and when there was nothing to do" {
  var wide = Court { ..tag, top: mm(2100) }
  wide.width.size = mm(9800)
  tab = open_with([hall, wide])
  tab.click("Snap all")
  expect tab.is_visible("Tag is now 8 × 10 m.")
  tab.click("Snap all")
  expect tab.is_visible("Snapping found nothing to improve.")
}

test "Snap names all that was in the way" {
  hemmed_in = Court { ..tag, left: mm(13_900), clear_at_ends: mm(12_100) }
  post = Court { ..box(0, 9000, 1800, 1000), name: "Post" }
  stripe = Court { ..box(5800, 8500, 8000, 3000), name: "Stripe" }
  tab = open_with([hall, hemmed_in, post, stripe])
  tab.click("Tag")
  tab.click("Snap")
  expect tab.is_visible("A better move was passed up, because a wall and Post were in Tag's way.")
  expect tab.is_disabled("Undo")
}

test "a drag doesn't snap once that's turned off, or while Alt is held" {
  tab = open_with([hall, tag])
  if each(true, false) { tab.click("Snap on drag") } else { tab.key_down("alt") }
  pull(tab, (14_000.0, 10_000.0), (6100.0, 4100.0))
  tab.pointer_up()
  expect saved(tab, "Tag") == (2100, 2100, 8000, 6000)
}

// Two side lines that are out in opposite directions

const in_line = (3000, 4500, 28_000, 15_000)

fn sized(court: Court, top: Int, width: Int) -> Court {
  var moved = court.moved_to(mm(3000), mm(top))
  moved.width.size = mm(width)
  moved
}

test "Snap, Snap all and a drag each shrink a court onto both side lines" {
  set_time_limit(120s)
  tab = open_with([basketball, sized(sports.futsal, 4350, 15_300)])
  tab.click("Futsal")
  way = each("Snap", "Snap all", "drag")
  if way == "drag" {
    pull(tab, (12_000.0, 12_000.0), (15_000.0, 12_000.0))
    tab.point_at(css("#floor"), 12_100.0, 12_000.0)
    tab.pointer_up()
  } else {
    tab.click(way)
  }

  expect saved(tab, "Futsal") == in_line and color_lengths(tab)[1] == "Red 55.5 m"
}

test "both lines snap from as far as the reach, and no farther" {
  (top, width, snapped) =
    each((4250, 15_500, in_line), (4249, 15_502, (3000, 4249, 28_000, 15_502)))
  tab = open_with([basketball, sized(sports.futsal, top, width)])
  tab.click("Snap all")
  expect saved(tab, "Futsal") == snapped
}

test "a court that may not shrink so far slides onto one line" {
  var futsal = sized(sports.futsal, 4350, 15_300)
  futsal.width.least = mm(15_200)
  tab = open_with([basketball, futsal])
  tab.click("Snap all")
  expect saved(tab, "Futsal") == (3000, 4500, 28_000, 15_300)
}

test "a court with no room to slide shrinks, and blames no wall" {
  courts = [sized(basketball, 1150, 15_000), sized(sports.futsal, 1000, 15_300)]
  tab = open_plan(Plan { ..plan_of(courts), width: mm(17_300) })
  tab.click("Snap all")
  expect saved(tab, "Futsal") == (3000, 1150, 28_000, 15_000)
  expect tab.is_visible("Futsal is now 28 × 15 m.")
}

test "a court grows onto both side lines" {
  tab = open_with([sized(sports.futsal, 4500, 15_000), sized(basketball, 4650, 14_700)])
  tab.click("Snap all")
  expect saved(tab, "Basketball") == in_line and color_lengths(tab)[1] == "Black 100.7 m"
}

// A neighbor's clear space

const message = css("[data-kind=info]")

// Basketball, with a badminton court across it at each of these distances from the left wall.
fn open_row(lefts: [Int]) -> BrowserTab {
  row = lefts.map(left => Court { ..sports.badminton.moved_to(mm(left), mm(3400)), turns: 1 })
  plan = plan_of([sports.basketball.moved_to(mm(3250), mm(2500))] + row)
  open_plan(Plan { ..plan, length: mm(34_500), width: mm(20_000) })
}

test "Snap all keeps four badminton courts playable at once" {
  tab = open_row([3100, 10_400, 17_700, 25_000])
  tab.click("Snap all")
  expect ["", " 2", " 3", " 4"].filter_map(number => saved_place(tab, "Badminton{number}"))
    == [(2950, 3400), (10_400, 3400), (17_700, 3400), (25_150, 3400)]
  expect listed_groups(tab)[0] == "4 at once Badminton, Badminton 2, Badminton 3, Badminton 4"
  expect tab.has_text(message, "Badminton 2 was in Badminton's way.")

  // It now shares the free-throw line, as well as the three-point line that it already did.
  tab.click("Badminton")
  expect tab.attribute(css(".borrowed"), "d") == "M9050 7550L9050 12450M3250 3400L6240 3400"
}

test "Snap goes right up to a neighbor's clear space, and not a millimeter into it" {
  (neighbor, left, more) = each(
    (10_550, 3250, ""),
    (10_549, 2950, " A better move was passed up, because Badminton 2 was in Badminton's way."),
  )
  tab = open_row([3100, neighbor])
  tab.click("Badminton")
  tab.click("Snap")
  expect saved_place(tab, "Badminton") == (left, 3400)
  expect listed_groups(tab)[0] == "2 at once Badminton, Badminton 2"
  expect tab.is_visible("Badminton slid into line.{more}")
}

test "a drag keeps the games that were playable where the pointer put the court" {
  (pointer, left, best) = each(
    (6100.0, 2950, "2 at once Badminton, Badminton 2"),
    (6200.0, 3250, "On its own Basketball"),
  )
  tab = open_row([2000, 10_400])
  pull(tab, (5000.0, 9000.0), (pointer, 9000.0))
  tab.pointer_up()
  expect saved_place(tab, "Badminton") == (left, 3400) and listed_groups(tab)[0] == best
}

test "a court can still be nudged or typed into a clear space" {
  tab = open_row([3100, 10_400])
  tab.click("Badminton")
  if each(true, false) { tab.press("right") } else { enter(tab, "From left wall", "3.11") }
  expect saved_place(tab, "Badminton") == (3110, 3400) and tab.count(css(".group.alone")) == 3
}

// The walls

const held_by_wall = "A better move was passed up, because a wall was in Volleyball's way."

fn wall_warnings(tab: BrowserTab, name: Str) -> List<Text> {
  listed_warnings(tab).filter(it => it.starts_with("{name} is too near a wall"))
}

test "Snap all doesn't push a clear space through a wall" {
  tab = open_with([
    sports.basketball.moved_to(mm(2900), mm(4500)),
    sports.volleyball.moved_to(mm(3000), mm(7500)),
  ])
  tab.click("Snap all")
  expect saved_place(tab, "Basketball") == (2900, 4500)
    and saved_place(tab, "Volleyball") == (3000, 7500)
  expect tab.is_visible(held_by_wall)
  expect listed_warnings(tab) == [
    "Volleyball runs 100 mm from Basketball "
      + "Around (3 m, 12 m), End line is beside end line for 9.0 m.",
  ]
}

// Volleyball is 10 mm short on the left and just fits at the top, 200 mm from Basketball's line.
fn open_corner() -> BrowserTab {
  open_with([
    sports.basketball.moved_to(mm(2000), mm(2800)),
    sports.volleyball.moved_to(mm(2990), mm(3000)),
  ])
}

test "a clear space that's short at one wall isn't cut at another" {
  tab = open_corner()
  tab.click("Volleyball")
  tab.click(each("Snap", "Snap all"))
  expect saved_place(tab, "Volleyball") == (2990, 3000) and tab.is_visible(held_by_wall)
}

test "the warning names the left wall alone, until the top is made short too" {
  tab = open_corner()
  tab.click("Snap all")
  on_left = "Volleyball is too near a wall Its clear space is 0.01 m short at the left wall"
  expect wall_warnings(tab, "Volleyball") == ["{on_left}."]
  tab.click("Volleyball")
  enter(tab, "From top wall", "2.8")
  expect wall_warnings(tab, "Volleyball") == ["{on_left} and 0.2 m short at the top wall."]
}

test "a drag's snap keeps the clear space that fitted where the pointer put the court" {
  (pointer, top) = each((7000.0, 3000), (6990.0, 2990), (6700.0, 2800))
  tab = open_corner()
  pull(tab, (9000.0, 7000.0), (9000.0, 9000.0))
  tab.point_at(css("#floor"), 9000.0, pointer)
  tab.pointer_up()
  expect saved_place(tab, "Volleyball") == (2990, top)
}

// Two courts of 28 by 15 m on a floor of 30 by 17, where neither has its 2 m clear at the ends.
fn open_tight(basketball_left: Int, futsal_left: Int) -> BrowserTab {
  var lower = sports.futsal.moved_to(mm(futsal_left), mm(1000))
  lower.width.size = mm(15_000)
  plan = plan_of([sports.basketball.moved_to(mm(basketball_left), mm(1000)), lower])
  open_plan(Plan { ..plan, length: mm(30_000), width: mm(17_000) })
}

test "a court that's short at both ends snaps toward the middle" {
  tab = open_tight(1000, 1100)
  lead = "Futsal is too near a wall Its clear space is"
  expect wall_warnings(tab, "Futsal")
    == ["{lead} 0.9 m short at the left wall and 1.1 m short at the right wall."]
  tab.click("Snap all")
  expect saved(tab, "Futsal") == (1000, 1000, 28_000, 15_000)
  expect wall_warnings(tab, "Futsal")
    == ["{lead} 1 m short at the left wall and 1 m short at the right wall."]
}

test "a court that's short at both ends doesn't snap away from the middle" {
  tab = open_tight(900, 1000)
  tab.click("Snap all")
  expect saved(tab, "Futsal") == (1000, 1000, 28_000, 15_000)
  expect tab.is_visible("A better move was passed up, because a wall was in Futsal's way.")
}

// Fixtures

const held_by_bleachers = "A better move was passed up, because Bleachers was in Volleyball's way."

// Volleyball needs 3 m clear, and is this far down. Basketball's side line is at 4.5 m.
fn open_hall(top: Int, depth: Int, state: State = :out) -> BrowserTab {
  open_with(
    [basketball, sports.volleyball.moved_to(mm(8000), mm(top))],
    [Fixture { ..placed(bleachers, 7000, 0), down: mm(depth), state }],
  )
}

fn is_short_by(tab: BrowserTab, length: Str) -> Bool {
  listed_warnings(tab)
    .has("Volleyball is too near Bleachers Its clear space is {length} short at Bleachers.")
}

test "a curtain across the hall doesn't stop Futsal snapping to Basketball" {
  tab = open_example_with([Fixture { ..placed(curtain, 18_500, 0), state: each(:out, :put_away) }])
  tab.click("Snap all")
  expect tab.is_visible("Futsal is now 28 × 15 m.") and to_paint(tab) == "495.4 m"
  expect ["Basketball", "Volleyball", "Futsal", "Badminton", "Badminton 2"].filter_map(
    name => saved_place(tab, name)
  ) == [(3000, 4500), (22_000, 3000), (3000, 4500), (3360, 5400), (10_900, 5400)]
}

test "a snap doesn't start a shortfall at the bleachers, whether they're out or put away" {
  tab = open_hall(4600, 1600, each(:out, :put_away))
  tab.click("Volleyball")
  tab.click(each("Snap", "Snap all"))
  expect saved_place(tab, "Volleyball") == (8000, 4600) and tab.is_visible(held_by_bleachers)
  enter(tab, "From top wall", "4.5")
  expect saved_place(tab, "Volleyball") == (8000, 4500)
}

test "a snap goes right up to the bleachers" {
  tab = open_hall(4600, 1500, each(:out, :put_away))
  tab.click("Snap all")
  expect saved_place(tab, "Volleyball") == (8000, 4500)
    and tab.is_visible("Volleyball slid into line.")
}

test "a snap may lessen a shortfall, but not increase one" {
  (top, depth, before, snapped) = each((4400, 1600, "0.2 m", 4500), (4600, 1700, "0.1 m", 4600))
  tab = open_hall(top, depth)
  expect is_short_by(tab, before)
  tab.click("Snap all")
  expect saved_place(tab, "Volleyball") == (8000, snapped) and is_short_by(tab, "0.1 m")
}

test "a drag's snap is judged from where the pointer put the court" {
  (pointer, top) = each((8600.0, 4600), (8550.0, 4550), (8400.0, 4500))
  tab = open_hall(6000, 1600, :put_away)
  pull(tab, (12_000.0, 10_000.0), (12_000.0, pointer))
  tab.pointer_up()
  expect saved_place(tab, "Volleyball") == (8000, top)
}

test "the fixtures that were in the way are named as they were added, and then the wall" {
  tab = open_with(
    [basketball.moved_to(mm(2900), mm(4500)), sports.volleyball.moved_to(mm(3000), mm(7500))],
    [placed(pillar, -400, 8000), placed(stage, -5000, 9000)],
  )
  tab.click("Snap all")
  expect tab.is_disabled("Undo")
  expect tab.is_visible(
    "A better move was passed up, because Pillar and Stage and a wall were in Volleyball's way."
  )
}
