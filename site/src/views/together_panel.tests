import test_tabs { css, open_tab }
import ../pages { enter, hall, listed_groups, open_example_with, open_plan, open_with, tag }
import ../rules/court { Court }
import ../rules/example
import ../rules/fixture { Fixture, bleachers, curtain, pillar }
import ../rules/samples { placed }
import ../rules/sports
import ../rules/ticks { mm }

with test_tabs

const blocked = css(".blocked")

test "the example's groups are listed with the largest first" {
  expect listed_groups(open_tab("/")) == [
    "3 at once Volleyball, Badminton, Badminton 2",
    "On its own Basketball",
    "On its own Futsal",
  ]
}

test "two courts are listed together only while neither enters the other's clear space" {
  tab = open_with([hall, Court { ..tag, left: mm(24_000) }])
  expect listed_groups(tab) == ["2 at once Hall, Tag"]
  tab.click("Tag")
  enter(tab, "From left wall", "23.999")
  expect listed_groups(tab) == ["On its own Hall", "On its own Tag"]
  tab.click("Undo")
  enter(tab, "Clear space at ends", "2.001")
  expect listed_groups(tab) == ["On its own Hall", "On its own Tag"]
}

test "a court that runs off the floor isn't listed" {
  expect listed_groups(open_with([Court { ..tag, left: mm(26_001) }, hall])) == ["On its own Hall"]
}

test "a group's picture has each court over its clear space" {
  tab = open_with([hall])
  widths = [1, 2, 3].filter_map(n => tab.attribute(css(".group rect:nth-of-type({n})"), "width"))
  expect widths == ["34000", "24000", "20000"]
}

test "a movable fixture has a switch, which works even if it's locked" {
  locked = Fixture { ..placed(curtain, 18_500, 0), id: 6, is_locked: true }
  tab = open_plan(Plan { ..example.plan(), fixtures: [locked, Fixture { ..pillar, id: 7 }] })
  expect tab.texts(css(".switches label")) == ["Curtain out"] and tab.is_checked("Curtain out")
  expect listed_groups(tab) == ["3 at once Volleyball, Badminton, Badminton 2"]
  expect tab.texts(blocked) == ["Blocked Curtain blocks Basketball and Futsal."]
  tab.click("Curtain out")
  expect listed_groups(tab).size == 3
    and tab.count(blocked) == 0
    and not tab.is_checked("Curtain out")
  tab.click(each("Curtain out", "Undo"))
  expect listed_groups(tab).size == 1 and tab.is_checked("Curtain out")
}

test "each blocked court is named once, with all that blocks it" {
  tab = open_example_with([
    placed(curtain, 18_500, 0),
    placed(Fixture { ..bleachers, state: :put_away }, 0, 10_000),
    placed(pillar, 12_000, 10_000),
  ])
  expect tab.texts(blocked)
    == ["Blocked Curtain and Pillar block Basketball and Futsal. Pillar blocks Badminton 2."]
}

test "with no group, the panel says whether the courts are blocked or off the floor" {
  (left, why) =
    each((2000, "Every court on the floor is blocked."), (-1, "No court is on the floor."))
  tab = open_with([Court { ..hall, left: mm(left) }], [placed(pillar, 5000, 5000)])
  expect tab.texts(css(".groups li")) == ["Blocked Pillar blocks Hall.", why]
}

test "a group's picture shows what's standing" {
  tab = open_with([hall], [placed(pillar, 30_000, 0), placed(bleachers, 7000, 20_000)])
  expect tab.count(css(".group .fixture")) == 2
  expect tab.attribute(css(".group .out"), "y") == "20000"
  tab.click("Bleachers out")
  expect tab.count(css(".group .fixture")) == 1 and tab.count(css(".group .permanent")) == 1
}

// A Badminton, a Pickleball and a Four square at each of these distances from the left wall.
fn small_courts(lefts: [Int]) -> List<Court> {
  lefts.flat_map(left => [sports.badminton, sports.pickleball, sports.four_square].map(it => Court {
    ..it.moved_to(mm(left), mm(5000)),
    turns: 1,
  }))
}

test "a court that's in none of the 24 largest groups is shown after them" {
  basketball = sports.basketball.moved_to(mm(3000), mm(4500))
  tab = open_with([basketball] + small_courts([4000, 13_000, 22_000]))
  tab.click(each("Floor plan", "Painter's sheet"))
  listed = tab.texts(css(".groups li"))
  expect listed[..24].all(it => it.starts_with("3 at once "))
  expect listed[24..] == ["On its own Basketball", "And 3 more."]
}

test "groups that are left out are counted, and are no larger if just the 24 largest are shown" {
  listed = open_with(small_courts([4000, 13_000, 22_000])).texts(css(".groups li"))
  expect listed[24..] == ["And 3 more, none of them larger."]
}
