// Which courts can be played on at the same time.
import ./court { Court }
import ./fixture { Fixture }
import ./geometry { Point, Rectangle }

// No point of the first court is on the second, or in its clear space.
spec fn stays_clear(court: Court, other: Court) -> Bool {
  every point: Point {
    not (court.bounds().has(point) and other.clear_space().has(point))
  }
}

// Two clear spaces may overlap each other, as the aisle between two badminton courts does.
pub fn can_play_together(a: Court, b: Court) -> Bool {
  claim result == (stays_clear(a, b) and stays_clear(b, a))

  // Two games are never put on the same patch of floor.
  claim if result { not a.bounds().meets(b.bounds()) }

  not enters(a, b) and not enters(b, a)
}

// Whether the two would be listed together if nothing blocked them. Both have to be on the floor.
pub fn are_listed_together(a: Court, b: Court, floor: Rectangle) -> Bool {
  spec are_on_floor = floor.contains(a.bounds()) and floor.contains(b.bounds())
  claim result == (are_on_floor and stays_clear(a, b) and stays_clear(b, a))

  floor.contains(a.bounds()) and floor.contains(b.bounds()) and can_play_together(a, b)
}

fn enters(court: Court, other: Court) -> Bool {
  claim result == not stays_clear(court, other)

  (bounds, space) = (court.bounds(), other.clear_space())

  // If the two rectangles overlap at all, this is the top left corner of the overlap.
  corner = Point { x: max(bounds.x.from, space.x.from), y: max(bounds.y.from, space.y.from) }
  bounds.has(corner) and space.has(corner)
}

// The court is on the floor, and isn't blocked.
fn is_usable(court: Court, floor: Rectangle, fixtures: [Fixture]) -> Bool {
  floor.contains(court.bounds()) and not fixtures.any(it => it.blocks(court))
}

// Some courts that can all be in use at once, as their positions in the list of courts.
pub type Group = List<Int>

// Each member is a court that can be used, and every two of them would be listed together.
spec fn is_playable(courts: [Court], floor: Rectangle, fixtures: [Fixture], group: [Int]) -> Bool {
  group.all(a => 0 <= a < courts.size and is_usable(courts[a], floor, fixtures))
    and group.all(a => group.all(b => a == b or are_listed_together(courts[a], courts[b], floor)))
}

// The members are in order of rank, so none is there twice, and all come before `end`.
spec fn is_ascending(group: [Int], end: Int) -> Bool {
  group.all(member => member < end) and every later in 0..group.size {
    every earlier in 0..later { group[earlier] < group[later] }
  }
}

spec fn is_part_of(part: [Int], whole: [Int]) -> Bool { part.all(member => whole.has(member)) }

// Every group that has no room for another court, with the largest first. A court that runs off
// the floor, or is blocked, is in none of them.
pub fn playable_groups(courts: [Court], floor: Rectangle, fixtures: [Fixture]) -> List<Group> {
  claim every group in result { is_playable(courts, floor, fixtures, group) }
  claim every group in result { group.size > 0 and is_ascending(group, courts.size) }

  // No way to use the floor is missed.
  claim every wanted: Group {
    if wanted.size > 0 and is_playable(courts, floor, fixtures, wanted) {
      any group in result { is_part_of(wanted, group) }
    }
  }

  // A court is in some group just when it's on the floor and isn't blocked.
  claim every a in 0..courts.size {
    result.any(group => group.has(a))
      == (floor.contains(courts[a].bounds()) and not fixtures.any(it => it.blocks(courts[a])))
  }

  // Nobody is sent to play on a patch of floor where something stands.
  claim every a in 0..courts.size {
    every fixture in fixtures {
      if fixture.state is not :put_away and fixture.bounds().meets(courts[a].bounds()) {
        not result.any(group => group.has(a))
      }
    }
  }

  // The list means by "together" just what snapping does, for courts that aren't blocked.
  claim every a in 0..courts.size {
    every b in 0..a {
      if not fixtures.any(it => it.blocks(courts[a]) or it.blocks(courts[b])) {
        result.any(group => group.has(a) and group.has(b))
          == are_listed_together(courts[a], courts[b], floor)
      }
    }
  }

  // The largest come first, which listing.stet relies on, and none is a part of another.
  claim is_largest_first(result)
  claim every a in 0..result.size {
    every b in 0..result.size { a == b or not is_part_of(result[a], result[b]) }
  }

  var groups = List<Group>()
  for newcomer in 0..courts.size {
    invariant every group in groups { is_playable(courts, floor, fixtures, group) }
    invariant every group in groups { group.size > 0 and is_ascending(group, newcomer) }
    invariant is_largest_first(groups) and has_no_repeats(groups)
    invariant misses_nothing(courts, floor, fixtures, groups, newcomer)

    if not is_usable(courts[newcomer], floor, fixtures) { continue }
    groups = fullest(ways_to_add(courts, floor, fixtures, groups, newcomer))
  }

  // A group that's a part of a later one, which is no larger, would have to be the same group.
  prove every later in 0..groups.size {
    every earlier in 0..later {
      if is_part_of(groups[earlier], groups[later]) { is_part_of(groups[later], groups[earlier]) }
    }
  } by {
    pigeonhole(groups[earlier], member => member, groups[later])
  }

  // Any two courts, or one, are a way to use the floor.
  prove every a in 0..courts.size {
    every b in 0..=a {
      if is_playable(courts, floor, fixtures, [a, b]) {
        any group in groups { is_part_of([a, b], group) }
      }
    }
  }

  groups
}

// Of any courts that can be in use at once, some group has all that are ranked before `end`.
spec fn misses_nothing(
  courts: [Court],
  floor: Rectangle,
  fixtures: [Fixture],
  groups: [Group],
  end: Int,
) -> Bool {
  every wanted: Group {
    if wanted.any(member => member < end) and is_playable(courts, floor, fixtures, wanted) {
      any group in groups { wanted.all(member => member >= end or group.has(member)) }
    }
  }
}

// The newcomer alone, and each group both without it and with it.
fn ways_to_add(
  courts: [Court],
  floor: Rectangle,
  fixtures: [Fixture],
  groups: [Group],
  newcomer: Int,
) -> List<Group> {
  proved require 0 <= newcomer < courts.size and is_usable(courts[newcomer], floor, fixtures)
  proved require every group in groups { is_playable(courts, floor, fixtures, group) }
  proved require every group in groups { group.size > 0 and is_ascending(group, newcomer) }
  proved require misses_nothing(courts, floor, fixtures, groups, newcomer)
  claim every group in result { is_playable(courts, floor, fixtures, group) }
  claim every group in result { group.size > 0 and is_ascending(group, newcomer + 1) }
  claim misses_nothing(courts, floor, fixtures, result, newcomer + 1)

  var candidates: List<Group> = [[newcomer]]
  for at, group in groups {
    invariant candidates.size == 2 * at + 1 and candidates[0].has(newcomer)
    invariant every done in groups[..at] { candidates.has(done) }
    invariant every done in groups[..at] {
      any it in candidates { is_joined(courts, floor, it, done, newcomer) }
    }

    candidates.push(group)
    candidates.push(joined_by(courts, floor, fixtures, group, newcomer))
  }

  candidates
}

// It has the newcomer, and each member of the group that the newcomer can play beside.
spec fn is_joined(
  courts: [Court],
  floor: Rectangle,
  joined: [Int],
  group: [Int],
  newcomer: Int,
) -> Bool {
  require 0 <= newcomer < courts.size

  joined.has(newcomer) and every member in group {
    if 0 <= member < courts.size and are_listed_together(courts[member], courts[newcomer], floor) {
      joined.has(member)
    }
  }
}

// The newcomer, with those of the group that it can play beside.
fn joined_by(
  courts: [Court],
  floor: Rectangle,
  fixtures: [Fixture],
  group: [Int],
  newcomer: Int,
) -> Group {
  proved require is_playable(courts, floor, fixtures, group) and is_ascending(group, newcomer)
  proved require 0 <= newcomer < courts.size and is_usable(courts[newcomer], floor, fixtures)
  claim is_playable(courts, floor, fixtures, result)
  claim result.size > 0 and is_ascending(result, newcomer + 1)
  claim is_joined(courts, floor, result, group, newcomer)

  group.filter(member => are_listed_together(courts[member], courts[newcomer], floor)) + [newcomer]
}

spec fn is_largest_first(groups: [Group]) -> Bool {
  every later in 0..groups.size {
    every earlier in 0..later { groups[earlier].size >= groups[later].size }
  }
}

// No group is the same as an earlier one, or only a part of it.
spec fn has_no_repeats(groups: [Group]) -> Bool {
  every later in 0..groups.size {
    every earlier in 0..later { not is_part_of(groups[later], groups[earlier]) }
  }
}

// Leaves out each group that's only a part of another.
fn fullest(groups: [Group]) -> List<Group> {
  claim every group in result { groups.has(group) }
  claim every group in groups {
    any larger in result { is_part_of(group, larger) }
  }

  claim is_largest_first(result) and has_no_repeats(result)

  var kept = List<Group>()
  largest_first = groups.sorted_by(it => (-it.size, it[..]))
  prove is_largest_first(largest_first)
  for group in largest_first {
    if not kept.any(larger => group.all(member => larger.has(member))) { kept.push(group) }
  }

  kept
}
