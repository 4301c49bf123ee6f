// Which courts can be played on at the same time.
import ./court { Court }
import ./geometry { Point, Rectangle }

// No point of the first court is on the second, or in its clear space.
spec fn stays_clear(court: Court, other: Court) -> Bool {
  every point: Point {
    not (court.bounds().has(point) and other.clear_space().has(point))
  }
}

// Two clear spaces may overlap each other, as the aisle between two badminton courts does.
pub fn can_play_together(a: Court, b: Court) -> Bool {
  claim result == (stays_clear(a, b) and stays_clear(b, a))

  // Two games are never put on the same piece of floor.
  claim if result { not a.bounds().meets(b.bounds()) }

  not enters(a, b) and not enters(b, a)
}

// Whether the two would be listed together, for which both have to be on the floor.
pub fn are_listed_together(a: Court, b: Court, floor: Rectangle) -> Bool {
  spec are_on_floor = floor.contains(a.bounds()) and floor.contains(b.bounds())
  claim result == (are_on_floor and stays_clear(a, b) and stays_clear(b, a))

  floor.contains(a.bounds()) and floor.contains(b.bounds()) and can_play_together(a, b)
}

fn enters(court: Court, other: Court) -> Bool {
  claim result == not stays_clear(court, other)

  (bounds, space) = (court.bounds(), other.clear_space())

  // If the two rectangles overlap at all, this is the top left corner of the overlap.
  corner = Point { x: max(bounds.x.from, space.x.from), y: max(bounds.y.from, space.y.from) }
  bounds.has(corner) and space.has(corner)
}

// Some courts that can all be in use at once, as their positions in the list of courts.
pub type Group = List<Int>

spec fn is_playable(courts: [Court], group: [Int]) -> Bool {
  group.all(a => 0 <= a < courts.size)
    and group.all(a => group.all(b => a == b or can_play_together(courts[a], courts[b])))
}

// Every group that has no room for another court, with the largest first. A court that runs off
// the floor is in none of them.
pub fn playable_groups(courts: [Court], floor: Rectangle) -> List<Group> {
  claim every group in result { is_playable(courts, group) }

  var groups = List<Group>()
  for newcomer in 0..courts.size {
    if not floor.contains(courts[newcomer].bounds()) { continue }
    var candidates: List<Group> = [[newcomer]]
    for group in groups {
      candidates.push(group)
      candidates.push(joined_by(courts, group, newcomer))
    }

    groups = fullest(candidates)
  }

  groups
}

// The newcomer, with those of the group that it can play beside.
fn joined_by(courts: [Court], group: [Int], newcomer: Int) -> Group {
  proved require is_playable(courts, group) and 0 <= newcomer < courts.size
  claim is_playable(courts, result)

  group.filter(member => can_play_together(courts[member], courts[newcomer])) + [newcomer]
}

// Leaves out each group that's only a part of another.
fn fullest(groups: [Group]) -> List<Group> {
  claim every group in result { groups.has(group) }

  var kept = List<Group>()
  for group in groups.sorted_by(it => (-it.size, it[..])) {
    if not kept.any(larger => group.all(member => larger.has(member))) { kept.push(group) }
  }

  kept
}
