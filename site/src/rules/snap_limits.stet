// What a snap must keep. The spec functions say it for the claims, and `obstacles_to` works out
// what a move would cost.
import ./court { Court, Dimension, Extent }
import ./fixture { Fixture }
import ./geometry { Axis, Rectangle }
import ./span { Span }
import ./together { are_listed_together }

pub spec fn keeps_ranges(after: Court, before: Court) -> Bool {
  is_within(after.length, before.length) and is_within(after.width, before.width)
}

// Nothing differs but the court's place and size.
pub spec fn is_same_but_placed(after: Court, before: Court) -> Bool {
  identical(after, Court {
    ..before,
    left: after.left,
    top: after.top,
    length: after.length,
    width: after.width,
  })
}

spec fn is_within(snapped: Dimension, entered: Dimension) -> Bool {
  entered.least <= snapped.size <= entered.most
    and snapped.least == entered.least
    and snapped.most == entered.most
}

// No edge has moved by more than twice the reach, and a court that was on the floor still is.
pub spec fn stays_near(after: Court, before: Court, reach: Int, floor: Rectangle) -> Bool {
  (floor.contains(after.bounds()) or not floor.contains(before.bounds()))
    and every axis: Axis { is_close(after.extent(axis), before.extent(axis), 2 * reach) }
}

spec fn is_close(a: Extent, b: Extent, distance: Int) -> Bool {
  -distance <= a.start - b.start <= distance
    and -distance <= a.start + a.size - b.start - b.size <= distance
}

// At each wall where the clear space fitted it still does, and the worse shortfall of two facing
// walls is no worse.
pub spec fn keeps_room(after: Court, before: Court, floor: Rectangle) -> Bool {
  (now, was) = (after.clear_space(), before.clear_space())
  keeps_room_between(floor.x, now.x, was.x) and keeps_room_between(floor.y, now.y, was.y)
}

spec fn keeps_room_between(walls: Span, now: Span, was: Span) -> Bool {
  worst = max(0, max(walls.from - was.from, was.to - walls.to))
  (walls.from <= now.from or was.from < walls.from)
    and (now.to <= walls.to or walls.to < was.to)
    and walls.from - worst <= now.from
    and now.to <= walls.to + worst
}

// The court isn't on any fixture that it wasn't on, and is no shorter of room at one. That goes for
// those that are put away too, since the paint has to serve on any day.
pub spec fn minds_fixtures(after: Court, before: Court, fixtures: [Fixture]) -> Bool {
  every fixture in fixtures {
    if not fixture.overlaps(before) {
      not fixture.overlaps(after) and fixture.shortfall(after) <= fixture.shortfall(before)
    }
  }
}

pub type Obstacle = neighbor(name: Text) | fixture(name: Text) | wall

// All that a snap has to leave room for.
pub data Surroundings { neighbors: [Court], fixtures: [Fixture], floor: Rectangle }

pub fn Surroundings.obstacles_to(self, before: Court, after: Court) -> List<Obstacle> {
  var found = @neighbors
    .filter(other => separates(before, after, other, @floor))
    .map(other => Obstacle.neighbor(other.name))
  found += @fixtures.filter(it => crowds(before, after, it)).map(it => Obstacle.fixture(it.name))
  if cuts_clear_space(before, after, @floor) { found.push(:wall) }
  found
}

pub fn separates(before: Court, after: Court, other: Court, floor: Rectangle) -> Bool {
  are_listed_together(before, other, floor) and not are_listed_together(after, other, floor)
}

// Going round a fixture's corner can put a court on it with no greater shortfall.
fn crowds(before: Court, after: Court, fixture: Fixture) -> Bool {
  if fixture.overlaps(before) { return false }
  fixture.overlaps(after) or fixture.shortfall(after) > fixture.shortfall(before)
}

fn cuts_clear_space(before: Court, after: Court, floor: Rectangle) -> Bool {
  claim result == not keeps_room(after, before, floor)

  (was, now) = (before.clear_space(), after.clear_space())
  is_shorter(floor.x.overruns_by(was.x), floor.x.overruns_by(now.x))
    or is_shorter(floor.y.overruns_by(was.y), floor.y.overruns_by(now.y))
}

// Each pair is a clear space's shortfalls at two facing walls.
fn is_shorter(was: (Int, Int), now: (Int, Int)) -> Bool {
  (was.0 == 0 and now.0 > 0) or (was.1 == 0 and now.1 > 0) or max(now.0, now.1) > max(was.0, was.1)
}
