// Slides and stretches a court so that it shares as much line as it can with the others, without
// costing a game or the clear space by a wall or a fixture.
import ./court { Court, Dimension, Extent }
import ./fixture { Fixture }
import ./geometry { Axis, Rectangle, length_limit }
import ./marking { Anchor }
import ./matching { Match, fit, matches_along }
import ./painting { distinct }
import ./span { Span }
import ./stroke { Stroke, strokes_of }
import ./ticks { is_negligible, mm }
import ./together { are_listed_together }

pub const longest_reach = mm(1000)

pub type Reach = Int where 0 <= it <= longest_reach

pub spec fn keeps_ranges(after: Court, before: Court) -> Bool {
  is_within(after.length, before.length) and is_within(after.width, before.width)
}

// Nothing differs but the court's place and size.
pub spec fn is_same_but_placed(after: Court, before: Court) -> Bool {
  identical(after, Court {
    ..before,
    left: after.left,
    top: after.top,
    length: after.length,
    width: after.width,
  })
}

spec fn is_within(snapped: Dimension, entered: Dimension) -> Bool {
  entered.least <= snapped.size <= entered.most
    and snapped.least == entered.least
    and snapped.most == entered.most
}

// No edge has moved by more than twice the reach, and a court that was on the floor still is.
pub spec fn stays_near(after: Court, before: Court, reach: Int, floor: Rectangle) -> Bool {
  (floor.contains(after.bounds()) or not floor.contains(before.bounds()))
    and every axis: Axis { is_close(after.extent(axis), before.extent(axis), 2 * reach) }
}

spec fn is_close(a: Extent, b: Extent, distance: Int) -> Bool {
  -distance <= a.start - b.start <= distance
    and -distance <= a.start + a.size - b.start - b.size <= distance
}

// At each wall where the clear space fitted it still does, and the worse shortfall of two facing
// walls is no worse.
pub spec fn keeps_room(after: Court, before: Court, floor: Rectangle) -> Bool {
  (now, was) = (after.clear_space(), before.clear_space())
  keeps_room_between(floor.x, now.x, was.x) and keeps_room_between(floor.y, now.y, was.y)
}

spec fn keeps_room_between(walls: Span, now: Span, was: Span) -> Bool {
  worst = max(0, max(walls.from - was.from, was.to - walls.to))
  (walls.from <= now.from or was.from < walls.from)
    and (now.to <= walls.to or walls.to < was.to)
    and walls.from - worst <= now.from
    and now.to <= walls.to + worst
}

// The court isn't on any fixture that it wasn't on, and is no shorter of room at one. That goes for
// those that are put away too, since the paint has to serve on any day.
pub spec fn minds_fixtures(after: Court, before: Court, fixtures: [Fixture]) -> Bool {
  every fixture in fixtures {
    if not fixture.overlaps(before) {
      not fixture.overlaps(after) and fixture.shortfall(after) <= fixture.shortfall(before)
    }
  }
}

// A court may slide by up to `reach` to match one line, and stretch to match another that's within
// `reach` before that slide or after it. Lines that are left less than `close_distance` apart count
// against it.
pub data Tolerance { reach: Reach, close_distance: Int }

pub type Obstacle = neighbor(name: Text) | fixture(name: Text) | wall

// The court after a snap, and what was in the way of the better moves that it passed up.
pub data Snap { court: Court, obstacles: List<Obstacle> = [] }

// The court snaps to the lines of the `targets`, and stays playable beside the `neighbors`.
pub fn snap(
  court: Court,
  targets: [Court],
  neighbors: [Court],
  fixtures: [Fixture],
  floor: Rectangle,
  tolerance: Tolerance,
) -> Snap {
  // Snapping never takes a court outside its entered size range, and never changes that range.
  claim keeps_ranges(result.court, court)

  // It changes nothing but the court's place and size.
  claim is_same_but_placed(result.court, court)

  // A court never jumps away from where it was put, or through a wall.
  claim stays_near(result.court, court, tolerance.reach, floor)

  // It never costs a game, or the room by a wall or a fixture.
  claim every other in neighbors { not separates(court, result.court, other, floor) }
  claim keeps_room(result.court, court, floor)
  claim minds_fixtures(result.court, court, fixtures)

  // It never moves a court for nothing, or for the worse.
  spec shown = distinct(strokes_of(targets))
  claim identical(result.court, court)
    or fit(result.court, shown, tolerance.close_distance)
      > fit(court, shown, tolerance.close_distance)

  lines = distinct(strokes_of(targets))
  var obstacles = List<Obstacle>()

  // What a circle or a slant needs across the floor depends on how far the court will go down. A
  // slant has no say in that, since going across can match it at any height.
  unslanted = lines.filter(line => line.track.is_ring() or line.track.axis() is not none)
  hoped_for = matches_along(:y, court, unslanted, court.extent(:x), slack: tolerance.reach)

  // It's no use aiming for a move that would take the court off the floor. Nor for a long stretch
  // that something's in the way of, which could cost the circle that a slide would share.
  is_on_floor = floor.y.contains(court.bounds().y)
  aim = moves_along(:y, court, hoped_for, tolerance)
    .filter(it => floor.y.contains(it.span()) or not is_on_floor)
    .filter(
      it => (it.size - court.extent(:y).size).abs() <= tolerance.reach
        or obstacles_to(court, with_extent(copy court, :y, it), neighbors, fixtures, floor)
          .is_empty()
    )[0]

  // A move is judged by where it ends, since going down can take it past a neighbor's corner.
  for across in moves_along(:x, court, matches_along(:x, court, lines, aim), tolerance) {
    halfway = with_extent(copy court, :x, across)
    matches = matches_along(:y, halfway, lines, across)
    for down in moves_along(:y, halfway, matches, tolerance) {
      moved = with_extent(halfway, :y, down)
      in_the_way = obstacles_to(court, moved, neighbors, fixtures, floor)
      unnamed = in_the_way.filter(it => not obstacles.has(it))

      // Measuring a move is slow, so it's skipped if nothing could come of it.
      if unnamed.is_empty() and not in_the_way.is_empty() { continue }
      if not helps(court, moved, lines, tolerance.close_distance) { continue }
      if in_the_way.is_empty() { return Snap { court: moved, obstacles } }
      obstacles += unnamed
    }
  }

  Snap { court, obstacles }
}

// Moves are proposed one axis at a time, from an estimate. So the whole move is measured, and has
// to beat both staying put and going only one of its two ways.
fn helps(before: Court, after: Court, lines: [Stroke], close_distance: Int) -> Bool {
  if after == before { return false }
  halves = Axis.all.map(axis => with_extent(copy before, axis, after.extent(axis)))
  reached = fit(after, lines, close_distance)
  reached > fit(before, lines, close_distance)
    and (halves.has(after) or halves.all(half => reached > fit(half, lines, close_distance)))
}

fn obstacles_to(
  before: Court,
  after: Court,
  neighbors: [Court],
  fixtures: [Fixture],
  floor: Rectangle,
) -> List<Obstacle> {
  var found = neighbors
    .filter(other => separates(before, after, other, floor))
    .map(other => Obstacle.neighbor(other.name))
  found += fixtures.filter(it => crowds(before, after, it)).map(it => Obstacle.fixture(it.name))
  if cuts_clear_space(before, after, floor) { found.push(:wall) }
  found
}

fn separates(before: Court, after: Court, other: Court, floor: Rectangle) -> Bool {
  are_listed_together(before, other, floor) and not are_listed_together(after, other, floor)
}

// Going round a fixture's corner can put a court on it with no greater shortfall.
fn crowds(before: Court, after: Court, fixture: Fixture) -> Bool {
  if fixture.overlaps(before) { return false }
  fixture.overlaps(after) or fixture.shortfall(after) > fixture.shortfall(before)
}

fn cuts_clear_space(before: Court, after: Court, floor: Rectangle) -> Bool {
  claim result == not keeps_room(after, before, floor)

  (was, now) = (before.clear_space(), after.clear_space())
  is_shorter(floor.x.overruns_by(was.x), floor.x.overruns_by(now.x))
    or is_shorter(floor.y.overruns_by(was.y), floor.y.overruns_by(now.y))
}

// Each pair is a clear space's shortfalls at two facing walls.
fn is_shorter(was: (Int, Int), now: (Int, Int)) -> Bool {
  (was.0 == 0 and now.0 > 0) or (was.1 == 0 and now.1 > 0) or max(now.0, now.1) > max(was.0, was.1)
}

fn with_extent(take court: Court, axis: Axis, extent: Extent) -> Court {
  if axis is :x { court.left = extent.start } else { court.top = extent.start }
  if court.lies_along(axis) {
    court.length.size = extent.size
  } else {
    court.width.size = extent.size
  }

  court
}

// The moves that are better than staying put, with the best first, and then staying put.
fn moves_along(axis: Axis, court: Court, matches: [Match], tolerance: Tolerance) -> List<Extent> {
  claim every option in result {
    option == court.extent(axis)
      or is_allowed(option, court.extent(axis), court.dimension(axis), tolerance.reach)
  }

  Tolerance { reach, close_distance } = tolerance
  (extent, range) = (court.extent(axis), court.dimension(axis))
  nearby = matches.filter(it => it.miss(extent).abs() <= 2 * reach + close_distance)
  allowed = options(extent, nearby, reach).filter(it => is_allowed(it, extent, range, reach))
  to_beat = merit(extent, nearby, close_distance)
  better = allowed.filter(it => merit(it, nearby, close_distance) > to_beat)

  // Of those that do equally well, the least stretching wins, and then the least movement.
  best_first = better.sorted_by(
    it => (-merit(it, nearby, close_distance), (it.size - extent.size).abs(), movement(extent, it))
  )
  best_first + [extent]
}

fn is_allowed(option: Extent, extent: Extent, range: Dimension, reach: Reach) -> Bool {
  range.least <= option.size <= range.most
    and -length_limit <= option.start <= length_limit
    and movement(extent, option) <= 2 * reach
}

// The length of line that would be shared, less the length that would be confusingly close.
fn merit(option: Extent, matches: [Match], close_distance: Int) -> Int {
  matches.sum(it => {
    miss = it.miss(option).abs()
    if is_negligible(miss) { it.length } else if miss < close_distance { -it.length } else { 0 }
  })
}

fn movement(from: Extent, to: Extent) -> Int {
  max((to.start - from.start).abs(), (to.end() - from.end()).abs())
}

// Each slide that makes a match, and each stretch after it that makes a second.
fn options(extent: Extent, matches: [Match], reach: Reach) -> List<Extent> {
  var found = Set<Extent>()
  for first in matches {
    if first.slide(extent).abs() > reach { continue }
    slid = slid_to(extent, first)
    found.add(slid)
    for second in matches {
      halves = halves_before(second.offset.anchor) - halves_before(first.offset.anchor)
      distance = min(second.slide(extent).abs(), second.slide(slid).abs())
      if halves == 0 or distance > reach { continue }
      found.add(
        slid_to(Extent { ..slid, size: slid.size + second.slide(slid) * 2 / halves }, first)
      )
    }
  }

  found.keys()
}

fn slid_to(extent: Extent, wanted: Match) -> Extent {
  Extent { ..extent, start: extent.start + wanted.slide(extent) }
}

// How many halves of the court come before an anchor. Stretching moves two lines apart only if
// there's at least one half between their anchors.
table halves_before(anchor: Anchor) -> Int {
  :near   => 0
  :middle => 1
  :far    => 2
}
