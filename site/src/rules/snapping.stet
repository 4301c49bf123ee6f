// Slides and stretches a court so that it shares as much line as it can with the others, without
// costing a game or the clear space by a wall or a fixture.
import ./court { Court, Extent }
import ./fixture { Fixture }
import ./geometry { Axis, Rectangle }
import ./matching { fit, matches_along }
import ./painting { distinct }
import ./snap_limits {
  Obstacle, Surroundings, is_same_but_placed, keeps_ranges, keeps_room, minds_fixtures, separates,
  stays_near,
}
import ./snap_moves { Tolerance, moves_along }
import ./stroke { Stroke, strokes_of }

// The court after a snap, and what was in the way of the better moves that it passed up.
pub data Snap { court: Court, obstacles: List<Obstacle> = [] }

// The court snaps to the lines of the `targets`, and stays playable beside the `neighbors`.
pub fn snap(
  court: Court,
  targets: [Court],
  neighbors: [Court],
  fixtures: [Fixture],
  floor: Rectangle,
  tolerance: Tolerance,
) -> Snap {
  // Snapping never takes a court outside its entered size range, and never changes that range.
  claim keeps_ranges(result.court, court)

  // It changes nothing but the court's place and size.
  claim is_same_but_placed(result.court, court)

  // A court never jumps away from where it was put, or through a wall.
  claim stays_near(result.court, court, tolerance.reach, floor)

  // It never costs a game, or the room by a wall or a fixture.
  claim every other in neighbors { not separates(court, result.court, other, floor) }
  claim keeps_room(result.court, court, floor)
  claim minds_fixtures(result.court, court, fixtures)

  // It never moves a court for nothing, or for the worse.
  spec shown = distinct(strokes_of(targets))
  claim identical(result.court, court)
    or fit(result.court, shown, tolerance.close_distance)
      > fit(court, shown, tolerance.close_distance)

  lines = distinct(strokes_of(targets))
  (snapped, blocked) =
    best_move(court, lines, Surroundings { neighbors, fixtures, floor }, tolerance)
  Snap { court: snapped, obstacles: to_blame(court, blocked, lines, tolerance.close_distance) }
}

// A move that was tried, and all that was in its way.
data Blocked { across: Extent, down: Extent, obstacles: List<Obstacle> }

// Tries each move across the floor with each move down it, from the most promising. Returns the
// court after the first that's free and helps, if any does, and the moves that were blocked before.
fn best_move(
  court: Court,
  lines: [Stroke],
  around: Surroundings,
  tolerance: Tolerance,
) -> (Court, List<Blocked>) {
  aim = likely_move_down(court, lines, around, tolerance)
  var blocked = List<Blocked>()

  // A move is judged by where it ends, since going down can take it past a neighbor's corner.
  for across in moves_along(:x, court, matches_along(:x, court, lines, aim), tolerance) {
    halfway = court.with_extent(:x, across)
    for down in moves_along(:y, halfway, matches_along(:y, halfway, lines, across), tolerance) {
      moved = halfway.with_extent(:y, down)
      obstacles = around.obstacles_to(court, moved)
      if not obstacles.is_empty() {
        blocked.push(Blocked { across, down, obstacles })
      } else if helps(court, moved, lines, tolerance.close_distance) {
        return (moved, blocked)
      }
    }
  }

  (court, blocked)
}

// What a circle or a slant needs across the floor depends on how far the court will go down, so
// that's guessed first.
fn likely_move_down(
  court: Court,
  lines: [Stroke],
  around: Surroundings,
  tolerance: Tolerance,
) -> Extent {
  // A slant has no say in the guess, since going across can match it at any height.
  unslanted = lines.filter(line => line.track.is_ring() or line.track.axis() is not none)
  matches = matches_along(:y, court, unslanted, court.extent(:x), slack: tolerance.reach)
  moves = moves_along(:y, court, matches, tolerance)
  aim = moves.first_where(down => is_worth_aiming_for(court, down, around, tolerance.reach))
  aim else panic("staying put is always worth aiming for")
}

// It's no use aiming for a move that would take the court off the floor. Nor for a long stretch
// that something's in the way of, which could cost the circle that a slide would share.
fn is_worth_aiming_for(court: Court, down: Extent, around: Surroundings, reach: Int) -> Bool {
  (walls, now) = (around.floor.y, court.extent(:y))
  if walls.contains(now.span()) and not walls.contains(down.span()) { return false }
  is_long_stretch = (down.size - now.size).abs() > reach
  not is_long_stretch or around.obstacles_to(court, court.with_extent(:y, down)).is_empty()
}

// Moves are proposed one axis at a time, from an estimate. So the whole move is measured, and has
// to beat both staying put and going only one of its two ways.
fn helps(before: Court, after: Court, lines: [Stroke], close_distance: Int) -> Bool {
  if after == before { return false }
  halves = Axis.all.map(axis => before.with_extent(axis, after.extent(axis)))
  reached = fit(after, lines, close_distance)
  reached > fit(before, lines, close_distance)
    and (halves.has(after) or halves.all(half => reached > fit(half, lines, close_distance)))
}

// What was in the way of the blocked moves that would have helped, in the order that it was met.
fn to_blame(
  court: Court,
  blocked: [Blocked],
  lines: [Stroke],
  close_distance: Int,
) -> List<Obstacle> {
  var blamed = List<Obstacle>()
  for move in blocked {
    // Measuring a move is slow, so it's skipped if it would name nothing new.
    unnamed = move.obstacles.filter(it => not blamed.has(it))
    if unnamed.is_empty() { continue }
    moved = court.with_extent(:x, move.across).with_extent(:y, move.down)
    if helps(court, moved, lines, close_distance) { blamed += unnamed }
  }

  blamed
}
