// Slides and stretches a court so that it shares as much line as it can with the others.
import ./court { Court, Dimension, Extent }
import ./geometry { Axis, Rectangle }
import ./marking { Anchor, longest }
import ./matching { Match, matches_along }
import ./painting { distinct }
import ./span { Span }
import ./stroke { Stroke, strokes_of }

pub const longest_reach = 1000

pub type Reach = Int where 0 <= it <= longest_reach

pub spec fn keeps_ranges(after: Court, before: Court) -> Bool {
  is_within(after.length, before.length) and is_within(after.width, before.width)
}

spec fn is_within(snapped: Dimension, entered: Dimension) -> Bool {
  entered.least <= snapped.size <= entered.most
    and snapped.least == entered.least
    and snapped.most == entered.most
}

spec fn is_close(a: Extent, b: Extent, distance: Int) -> Bool {
  -distance <= a.start - b.start <= distance
    and -distance <= a.start + a.size - b.start - b.size <= distance
}

// A court may slide by up to `reach` to match one line, and then stretch by up to `reach` to match
// another. Lines that are left less than `close_distance` apart count against it.
pub data Tolerance { reach: Reach, close_distance: Int }

pub fn snapped(court: Court, others: [Court], floor: Rectangle, tolerance: Tolerance) -> Court {
  // Snapping never takes a court outside its entered size range, and never changes that range.
  claim keeps_ranges(result, court)

  // It changes nothing but the court's place and size.
  claim identical(result, Court {
    ..court,
    left: result.left,
    top: result.top,
    length: result.length,
    width: result.width,
  })

  // A court never jumps away from where it was put, or through a wall.
  claim every axis: Axis {
    is_close(result.extent(axis), court.extent(axis), 2 * tolerance.reach)
  }

  claim if floor.contains(court.bounds()) { floor.contains(result.bounds()) }

  lines = distinct(strokes_of(others))
  var moved = court
  snap_along(edit moved, :x, lines, floor.x, tolerance)
  snap_along(edit moved, :y, lines, floor.y, tolerance)
  moved
}

fn snap_along(edit court: Court, axis: Axis, lines: [Stroke], floor: Span, tolerance: Tolerance) {
  matches = matches_along(axis, court, lines, tolerance.reach)
  extent = best_extent(court.extent(axis), court.dimension(axis), matches, floor, tolerance)
  if axis is :x { court.left = extent.start } else { court.top = extent.start }
  if court.lies_along(axis) {
    court.length.size = extent.size
  } else {
    court.width.size = extent.size
  }
}

fn best_extent(
  extent: Extent,
  range: Dimension,
  matches: [Match],
  floor: Span,
  tolerance: Tolerance,
) -> Extent {
  claim result == extent or is_allowed(result, extent, range, floor, tolerance.reach)

  Tolerance { reach, close_distance } = tolerance
  nearby = matches.filter(it => it.miss(extent).abs() <= 2 * reach + close_distance)
  allowed = options(extent, nearby, reach).filter(it => is_allowed(it, extent, range, floor, reach))

  // Of those that do equally well, the least stretching wins, and then the least movement.
  candidates = [extent] + allowed
  best = candidates.min_by(
    it => (-merit(it, nearby, close_distance), (it.size - extent.size).abs(), movement(extent, it))
  )
  best else extent
}

fn is_allowed(option: Extent, extent: Extent, range: Dimension, floor: Span, reach: Reach) -> Bool {
  range.least <= option.size <= range.most
    and -longest <= option.start <= longest
    and movement(extent, option) <= 2 * reach
    and (floor.contains(option.span()) or not floor.contains(extent.span()))
}

// The length of line that would be shared, less the length that would be confusingly close.
fn merit(option: Extent, matches: [Match], close_distance: Int) -> Int {
  matches.sum(it => {
    miss = it.miss(option).abs()
    if miss == 0 { it.length } else if miss < close_distance { -it.length } else { 0 }
  })
}

fn movement(from: Extent, to: Extent) -> Int {
  max((to.start - from.start).abs(), (to.end() - from.end()).abs())
}

// Each slide that makes a match, and each stretch after it that makes a second.
fn options(extent: Extent, matches: [Match], reach: Reach) -> List<Extent> {
  var found = List<Extent>()
  for first in matches {
    if first.miss(extent).abs() > reach { continue }
    slid = slid_to(extent, first)
    found.push(slid)
    for second in matches {
      halves = halves_before(second.offset.anchor) - halves_before(first.offset.anchor)
      if halves == 0 or second.miss(slid).abs() > reach { continue }
      found.push(
        slid_to(Extent { ..slid, size: slid.size + second.miss(slid) * 2 / halves }, first)
      )
    }
  }

  found
}

fn slid_to(extent: Extent, wanted: Match) -> Extent {
  Extent { ..extent, start: extent.start + wanted.miss(extent) }
}

// How many halves of the court come before an anchor. Stretching moves two lines apart only if
// there's at least one half between their anchors.
table halves_before(anchor: Anchor) -> Int {
  :near   => 0
  :middle => 1
  :far    => 2
}
