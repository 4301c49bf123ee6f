// Proposes the moves that a snap might make along one axis, and ranks them by an estimate.
import ./court { Court, Dimension, Extent }
import ./geometry { Axis, length_limit }
import ./marking { Anchor }
import ./matching { Match }
import ./ticks { is_negligible, mm }

pub const longest_reach = mm(1000)

pub type Reach = Int where 0 <= it <= longest_reach

// A court may slide by up to `reach` to match one line, and stretch to match another that's within
// `reach` before that slide or after it. Lines that are left less than `close_distance` apart count
// against it.
pub data Tolerance { reach: Reach, close_distance: Int }

// The moves that are better than staying put, with the best first, and then staying put.
pub fn moves_along(
  axis: Axis,
  court: Court,
  matches: [Match],
  tolerance: Tolerance,
) -> List<Extent> {
  claim every option in result {
    option == court.extent(axis)
      or is_allowed(option, court.extent(axis), court.dimension(axis), tolerance.reach)
  }

  Tolerance { reach, close_distance } = tolerance
  (extent, range) = (court.extent(axis), court.dimension(axis))
  nearby = matches.filter(it => it.miss(extent).abs() <= 2 * reach + close_distance)
  allowed = options(extent, nearby, reach).filter(it => is_allowed(it, extent, range, reach))
  to_beat = merit(extent, nearby, close_distance)
  better = allowed.filter(it => merit(it, nearby, close_distance) > to_beat)

  // Of those that do equally well, the least stretching wins, and then the least movement.
  best_first = better.sorted_by(
    it => (-merit(it, nearby, close_distance), (it.size - extent.size).abs(), movement(extent, it))
  )
  best_first + [extent]
}

fn is_allowed(option: Extent, extent: Extent, range: Dimension, reach: Reach) -> Bool {
  range.least <= option.size <= range.most
    and -length_limit <= option.start <= length_limit
    and movement(extent, option) <= 2 * reach
}

// The length of line that would be shared, less the length that would be confusingly close.
fn merit(option: Extent, matches: [Match], close_distance: Int) -> Int {
  matches.sum(it => {
    miss = it.miss(option).abs()
    if is_negligible(miss) { it.length } else if miss < close_distance { -it.length } else { 0 }
  })
}

fn movement(from: Extent, to: Extent) -> Int {
  max((to.start - from.start).abs(), (to.end() - from.end()).abs())
}

// Each slide that makes a match, and each stretch after it that makes a second.
fn options(extent: Extent, matches: [Match], reach: Reach) -> List<Extent> {
  var found = Set<Extent>()
  for first in matches {
    if first.slide(extent).abs() > reach { continue }
    slid = slid_to(extent, first)
    found.add(slid)
    for second in matches {
      halves = halves_before(second.offset.anchor) - halves_before(first.offset.anchor)
      distance = min(second.slide(extent).abs(), second.slide(slid).abs())
      if halves == 0 or distance > reach { continue }
      found.add(
        slid_to(Extent { ..slid, size: slid.size + second.slide(slid) * 2 / halves }, first)
      )
    }
  }

  found.keys()
}

fn slid_to(extent: Extent, wanted: Match) -> Extent {
  Extent { ..extent, start: extent.start + wanted.slide(extent) }
}

// How many halves of the court come before an anchor. Stretching moves two lines apart only if
// there's at least one half between their anchors.
table halves_before(anchor: Anchor) -> Int {
  :near   => 0
  :middle => 1
  :far    => 2
}
