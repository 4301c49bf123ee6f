// Finds lines of different courts that run so close together that a player could take one for the
// other.
import ./painting { distinct }
import ./span { Span, joined }
import ./stroke { Stroke }
import ./ticks { mm }
import ./track { are_parallel }
import ./vector { nearest }

// Nobody is confused by lines that are side by side for less than this.
const shortest_run = mm(500)

// Lines look parallel while the sine of the angle between them is less than this, which is 5°.
const widest_sine = 0.087

// Curves, and lines that aren't exactly parallel, are compared at steps of this length.
const step = mm(100)

// `stroke` is the lower-ranked of the two, and `spans` are where it runs beside `other`. `apart` is
// the least distance between their center lines there.
pub data ClosePair { stroke: Stroke, other: Stroke, spans: List<Span>, apart: Int }

pub fn ClosePair.length(self) -> Int { @spans.sum(span => span.length()) }

// The pairs of lines that are less than `distance` apart, with the longest first.
pub fn close_pairs(strokes: [Stroke], distance: Int) -> List<ClosePair> {
  close_pairs_after([], distinct(strokes), distance)
}

// The pairs that these distinct lines add to a floor that has the `earlier` ones.
pub fn close_pairs_after(earlier: [Stroke], added: [Stroke], distance: Int) -> List<ClosePair> {
  lines = earlier + added
  var pairs = Map<(Int, Int, Int, Int), ClosePair>()
  for index, stroke in added {
    for other in lines[..earlier.size + index] {
      if other.rank == stroke.rank or not stroke.is_near(other, distance) { continue }

      // Paint that overlaps is always too close, whatever distance was asked for.
      limit = max(distance, (stroke.width + other.width) / 2)
      for (span, apart) in runs_beside(stroke, other, limit) {
        figures = (stroke.rank, stroke.figure, other.rank, other.figure)
        edit pair = pairs.get_or_insert(figures, ClosePair { stroke, other, spans: [], apart })
        pair.spans = joined(pair.spans + [span])
        pair.apart = min(pair.apart, apart)
      }
    }
  }

  pairs.values().filter(pair => pair.length() >= shortest_run).sorted_by(pair => -pair.length())
}

// Each span of `stroke` that runs beside `other`, with how far apart they are there.
fn runs_beside(stroke: Stroke, other: Stroke, limit: Int) -> List<(Span, Int)> {
  places_to_compare(stroke, other).filter_map(span => {
    apart = try distance_beside(stroke, other, span.middle())
    if apart < limit { some((span, apart)) } else { none }
  })
}

fn places_to_compare(stroke: Stroke, other: Stroke) -> List<Span> {
  // Parallel straight tracks measure their spans alike, but rings of two sizes don't.
  if are_parallel(stroke.track, other.track) and not stroke.track.is_ring() {
    return joined([stroke.span.overlap(other.span)])
  }

  // A curve isn't mistaken for a straight line, and two straight lines keep their angle.
  if stroke.track.is_ring() != other.track.is_ring() { return [] }
  if not stroke.track.is_ring() and not look_parallel(stroke, 0.0, other, 0.0) { return [] }

  var places = List<Span>()
  for from in stroke.span.from..stroke.span.to by step {
    places.push(Span { from, to: min(from + step, stroke.span.to) })
  }

  places
}

// It's none unless `other` is alongside this place, and heading the same way.
fn distance_beside(stroke: Stroke, other: Stroke, along: Int) -> Int? {
  (other_along, aside) = other.track.locate(stroke.track.point_at(F64(along)))
  if not other.span.has(nearest(other_along)) { return none }
  if look_parallel(stroke, F64(along), other, other_along) { nearest(aside.abs()) } else { none }
}

fn look_parallel(stroke: Stroke, along: F64, other: Stroke, other_along: F64) -> Bool {
  stroke.track.direction_at(along).cross(other.track.direction_at(other_along)).abs() < widest_sine
}
