// Where one line runs into another. This only measures: painting.stet decides which gives way.
import ./span { Span, joined }
import ./stroke { Stroke }
import ./track { are_parallel }
import ./vector { Curve, Vector, full_turn, intersections, nearest }

// The spans of `stroke` where its paint would be on `other`'s, or within `gap` of it. Parallel
// lines never cross, however close they are.
pub fn crossed_spans(stroke: Stroke, other: Stroke, gap: Int) -> List<Span> {
  if not stroke.is_near(other, gap) or are_parallel(stroke.track, other.track) { return [] }

  // At a slant, one edge of the paint gets there before its middle does.
  half_width = F64(stroke.width) / 2.0
  rails = [-half_width, 0.0, half_width]

  // The paint can only go in or out where a rail meets an edge of the other's surroundings, so
  // one test between each two such places tells for all that's between them.
  var stops: List<Int> = [stroke.span.from, stroke.span.to]
  for edge in edges_around(other, gap) {
    for aside in rails {
      for point in intersections(stroke.track.rail(aside), edge) {
        along = stroke.track.locate(point).0
        if F64(stroke.span.from) < along < F64(stroke.span.to) { stops.push(nearest(along)) }
      }
    }
  }

  joined(spans_between(stops.sorted()).filter(span => {
    along = F64(span.from + span.to) / 2.0
    rails.any(aside => is_around(other, gap, stroke.track.point_at(along, aside)))
  }))
}

fn spans_between(stops: [Int]) -> List<Span> {
  List.filled_by(stops.size - 1, index => Span { from: stops[index], to: stops[index + 1] })
}

// The four curves that enclose a stroke's paint and the gap around it.
fn edges_around(stroke: Stroke, gap: Int) -> List<Curve> {
  aside = F64(stroke.width) / 2.0 + F64(gap)
  span = stroke.span.widened(stroke.overhang() + gap)
  track = stroke.track
  [track.rail(-aside), track.rail(aside), track.rung(F64(span.from)), track.rung(F64(span.to))]
}

// Whether the point is on the stroke's paint, or in the gap around it.
fn is_around(stroke: Stroke, gap: Int, point: Vector) -> Bool {
  (along, aside) = stroke.track.locate(point)
  span = stroke.span.widened(stroke.overhang() + gap)
  var past_start = along - F64(span.from)
  if stroke.track is :ring(_, radius) { past_start = past_start.floor_mod(F64(radius) * full_turn) }
  aside.abs() < F64(stroke.width) / 2.0 + F64(gap) and 0.0 <= past_start <= F64(span.length())
}
