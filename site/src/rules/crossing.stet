// Where one line runs into another. This only measures: painting.stet decides which gives way.
import ./geometry { Point }
import ./span { Span, joined }
import ./stroke { Stroke }
import ./track { Track, are_parallel }
import ./vector { Curve, Vector, full_turn, intersections, nearest }

// One runs across the floor and the other down it, as most of a court's lines do.
pub spec fn are_square(a: Track, b: Track) -> Bool {
  a.axis() is some(axis) and b.axis() == axis.other()
}

// How far a point is to the side of a track that's square to the walls, by the track's equation.
spec fn aside_from(track: Track, point: Point) -> Int {
  :straight(step, offset) = track else return 0
  step.x * point.y - step.y * point.x - offset
}

// The point is within the width of a square stroke, and level with one of these spans of it.
pub spec fn is_on(stroke: Stroke, spans: [Span], point: Point) -> Bool {
  stroke.track.axis() is some(axis)
    and spans.any(span => span.has(point.on(axis)))
    and 2 * aside_from(stroke.track, point).abs() <= stroke.width
}

// Twice the places where the gap around a straight stroke starts and stops, along its track.
spec fn ends_of_gap(stroke: Stroke, gap: Int) -> (Int, Int) {
  (
    2 * (stroke.span.from - gap) - if stroke.is_cut_at_start { 0 } else { stroke.width },
    2 * (stroke.span.to + gap) + if stroke.is_cut_at_end { 0 } else { stroke.width },
  )
}

// The point is on a square stroke's paint, or less than `gap` from its sides or its ends.
pub spec fn is_within_gap(stroke: Stroke, gap: Int, point: Point) -> Bool {
  (start, end) = ends_of_gap(stroke, gap)
  stroke.track.axis() is some(axis)
    and 2 * aside_from(stroke.track, point).abs() < stroke.width + 2 * gap
    and start <= 2 * point.on(axis) < end
}

// The spans of `stroke` where its paint would be on `other`'s, or within `gap` of it. Parallel
// lines never cross, however close they are.
pub fn crossed_spans(stroke: Stroke, other: Stroke, gap: Int) -> List<Span> {
  claim if are_parallel(stroke.track, other.track) { result.is_empty() }

  // Where two lines are square to each other, no crossing is missed.
  claim if are_square(stroke.track, other.track) {
    every point: Point {
      if is_on(stroke, [stroke.span], point) and is_within_gap(other, gap, point) {
        is_on(stroke, result, point)
      }
    }
  }

  // And no more is given up than that, to the tick.
  claim if are_square(stroke.track, other.track) {
    every span in result { is_crossing(stroke, span, other, gap) }
  }

  if stroke.track.axis() is some(axis) and other.track.axis() == axis.other() {
    return crossed_squarely(stroke, other, gap)
  }

  if are_parallel(stroke.track, other.track) or not stroke.is_near(other, gap) { return [] }
  crossed_at_any_angle(stroke, other, gap)
}

// The stroke's width reaches the other's paint or gap, and the span is no wider than those.
spec fn is_crossing(stroke: Stroke, span: Span, other: Stroke, gap: Int) -> Bool {
  (own_place, place) = (stroke.track.distance_from_wall(), other.track.distance_from_wall())
  reach = other.width + 2 * gap
  (start, end) = ends_of_gap(other, gap)
  start - stroke.width <= 2 * own_place <= end + stroke.width
    and 2 * (place - span.from) <= reach + 1
    and 2 * (span.to - place) <= reach + 1
}

fn crossed_squarely(stroke: Stroke, other: Stroke, gap: Int) -> List<Span> {
  reached = other.squared_off().widened(gap + stroke.width / 2)
  if not (reached.from <= stroke.track.distance_from_wall() <= reached.to) { return [] }
  place = other.track.distance_from_wall()
  span = Span.between(place, place).widened((other.width + 1) / 2 + gap).overlap(stroke.span)
  if span.is_empty() { [] } else { [span] }
}

fn crossed_at_any_angle(stroke: Stroke, other: Stroke, gap: Int) -> List<Span> {
  edges = edges_around(other, gap)
  half_width = F64(stroke.width) / 2.0

  // The paint can only go in or out where one of its sides meets an edge of the other's
  // surroundings, or where a tip of those lies on it. So one test between each two such places
  // tells for all that's between them.
  var places =
    tips_of(edges, stroke.track).filter(tip => stroke.track.locate(tip).1.abs() <= half_width)
  for aside in [-half_width, half_width] {
    rail = stroke.track.rail(aside)
    for edge in edges { places += intersections(rail, edge) }
  }

  var stops: List<Int> = [stroke.span.from, stroke.span.to]
  for place in places {
    along = stroke.track.locate(place).0
    if F64(stroke.span.from) < along < F64(stroke.span.to) { stops.push(nearest(along)) }
  }

  joined(
    spans_between(stops.sorted())
      .filter(span => is_crossed_at(stroke, F64(span.from + span.to) / 2.0, other, gap, edges))
  )
}

// Where someone who walks along the track could first or last come level with what the edges
// enclose: at a corner, or at the bulge of a circle.
fn tips_of(edges: [Curve], track: Track) -> List<Vector> {
  var tips = List<Vector>()
  for index, edge in edges {
    for earlier in edges[..index] { tips += intersections(edge, earlier) }
    if edge is :circle(center, _) { tips += intersections(edge, track.through_bulges(center)) }
  }

  tips
}

// Whether any of the paint's width is in the other's surroundings here. A thin line can lie
// wholly within a wide one, so each stretch between two edges is tried.
fn is_crossed_at(stroke: Stroke, along: F64, other: Stroke, gap: Int, edges: [Curve]) -> Bool {
  (rung, half_width) = (stroke.track.rung(along), F64(stroke.width) / 2.0)
  var stops: List<F64> = [-half_width, half_width]
  for edge in edges {
    for point in intersections(rung, edge) {
      aside = stroke.track.locate(point).1
      if aside.abs() < half_width { stops.push(aside) }
    }
  }

  stops.sort()
  for index in 1..stops.size {
    middle = stroke.track.point_at(along, (stops[index - 1] + stops[index]) / 2.0)
    if is_around(other, gap, middle) { return true }
  }

  false
}

fn spans_between(stops: [Int]) -> List<Span> {
  List.filled_by(stops.size - 1, index => Span { from: stops[index], to: stops[index + 1] })
}

// The four curves that enclose a stroke's paint and the gap around it.
fn edges_around(stroke: Stroke, gap: Int) -> List<Curve> {
  aside = F64(stroke.width) / 2.0 + F64(gap)
  span = stroke.squared_off().widened(gap)
  track = stroke.track
  [track.rail(-aside), track.rail(aside), track.rung(F64(span.from)), track.rung(F64(span.to))]
}

// Whether the point is on the stroke's paint, or in the gap around it.
fn is_around(stroke: Stroke, gap: Int, point: Vector) -> Bool {
  (along, aside) = stroke.track.locate(point)
  span = stroke.squared_off().widened(gap)
  var past_start = along - F64(span.from)
  if stroke.track is :ring(_, radius) { past_start = past_start.floor_mod(F64(radius) * full_turn) }
  aside.abs() < F64(stroke.width) / 2.0 + F64(gap) and 0.0 <= past_start <= F64(span.length())
}
