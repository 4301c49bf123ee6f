import ./court { Court }
import ./marking { Arc, Shape, Spot }
import ./samples { box, circle, spot }
import ./stroke { strokes_of }
import ./ticks { in_mm, mm }

fn stroke_for(shape: Shape) -> Stroke { strokes_of([box(0, 0, 10_000, 10_000, [shape])])[4] }

fn crossed(shape: Shape, other: Shape, gap: Int = 0) -> List<(Int, Int)> {
  crossed_spans(stroke_for(shape), stroke_for(other), mm(gap))
    .map(span => (in_mm(span.from), in_mm(span.to)))
}

const level = Shape.line(spot(0, 5000), spot(10_000, 5000))

test "a square crossing is as long as the other line is wide, with the gap on each side" {
  upright = Shape.line(spot(3000, 0), spot(3000, 9000))
  expect crossed(level, upright) == [(2975, 3025)]
  expect crossed(level, upright, gap: 20) == [(2955, 3045)]
}

test "a slanted crossing is longer, so that both edges of the paint are clear" {
  // Each way it's 25 * sqrt(2) for the other's paint, and 25 more for this line's own edge.
  expect crossed(level, :line(spot(0, 0), spot(9000, 9000))) == [(4940, 5060)]
}

test "a line that stops short doesn't cross, unless it ends within the gap" {
  stub = Shape.line(spot(3000, 0), spot(3000, 4940))
  expect crossed(level, stub).is_empty()
  expect crossed(level, stub, gap: 20) == [(2955, 3045)]
}

test "a line whose end leaves just the gap breaks the other, and one a millimeter shorter doesn't" {
  expect crossed(level, :line(spot(3000, 0), spot(3000, 4930)), gap: 20) == [(2955, 3045)]
  expect crossed(level, :line(spot(3000, 0), spot(3000, 4929)), gap: 20).is_empty()
}

test "a circle crosses a line twice, and its left half only once" {
  expect crossed(level, circle(5000, 5000, 2000), gap: 5) == [(2970, 3030), (6970, 7030)]
  half = Arc { center: spot(5000, 5000), radius: mm(2000), facing: 180.0, sweep: 180.0 }
  expect crossed(level, :arc(half)) == [(2975, 3025)]
  expect crossed(circle(5000, 5000, 2000), level) == [(0, 25), (6258, 6308), (12_541, 12_566)]
}

expect crossed(level, :line(spot(0, 5010), spot(9000, 5010))).is_empty()
expect crossed(circle(5000, 5000, 2000), circle(5000, 5000, 2010)).is_empty()
expect crossed(circle(4000, 5000, 2000), circle(6000, 5000, 2000)).size == 2

// Where a line of 150 mm is crossed by one of 10 mm, with no gap.
fn wide_crossed_by(thin: Shape) -> List<(Int, Int)> {
  (stroke, other) = (stroke_for(level), stroke_for(thin))
  crossed_spans(Stroke { ..stroke, width: mm(150) }, Stroke { ..other, width: mm(10) }, 0)
    .map(span => (in_mm(span.from), in_mm(span.to)))
}

test "a thin line at a slant breaks a wide one once, from edge to edge" {
  expect wide_crossed_by(:line(spot(0, 0), spot(9000, 9000))) == [(4918, 5082)]
}

test "a thin circle that dips into a wide line breaks it all the way along" {
  // Its outer edge has a radius of 1,005 mm, and its center is 925 mm from the wide line's edge.
  expect wide_crossed_by(circle(5000, 6000, 1000)) == [(4607, 5393)]
  expect wide_crossed_by(circle(5000, 6035, 1000)) == [(4703, 5297)]
}

test "a thin circle on a wide ring breaks it as far as the spokes that just touch that circle" {
  // Those are asin(105 / 200) to each side of the ring's leftmost point, which is at 628 mm.
  (ring, thin) = (stroke_for(circle(5000, 5000, 200)), stroke_for(circle(4800, 5000, 100)))
  spans = crossed_spans(Stroke { ..ring, width: mm(150) }, Stroke { ..thin, width: mm(10) }, 0)
  expect (in_mm(spans[0].from), in_mm(spans[spans.size - 1].to)) == (518, 739)
}

test "a mark that's all within a wide line breaks it" {
  expect wide_crossed_by(:line(spot(3000, 5020), spot(3000, 5050))) == [(2995, 3005)]
  expect wide_crossed_by(:line(spot(3000, 5020), spot(3030, 5050))) == [(2993, 3037)]
}

type Step = Int where 0 <= it <= 12
type Sketch = line(Step, Step, Step, Step) | ring(Step, Step, Step)

fn sketched(sketch: Sketch) -> Stroke {
  stroke_for(match sketch {
    :line(a, b, c, d) => :line(spot(a * 100, b * 100), spot(c * 100 + 50, d * 100))
    :ring(x, y, size) => circle(x * 100, y * 100, 200 + size * 30)
  })
}

test "crossings agree with measuring from point to point" (first: Sketch, second: Sketch) {
  (stroke, other) = (sketched(first), sketched(second))
  if are_parallel(stroke.track, other.track) { return }
  spans = crossed_spans(stroke, other, mm(20))
  points = List.filled_by(
    other.span.length() / mm(10) + 1,
    step => other.track.point_at(F64(other.span.from + step * mm(10))),
  )
  for along in stroke.span.from..stroke.span.to by mm(37) {
    here = stroke.track.point_at(F64(along))
    distance = points.map(point => point.minus(here).length()).min() else panic("no points")
    is_crossed = spans.any(span => span.has(along))

    // The other's paint and gap reach 45 mm from its center line. From their far corner, with this
    // line's own 25 mm, that's under 100.
    if distance < F64(mm(44)) { expect is_crossed }
    if distance > F64(mm(100)) { expect not is_crossed }
  }
}

type Place = Int where 0 <= it <= 400
type Degrees = Int where 1 <= it <= 360
type Width = Int where 10 <= it <= 150
type Gap = Int where 0 <= it <= 200

// Its figures are in millimeters, and small enough that any two drawings are likely to meet.
type Drawing =
  | across(x: Place, y: Place, length: Place)
  | down(x: Place, y: Place, length: Place)
  | slant(x: Place, y: Place, to_x: Place, to_y: Place)
  | arc(x: Place, y: Place, size: Place, facing: Degrees, sweep: Degrees)

fn shape_of(drawing: Drawing) -> Shape {
  match drawing {
    :across(x, y, length) => :line(spot(x, y), spot(x + length + 1, y))
    :down(x, y, length) => :line(spot(x, y), spot(x, y + length + 1))
    :slant(x, y, to_x, to_y) => :line(spot(x, y), spot(to_x, to_y))
    :arc(x, y, size, facing, sweep) => :arc(Arc {
      center: spot(x, y),
      radius: mm(100 + size / 2),
      facing: F64(facing),
      sweep: F64(sweep),
    })
  }
}

fn strokes_for(drawing: Drawing, width: Width) -> List<Stroke> {
  court = Court { ..box(0, 0, 10_000, 10_000, [shape_of(drawing)]), line_width: mm(width) }
  strokes_of([court])[4..].list()
}

fn place_of(spot: Spot) -> Vector {
  Vector { x: F64(spot.along.distance), y: F64(spot.across.distance) }
}

// How far a point is inside a shape's paint and gap, which is negative if it's outside. It works
// from the shape as it was entered, and uses no track.
fn depth_in(shape: Shape, width: F64, gap: F64, point: Vector) -> F64 {
  reach = width / 2.0 + gap
  match shape {
    :line(from, to) => {
      (line, spoke) = (place_of(to).minus(place_of(from)), point.minus(place_of(from)))
      past_end = (line.unit().dot(spoke) - line.length() / 2.0).abs() - line.length() / 2.0
      reach - max(past_end, line.unit().cross(spoke).abs())
    }
    :arc(arc) => {
      (radius, spoke) = (F64(arc.radius), point.minus(place_of(arc.center)))
      facing = Vector.toward(arc.facing.to_radians())
      turn = facing.cross(spoke).atan2(facing.dot(spoke)).abs()
      spare = (arc.sweep / 2.0).to_radians() + gap / radius - turn
      to_end = if arc.is_circle() { reach } else { spare.clamp(-1.0, 1.0).sin() * spoke.length() }
      min(to_end, reach - (spoke.length() - radius).abs())
    }
  }
}

fn expect_crossings_as_entered(lower: (Drawing, Width), higher: (Drawing, Width), gap: Gap) {
  (shape, others) = (shape_of(higher.0), strokes_for(higher.0, higher.1))
  for stroke in strokes_for(lower.0, lower.1) {
    if others.all(other => are_parallel(stroke.track, other.track)) { return }
    spans = others.flat_map(other => crossed_spans(stroke, other, mm(gap)))
    for along in stroke.span.from..stroke.span.to by mm(7) {
      // Each millimeter across the paint is tried, so the deepest point is at most half a one away.
      depth = List
          .filled_by(lower.1 + 1, step => {
            point = stroke.track.point_at(F64(along), F64(mm(step) - stroke.width / 2))
            depth_in(shape, F64(mm(higher.1)), F64(mm(gap)), point)
          })
          .max()
        else panic("no points")
      is_crossed = spans.any(span => span.has(along))
      if depth > F64(mm(1)) / 10.0 { expect is_crossed }
      if depth < -F64(mm(1)) { expect not is_crossed }
    }
  }
}

test "a line of any width breaks just where its paint would be within the gap of another's" (
  lower: (Drawing, Width),
  higher: (Drawing, Width),
  gap: Gap,
) {
  set_time_limit(120s)
  expect_crossings_as_entered(lower, higher, gap)
}
