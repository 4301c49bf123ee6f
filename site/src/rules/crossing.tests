import ./marking { Arc, Shape }
import ./samples { box, circle, spot }
import ./stroke { strokes_of }
import ./ticks { in_mm, mm }

fn stroke_for(shape: Shape) -> Stroke { strokes_of([box(0, 0, 10_000, 10_000, [shape])])[4] }

fn crossed(shape: Shape, other: Shape, gap: Int = 0) -> List<(Int, Int)> {
  crossed_spans(stroke_for(shape), stroke_for(other), mm(gap))
    .map(span => (in_mm(span.from), in_mm(span.to)))
}

const level = Shape.line(spot(0, 5000), spot(10_000, 5000))

test "a square crossing is as long as the other line is wide, with the gap on each side" {
  upright = Shape.line(spot(3000, 0), spot(3000, 9000))
  expect crossed(level, upright) == [(2975, 3025)]
  expect crossed(level, upright, gap: 20) == [(2955, 3045)]
}

test "a slanted crossing is longer, so that both edges of the paint are clear" {
  // Each way it's 25 * sqrt(2) for the other's paint, and 25 more for this line's own edge.
  expect crossed(level, :line(spot(0, 0), spot(9000, 9000))) == [(4940, 5060)]
}

test "a line that stops short doesn't cross, unless it ends within the gap" {
  stub = Shape.line(spot(3000, 0), spot(3000, 4940))
  expect crossed(level, stub).is_empty()
  expect crossed(level, stub, gap: 20) == [(2955, 3045)]
}

test "a circle crosses a line twice, and its left half only once" {
  expect crossed(level, circle(5000, 5000, 2000), gap: 5) == [(2970, 3030), (6970, 7030)]
  half = Arc { center: spot(5000, 5000), radius: mm(2000), facing: 180.0, sweep: 180.0 }
  expect crossed(level, :arc(half)) == [(2975, 3025)]
  expect crossed(circle(5000, 5000, 2000), level) == [(0, 25), (6258, 6308), (12_541, 12_566)]
}

expect crossed(level, :line(spot(0, 5010), spot(9000, 5010))).is_empty()
expect crossed(circle(5000, 5000, 2000), circle(5000, 5000, 2010)).is_empty()
expect crossed(circle(4000, 5000, 2000), circle(6000, 5000, 2000)).size == 2

type Step = Int where 0 <= it <= 12
type Sketch = line(Step, Step, Step, Step) | ring(Step, Step, Step)

fn sketched(sketch: Sketch) -> Stroke {
  stroke_for(match sketch {
    :line(a, b, c, d) => :line(spot(a * 100, b * 100), spot(c * 100 + 50, d * 100))
    :ring(x, y, size) => circle(x * 100, y * 100, 200 + size * 30)
  })
}

test "crossings agree with measuring from point to point" (first: Sketch, second: Sketch) {
  (stroke, other) = (sketched(first), sketched(second))
  if are_parallel(stroke.track, other.track) { return }
  spans = crossed_spans(stroke, other, mm(20))
  points = List.filled_by(
    other.span.length() / mm(10) + 1,
    step => other.track.point_at(F64(other.span.from + step * mm(10))),
  )
  for along in stroke.span.from..stroke.span.to by mm(37) {
    here = stroke.track.point_at(F64(along))
    distance = points.map(point => point.minus(here).length()).min() else panic("no points")
    is_crossed = spans.any(span => span.has(along))

    // The other's paint and gap reach 45 mm from its center line. From their far corner, with this
    // line's own 25 mm, that's under 100.
    if distance < F64(mm(44)) { expect is_crossed }
    if distance > F64(mm(100)) { expect not is_crossed }
  }
}
