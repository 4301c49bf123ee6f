import ./samples { box, circle, spot }
import ./ticks { in_mm, mm }
import ./vector { Vector }

// The strokes of one marking, on a court whose corner is at (1000, 2000).
fn strokes_for(shape: Shape) -> List<Stroke> {
  strokes_of([box(1000, 2000, 10_000, 10_000, [shape])])[4..].list()
}

fn ends_of(stroke: Stroke) -> (Int, Int, Int, Int) {
  (from, to) = (stroke.point_at(stroke.span.from), stroke.point_at(stroke.span.to))
  (in_mm(from.x), in_mm(from.y), in_mm(to.x), in_mm(to.y))
}

test "every court has a boundary" {
  expect strokes_of([box(1000, 2000, 6000, 3000)]).map(ends_of) == [
    (1000, 2000, 7000, 2000), (1000, 5000, 7000, 5000), (1000, 2000, 1000, 5000),
    (7000, 2000, 7000, 5000),
  ]
}

test "a slanted line has its true length, whichever way it was entered" {
  slant = strokes_for(:line(spot(3000, 0), spot(0, 4000)))
  expect slant.map(ends_of) == [(1000, 6000, 4000, 2000)]
  expect slant[0].span.length() == mm(5000)
  expect slant[0].track == strokes_for(:line(spot(300, 3600), spot(600, 3200)))[0].track
}

test "arcs are measured round their rings" {
  expect strokes_for(circle(5000, 5000, 1000)).map(it => (it.span.from, in_mm(it.span.to)))
    == [(0, 6283)]
  half = strokes_for(:arc(Arc { center: spot(5000, 5000), radius: mm(1000), sweep: 180.0 }))
  expect half.map(ends_of) == [(6000, 6000, 7000, 7000), (7000, 7000, 6000, 8000)]
}

expect strokes_for(:line(spot(500, 500), spot(500, 500))).is_empty()

expect strokes_for(circle(5000, 5000, 1000))[0].bounds
  == Rectangle.around(Point { x: mm(6000), y: mm(7000) }, mm(1000))

// What follows is worked out in floating point, where the claims stop.

type Place = Int where 1 <= it <= 9999
type Degrees = Int where 1 <= it <= 360

fn is_at(stroke: Stroke, along: Int, place: Vector) -> Bool {
  stroke.track.point_at(F64(along)).minus(place).length() <= 1.0
}

test "a line at any angle ends where it was entered" (a: (Place, Place), b: (Place, Place)) {
  if a == b { return }
  [stroke] = strokes_for(:line(spot(a.0, a.1), spot(b.0, b.1))) else panic("not one stroke")
  ends = [a, b].sorted().map(((x, y)) => Vector.to(Point { x: mm(1000 + x), y: mm(2000 + y) }))
  expect is_at(stroke, stroke.span.from, ends[0]) and is_at(stroke, stroke.span.to, ends[1])
  expect_within_bounds(stroke)
}

test "an arc has its true ends and length" (size: Place, facing: Degrees, sweep: Degrees) {
  arc = Arc { center: spot(0, 0), radius: mm(100 + size), facing: F64(facing), sweep: F64(sweep) }
  parts = strokes_for(:arc(arc))
  expect F64(parts.sum(it => it.span.length()))
    .is_near(F64(arc.radius) * arc.sweep.to_radians(), 2.0)
  for part in parts { expect_within_bounds(part) }
  if arc.is_circle() { return }

  center = Vector.to(Point { x: mm(1000), y: mm(2000) })
  ends = [-0.5, 0.5].map(
    side => center.moved(
      Vector.toward((arc.facing + side * arc.sweep).to_radians()),
      F64(arc.radius),
    )
  )
  last = parts[parts.size - 1]
  expect is_at(parts[0], parts[0].span.from, ends[0]) and is_at(last, last.span.to, ends[1])
}

// A crossing would be missed if a stroke left its box.
fn expect_within_bounds(stroke: Stroke) {
  for step in 0..=40 {
    expect stroke.bounds.widened(2)
      .has(stroke.point_at(stroke.span.from + stroke.span.length() * step / 40))
  }
}
