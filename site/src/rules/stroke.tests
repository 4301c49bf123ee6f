import ./samples { box, circle, spot }
import ./ticks { in_mm, mm }

// The strokes of one marking, on a court whose corner is at (1000, 2000).
fn strokes_for(shape: Shape) -> List<Stroke> {
  strokes_of([box(1000, 2000, 10_000, 10_000, [shape])])[4..].list()
}

fn ends_of(stroke: Stroke) -> (Int, Int, Int, Int) {
  (from, to) = (stroke.point_at(stroke.span.from), stroke.point_at(stroke.span.to))
  (in_mm(from.x), in_mm(from.y), in_mm(to.x), in_mm(to.y))
}

test "every court has a boundary" {
  expect strokes_of([box(1000, 2000, 6000, 3000)]).map(ends_of) == [
    (1000, 2000, 7000, 2000), (1000, 5000, 7000, 5000), (1000, 2000, 1000, 5000),
    (7000, 2000, 7000, 5000),
  ]
}

test "a slanted line has its true length, whichever way it was entered" {
  slant = strokes_for(:line(spot(3000, 0), spot(0, 4000)))
  expect slant.map(ends_of) == [(1000, 6000, 4000, 2000)]
  expect slant[0].span.length() == mm(5000)
  expect slant[0].track == strokes_for(:line(spot(300, 3600), spot(600, 3200)))[0].track
}

test "arcs are measured round their rings" {
  expect strokes_for(circle(5000, 5000, 1000)).map(it => (it.span.from, in_mm(it.span.to)))
    == [(0, 6283)]
  half = strokes_for(:arc(Arc { center: spot(5000, 5000), radius: mm(1000), sweep: 180.0 }))
  expect half.map(ends_of) == [(6000, 6000, 7000, 7000), (7000, 7000, 6000, 8000)]
}

expect strokes_for(:line(spot(500, 500), spot(500, 500))).is_empty()

expect strokes_for(circle(5000, 5000, 1000))[0].bounds
  == Rectangle.around(Point { x: mm(6000), y: mm(7000) }, mm(1000))
