import ./marking { Shape }
import ./painting { paint }
import ./samples { box, circle, spot }
import ./stroke { strokes_of }
import ./ticks { in_mm }

test "a line through a circle breaks it twice, though one break is where the ring starts" {
  halved = box(0, 0, 10_000, 10_000, [:line(spot(0, 5000), spot(10_000, 5000))])
  ringed = box(0, 0, 10_000, 10_000, [circle(5000, 5000, 2000)])
  breaks = breaks_in(paint(strokes_of([halved, halved, ringed]), mm(25)))
  expect breaks.map(it => (it.rank, it.figure, it.over, it.place)) == [
    (2, 4, 0, Point { x: mm(7000), y: mm(5000) }),
    (2, 4, 0, Point { x: mm(3000), y: mm(5000) }),
  ]
}

test "a circle that has no paint left is one break" {
  crossing = box(0, 0, 10_000, 10_000, [:line(spot(0, 5000), spot(10_000, 5000))])
  ringed = box(0, 0, 10_000, 10_000, [circle(5000, 5000, 100)])
  breaks = breaks_in(paint(strokes_of([crossing, ringed]), mm(200)))

  // Its middle is half a lap from the ring's start, rounded down to a tick.
  expect breaks.map(it => (it.over, it.place)) == [(0, Point { x: mm(4900), y: mm(5000) + 1 })]
}

// The millimeters in each long break, where two lines of 50 mm meet with this gap in ticks.
fn lost(lower: Shape, higher: Shape, gap: Int) -> List<Int> {
  courts = [higher, lower].map(shape => box(0, 0, 10_000, 10_000, [shape]))
  long_breaks(paint(strokes_of(courts), gap)).map(found => in_mm(found.span.length()))
}

test "a break of just half a meter isn't long, and one that's a hair more is" {
  (level, post) =
    (Shape.line(spot(1000, 5000), spot(9000, 5000)), Shape.line(spot(5000, 1000), spot(5000, 9000)))
  expect lost(level, post, mm(225)).is_empty()
  expect lost(level, post, mm(225) + 1) == [500]
}

test "a slant that grazes a circle has a long break, but a circle that grazes a slant doesn't" {
  // The slant is a tangent, so its near edge is in the gap for sqrt(2050² - 1975²) mm each way.
  (slant, ring) = (Shape.line(spot(3800, 8400), spot(8600, 4800)), circle(5000, 5000, 2000))
  expect lost(slant, ring, mm(25)) == [1099]
  expect lost(ring, slant, mm(25)).is_empty()
}
