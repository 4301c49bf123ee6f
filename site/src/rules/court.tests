import ./marking { Anchor, Arc, middle }
import ./samples { box, spot, whole_mm }
import ./ticks { mm }
import ./vector { Vector }

fn arcs_of(court: Court) -> List<(Int, Int, F64)> {
  court.figures().filter_map(figure => {
    :arc(arc) = figure.shape else return none
    center = court.place(arc.center)
    some((whole_mm(center.x), whole_mm(center.y), F64(arc.facing)))
  })
}

const hook = Shape.arc(Arc { center: spot(1000, 500), radius: mm(300), facing: 30.0, sweep: 90.0 })

test "a marking is mirrored to both sides and both ends" {
  var court = box(0, 0, 10_000, 4000)
  court.markings = [Marking { name: "Hook", shape: hook, at_both_ends: true, on_both_sides: true }]
  expect arcs_of(court)
    == [(1000, 500, 30.0), (1000, 3500, 330.0), (9000, 500, 150.0), (9000, 3500, 210.0)]
}

type Small = Int where -1000 <= it <= 1000
type Degrees = Int where -360 <= it <= 360

test "mirror images and turns move the middle of an arc as they'd move a point" (
  anchors: (Anchor, Anchor),
  along: Small,
  across: Small,
  facing: Degrees,
  turns: QuarterTurns,
) {
  center = Spot {
    along: Offset { anchor: anchors.0, distance: mm(along) },
    across: Offset { anchor: anchors.1, distance: mm(across) },
  }

  shape = Shape.arc(Arc { center, radius: mm(300), facing: F64(facing), sweep: 90.0 })
  plain = box(0, 0, 10_000, 4000, [shape])
  Point { x, y } = middles_of_arcs(plain)[0]
  (length, width) = (mm(10_000), mm(4000))
  expected = [(x, y), (x, width - y), (length - x, y), (length - x, width - y)].map(
    ((u, v)) => [(u, v), (width - v, u), (length - u, width - v), (v, length - u)][turns]
  )

  mirrored = Marking { name: "Hook", shape, at_both_ends: true, on_both_sides: true }
  found = middles_of_arcs(Court { ..plain, markings: [mirrored], turns })
  expect expected.all(place => found.any(point => is_at(point, place)))
  expect found.all(point => expected.any(place => is_at(point, place)))
}

fn middles_of_arcs(court: Court) -> List<Point> {
  court.figures().filter_map(figure => {
    :arc(arc) = figure.shape else return none
    spoke = Vector.toward(arc.facing.to_radians())
    some(Vector.to(court.place(arc.center)).moved(spoke, F64(arc.radius)).rounded())
  })
}

// A sine may be rounded the other way in a mirror image.
fn is_at(point: Point, place: (Int, Int)) -> Bool {
  (point.x - place.0).abs() <= 1 and (point.y - place.1).abs() <= 1
}

test "a marking that's its own mirror image appears once" {
  center_circle =
    Shape.arc(Arc { center: Spot { along: middle(), across: middle() }, radius: mm(900) })
  for shape in [crosswise(middle(), near(), far()), center_circle] {
    expect Marking { name: "Center", shape, at_both_ends: true, on_both_sides: true }.shapes().size
      == 1
  }
}

test "a court turns about its middle, with its markings and its clear space" {
  var court = Court {
    ..box(5000, 8000, 10_000, 4000, [hook]),
    clear_at_ends: mm(2000),
    clear_at_sides: mm(500),
  }

  court = court.turned()
  expect (court.left, court.top) == (mm(8000), mm(5000))
  expect arcs_of(court) == [(11_500, 6000, 120.0)]
  expect court.clear_space().x == Span { from: mm(7500), to: mm(12_500) }
  expect court.clear_space().y == Span { from: mm(3000), to: mm(17_000) }
}

test "the clear space at the ends is beyond the end lines, whichever way they face" {
  court = Court {
    ..box(5000, 8000, 10_000, 4000),
    clear_at_ends: mm(2000),
    clear_at_sides: mm(500),
    turns: each(0, 1, 2, 3),
  }

  for figure in court.figures() {
    :line(from, to) = figure.shape else panic("a boundary is straight")
    axis = if court.place(from).x == court.place(to).x { Axis.x } else { :y }
    space = if axis is :x { court.clear_space().x } else { court.clear_space().y }
    at = court.place(from).on(axis)
    expect whole_mm(min(at - space.from, space.to - at))
      == if figure.name == "End line" { 2000 } else { 500 }
  }
}

test "four turns bring a court back" (length: Side, width: Side) {
  unturned = Court {
    ..box(0, 0, 1000, 1000),
    length: Dimension.exactly(length),
    width: Dimension.exactly(width),
  }

  var court = copy unturned
  for _ in 0..4 { court = court.turned() }
  expect court == unturned
}

test "a new limit carries the size along only if it has to" {
  range = Dimension { least: mm(5000), size: mm(6000), most: mm(7000) }
  expect range.with_least(mm(4000)) == Dimension { ..range, least: mm(4000) }
  expect range.with_least(mm(8000)) == Dimension.exactly(mm(8000))
  expect range.with_most(mm(5500)) == Dimension { least: mm(5000), size: mm(5500), most: mm(5500) }
}
