import ./marking { Arc, middle }
import ./samples { box, spot }

fn arcs_of(court: Court) -> List<(Int, Int, F64)> {
  court.figures().filter_map(figure => {
    :arc(arc) = figure.shape else return none
    center = court.place(arc.center)
    some((center.x, center.y, F64(arc.facing)))
  })
}

const hook = Shape.arc(Arc { center: spot(1000, 500), radius: 300, facing: 30.0, sweep: 90.0 })

test "a marking is mirrored to both sides and both ends" {
  var court = box(0, 0, 10_000, 4000)
  court.markings = [Marking { name: "Hook", shape: hook, at_both_ends: true, on_both_sides: true }]
  expect arcs_of(court)
    == [(1000, 500, 30.0), (1000, 3500, 330.0), (9000, 500, 150.0), (9000, 3500, 210.0)]
}

test "a marking that's its own mirror image appears once" {
  center_circle = Shape.arc(Arc { center: Spot { along: middle(), across: middle() }, radius: 900 })
  for shape in [crosswise(middle(), near(), far()), center_circle] {
    expect Marking { name: "Center", shape, at_both_ends: true, on_both_sides: true }.shapes().size
      == 1
  }
}

test "a court turns about its middle, with its markings and its clear space" {
  var court = Court {
    ..box(5000, 8000, 10_000, 4000, [hook]),
    clear_at_ends: 2000,
    clear_at_sides: 500,
  }

  court = court.turned()
  expect (court.left, court.top) == (8000, 5000)
  expect arcs_of(court) == [(11_500, 6000, 120.0)]
  expect court.clear_space().x == Span { from: 7500, to: 12_500 }
  expect court.clear_space().y == Span { from: 3000, to: 17_000 }
}

test "four turns bring a court back" (length: Side, width: Side) {
  var court = box(0, 0, length, width)
  for _ in 0..4 { court = court.turned() }
  expect court == box(0, 0, length, width)
}

test "a new limit carries the size along only if it has to" {
  range = Dimension { least: 5000, size: 6000, most: 7000 }
  expect range.with_least(4000) == Dimension { ..range, least: 4000 }
  expect range.with_least(8000) == Dimension.exactly(8000)
  expect range.with_most(5500) == Dimension { least: 5000, size: 5500, most: 5500 }
}
