// Typed lengths add up as they do on paper. Here the sums are done in whole millimeters or whole
// half inches, and the rules only get each figure as someone would type it.
import ./court { Court, Dimension }
import ./marking { Arc, Marking, Offset, Shape, Spot, crosswise, far, middle, near }
import ./painting { paint }
import ./placing { centered, slid }
import ./plan { Plan }
import ./samples { court_of }
import ./stroke { strokes_of }
import ./together { can_play_together }
import ./units { Units }
import ./warnings { warnings_about }

type Small = Int where 0 <= it <= 1000
type Large = Int where 1000 <= it <= 3000

fn typed(units: Units, count: Int) -> Int {
  half = if count % 2 == 1 { " 1/2" } else { "" }
  text = if units is :metric { "{count} mm" } else { "{count / 24}' {count % 24 / 2}{half}\"" }
  units.read(text) else panic("unreadable")
}

fn square(units: Units, corner: Int, side: Int, shapes: [Shape] = []) -> Court {
  Court {
    name: "Square",
    color: :black,
    length: Dimension.exactly(typed(units, side)),
    width: Dimension.exactly(typed(units, side)),
    markings: shapes.map(shape => Marking { name: "Mark", shape }),
    left: typed(units, corner),
    top: typed(units, corner),
  }
}

// A line across the court at this offset, a circle on it, and a diagonal to that circle's center.
fn markings_at(offset: Offset, radius: Int) -> List<Shape> {
  center = Spot { along: offset, across: offset }
  [
    crosswise(offset, near(), far()),
    :arc(Arc { center, radius }),
    :line(Spot { along: near(), across: near() }, center),
  ]
}

fn shares_its_markings(inner: Court, outer: Court) -> Bool {
  paint(strokes_of([outer, inner]), 0)
    .last_items(3)
    .all(line => line.painted.is_empty() and line.shared_length() == line.stroke.span.length())
}

test "courts with the same middle share what's drawn there" (
  corner: Small,
  inset: Small,
  side: Large,
) {
  for units in Units.all {
    shapes = markings_at(middle(), typed(units, 145))
    outer = square(units, corner, side + 2 * inset, shapes)
    expect shares_its_markings(square(units, corner + inset, side, shapes), outer)
  }
}

test "markings that are measured from opposite edges meet" (
  corner: Small,
  inset: Small,
  side: Large,
  at: Small,
) {
  for units in Units.all {
    radius = typed(units, 145)
    outer =
      square(units, corner, side + inset + 1, markings_at(far(typed(units, side - at)), radius))
    inner = square(units, corner + inset, side, markings_at(near(typed(units, at + 1)), radius))
    expect shares_its_markings(inner, outer)
  }
}

test "a clear space that just fits is clear, and one step less isn't" (clear: Small, side: Large) {
  for units in Units.all {
    court = Court { ..square(units, clear, side + 1), clear_at_ends: typed(units, clear) }
    for short in [0, 1] {
      edge = typed(units, clear + side + 1 + clear - short)
      expect can_play_together(court, Court { ..court, left: edge }) == (short == 0)
      plan = Plan { length: edge, width: typed(units, 5000), units, courts: [court] }
      expect warnings_about(plan, paint(strokes_of(plan.courts), 0), []).size == short
    }
  }
}

test "sliding by inches ends where typing the sum does" (start: Small, inches: Small) {
  plan = Plan { length: typed(:imperial, 9000), units: :imperial, courts: [] }
  court =
    court_of(slid(plan, :court(square(:imperial, 2 * start, 720)), plan.units.steps(inches), 0))
  expect court.left == typed(:imperial, 2 * start) + typed(:imperial, 2 * inches)
  expect court.left == typed(:imperial, 2 * (start + inches))
}

test "a court in half inches is centered and turned about its exact middle" (
  side: Large,
  extra: Small,
) {
  plan = Plan { length: typed(:imperial, 4000 + extra), units: :imperial, courts: [] }
  oblong = Court { ..square(:imperial, 0, 720), length: Dimension.exactly(typed(:imperial, side)) }
  in_middle = court_of(centered(plan, :court(oblong)))
  for court in [in_middle, in_middle.turned()] {
    expect court.left == plan.length - court.bounds().x.to
  }
}
