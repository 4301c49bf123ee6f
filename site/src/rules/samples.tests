// Courts for the tests of the rules. Their figures are in millimeters.
import ./court { Court, Dimension }
import ./fixture { Fixture }
import ./item { Item }
import ./marking { Arc, Marking, Shape, Spot, near }
import ./plan { Plan }
import ./ticks { millimeter, mm }

// A court of a fixed size, with these shapes for its markings.
pub fn box(left: Int, top: Int, length: Int, width: Int, shapes: [Shape] = []) -> Court {
  Court {
    name: "Box",
    color: :black,
    length: Dimension.exactly(mm(length)),
    width: Dimension.exactly(mm(width)),
    markings: shapes.map(shape => Marking { name: "Mark", shape }),
    left: mm(left),
    top: mm(top),
  }
}

// The millimeters in a length that has to be a whole number of them.
pub fn whole_mm(ticks: Int) -> Int {
  expect ticks % millimeter == 0
  ticks / millimeter
}

// A court's left, top, length and width.
pub fn place_and_size(court: Court) -> (Int, Int, Int, Int) {
  (
    whole_mm(court.left),
    whole_mm(court.top),
    whole_mm(court.length.size),
    whole_mm(court.width.size),
  )
}

pub fn court_of(item: Item) -> Court {
  :court(court) = item else panic("it's a fixture")
  court
}

pub fn placed(fixture: Fixture, left: Int, top: Int) -> Fixture {
  fixture.moved_to(mm(left), mm(top))
}

// It has a bare floor's settings, as a new plan on the page does.
pub fn plan_of(courts: [Court], fixtures: [Fixture] = []) -> Plan {
  var plan = Plan.bare()
  for court in courts { _ = plan.add(:court(court)) }
  for fixture in fixtures { _ = plan.add(:fixture(fixture)) }
  plan
}

pub fn spot(along: Int, across: Int) -> Spot {
  Spot { along: near(mm(along)), across: near(mm(across)) }
}

pub fn circle(along: Int, across: Int, radius: Int) -> Shape {
  :arc(Arc { center: spot(along, across), radius: mm(radius) })
}
