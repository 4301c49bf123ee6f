// Courts for the tests of the rules.
import ./court { Court, Dimension }
import ./marking { Arc, Marking, Shape, Spot, near }
import ./plan { Plan }

// A court of a fixed size, with these shapes for its markings.
pub fn box(left: Int, top: Int, length: Int, width: Int, shapes: [Shape] = []) -> Court {
  Court {
    name: "Box",
    color: :black,
    length: Dimension.exactly(length),
    width: Dimension.exactly(width),
    markings: shapes.map(shape => Marking { name: "Mark", shape }),
    left,
    top,
  }
}

pub fn plan_of(courts: [Court]) -> Plan {
  var plan = Plan { courts: [] }
  for court in courts { _ = plan.add(court) }
  plan
}

pub fn spot(along: Int, across: Int) -> Spot { Spot { along: near(along), across: near(across) } }

pub fn circle(along: Int, across: Int, radius: Int) -> Shape {
  :arc(Arc { center: spot(along, across), radius })
}
