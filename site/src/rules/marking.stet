// A court's markings, as a rule book gives them. Each is measured from an edge or from the middle,
// so it keeps its proper distance when the court is stretched.
import ./geometry { Distance, length_limit }
import ./ticks { mm }

// This is more than half the widest line, so a circle always has a hole.
pub const smallest_radius = mm(100)

pub type Radius = Int where smallest_radius <= it <= length_limit
pub type Bearing = F64 where -360.0 <= it <= 360.0, "Enter an angle from -360 to 360."
pub type Sweep = F64 where 1.0 <= it <= 360.0, "Enter an angle from 1 to 360."

pub type Anchor = near | middle | far

// From an edge, the distance is measured inward. From the middle, it's toward the far edge.
pub data Offset { anchor: Anchor, distance: Distance = 0 }

// A place on a court, `along` its length and `across` its width.
pub data Spot { along: Offset, across: Offset }

// `facing` is the direction of the arc's middle, in degrees clockwise from the court's far end.
pub data Arc { center: Spot, radius: Radius, facing: Bearing = 0.0, sweep: Sweep = 360.0 }

pub fn Arc.is_circle(self) -> Bool { @sweep == 360.0 }

pub type Shape = line(from: Spot, to: Spot) | arc(Arc)

pub data Marking {
  name: Text,
  shape: Shape,
  at_both_ends: Bool = false,
  on_both_sides: Bool = false,
}

pub fn near(distance: Distance = 0) -> Offset { Offset { anchor: :near, distance } }

pub fn middle(distance: Distance = 0) -> Offset { Offset { anchor: :middle, distance } }

pub fn far(distance: Distance = 0) -> Offset { Offset { anchor: :far, distance } }

// A line that's parallel to the court's ends.
pub fn crosswise(along: Offset, from: Offset, to: Offset) -> Shape {
  :line(Spot { along, across: from }, Spot { along, across: to })
}

// A line that's parallel to the court's sides.
pub fn lengthwise(across: Offset, from: Offset, to: Offset) -> Shape {
  :line(Spot { along: from, across }, Spot { along: to, across })
}

// The marking and each of its mirror images. One that's its own image appears once.
pub fn Marking.shapes(self) -> List<Shape> {
  claim has_alike(result, @shape)
  claim if @on_both_sides { has_alike(result, @shape.on_other_side()) }
  claim if @at_both_ends { has_alike(result, @shape.at_other_end()) }
  claim if @on_both_sides and @at_both_ends {
    has_alike(result, @shape.on_other_side().at_other_end())
  }

  var images: List<Shape> = [@shape]
  if @on_both_sides { images += images.map(it => it.on_other_side()) }
  if @at_both_ends { images += images.map(it => it.at_other_end()) }

  var shapes = List<Shape>()
  for at, image in images {
    invariant every done in images[..at] { has_alike(shapes, done) }

    if not shapes.any(shape => look_alike(shape, image)) { shapes.push(image) }
  }

  shapes
}

// The same line, from either end, or the same arc. A whole circle may face any way.
spec fn is_alike(a: Shape, b: Shape) -> Bool {
  match (a, b) {
    (:line(from, to), :line(start, end)) =>
      (from == start and to == end) or (from == end and to == start)
    (:arc(arc), :arc(other)) => arc.center == other.center
      and arc.radius == other.radius
      and arc.sweep == other.sweep
      and (arc.facing == other.facing or arc.sweep == 360.0)
    else => false
  }
}

spec fn has_alike(shapes: [Shape], image: Shape) -> Bool {
  shapes.any(shape => is_alike(shape, image))
}

fn look_alike(a: Shape, b: Shape) -> Bool {
  claim result == is_alike(a, b)

  if a == b { return true }
  match (a, b) {
    (:line(from, to), _) => b == :line(to, from)
    (:arc(arc), :arc(other)) => arc.is_circle() and Arc { ..arc, facing: other.facing } == other
    else => false
  }
}

// A quarter turn clockwise.
pub fn Shape.turned(self) -> Shape {
  @changed(spot => Spot { along: spot.across.flipped(), across: spot.along }, angle => angle + 90.0)
}

fn Shape.at_other_end(self) -> Shape {
  @changed(spot => Spot { ..spot, along: spot.along.flipped() }, angle => 180.0 - angle)
}

fn Shape.on_other_side(self) -> Shape {
  @changed(spot => Spot { ..spot, across: spot.across.flipped() }, angle => 360.0 - angle)
}

fn Shape.changed(self, move: fn(Spot) -> Spot, aim: fn(F64) -> F64) -> Shape {
  match self {
    :line(from, to) => :line(move(from), move(to))
    :arc(arc) =>
      :arc(Arc { ..arc, center: move(arc.center), facing: aim(arc.facing).floor_mod(360.0) })
  }
}

fn Offset.flipped(self) -> Offset {
  match @anchor {
    :near => far(@distance)
    :middle => middle(-@distance)
    :far => near(@distance)
  }
}
