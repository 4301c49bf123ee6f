// A track is the endless line or the whole circle that a marking lies on. Each has just one
// spelling, in whole numbers, so two strokes can share paint exactly when their tracks are equal.
import ./geometry { Axis, Point }
import ./ticks { is_negligible, millimeter }
import ./vector { Curve, Vector, full_turn, nearest }

part proofs/track

// A straight track has the points where `step.x * y - step.y * x == offset`. Its step is in lowest
// terms, and points right, or else straight down.
pub type Track = straight(step: Point, offset: Int) | ring(center: Point, radius: Int)

spec fn is_in_lowest_terms(a: Int, b: Int) -> Bool {
  every factor: Int {
    if factor > 1 { a % factor != 0 or b % factor != 0 }
  }
}

// The track is straight, is spelled as it should be, and has both points on it.
pub spec fn Track.joins(self, a: Point, b: Point) -> Bool {
  :straight(step, offset) = self else return false
  step.x * a.y - step.y * a.x == offset
    and step.x * b.y - step.y * b.x == offset
    and (step.x > 0 or (step.x == 0 and step.y > 0))
    and is_in_lowest_terms(step.x, step.y)
}

// It's none if the two points are the same.
pub fn Track.through(a: Point, b: Point) -> Track? {
  claim (result is none) == (a == b)
  claim if result is some(track) { track.joins(a, b) }
  claim if result is some(track) {
    (track.axis() == :x) == (a.y == b.y) and (track.axis() == :y) == (a.x == b.x)
  }

  if a == b { return none }
  (run, rise) = (b.x - a.x, b.y - a.y)
  divisor = run.gcd(rise) * if run == 0 { rise.sign() } else { run.sign() }
  step = Point { x: run / divisor, y: rise / divisor }
  proof dividing_leaves_lowest_terms(run, rise, run.gcd(rise), step.x, step.y)
  prove if rise == 0 { step.y == 0 and step.x == 1 } by { prove step.x % step.x == 0 }
  prove if run == 0 { step.x == 0 and step.y == 1 } by { prove step.y % step.y == 0 }
  Track.straight(step, step.x * a.y - step.y * a.x)
}

// A line gets the same track from any two of its points, in either order.
pub proof fn one_line_has_one_track(first: Track, second: Track, a: Point, b: Point) {
  require a != b and first.joins(a, b) and second.joins(a, b)
  claim first == second

  if first is :straight(step, _) and second is :straight(other, _) {
    (run, rise) = (b.x - a.x, b.y - a.y)
    prove step.x * rise == step.y * run and other.x * rise == other.y * run

    // So the two steps are the same fraction, and both are in lowest terms.
    prove step.x * other.y == step.y * other.x
    if step.y < 0 {
      lowest_terms_are_unique(step.x, -step.y, other.x, -other.y)
    } else {
      lowest_terms_are_unique(step.x, step.y, other.x, other.y)
    }
  }
}

spec fn is_under(difference: Int, limit: Int) -> Bool { -limit < difference < limit }

// Two straight tracks are parallel, and a slide of under a millimeter, across the floor or down it,
// would put one on the other. Two rings differ by under a millimeter in each of their figures.
pub spec fn are_one_line(a: Track, b: Track) -> Bool {
  match (a, b) {
    (:straight(step, offset), :straight(other_step, other_offset)) =>
      step == other_step and is_under(offset - other_offset, millimeter * max(step.x, step.y.abs()))
    (:ring(center, radius), :ring(other_center, other_radius)) => is_under(
      radius - other_radius,
      millimeter,
    )
      and is_under(center.x - other_center.x, millimeter)
      and is_under(center.y - other_center.y, millimeter)
    else => false
  }
}

// Whether the two are too near each other to be separate lines.
pub fn Track.coincides_with(self, other: Track) -> Bool {
  claim result == are_one_line(self, other)

  match (self, other) {
    (:straight(step, offset), :straight(other_step, other_offset)) =>
      step == other_step and is_negligible((offset - other_offset) / max(step.x, step.y.abs()))
    (:ring(center, radius), :ring(other_center, other_radius)) => is_negligible(
      radius - other_radius
    )
      and is_negligible(center.x - other_center.x)
      and is_negligible(center.y - other_center.y)
    else => false
  }
}

pub fn Track.is_ring(self) -> Bool { self is :ring(_, _) }

// The axis that the track runs along, if it's square to the walls.
pub fn Track.axis(self) -> Axis? {
  :straight(step, _) = self else return none
  if step.x == 1 and step.y == 0 { :x } else if step.x == 0 and step.y == 1 { :y } else { none }
}

// The distance of a track that's square to the walls from the one that it runs beside.
pub fn Track.distance_from_wall(self) -> Int {
  :straight(step, offset) = self else panic("a ring is beside no wall")
  if step.y == 0 { offset } else { -offset }
}

// How far along the track a point is, to the nearest tick.
pub fn Track.distance_to(self, point: Point) -> Int {
  if @axis() is some(axis) { point.on(axis) } else { nearest(@locate(Vector.to(point)).0) }
}

// The point that's `along` the track and `aside` from it. A ring is measured clockwise from its
// rightmost point.
pub fn Track.point_at(self, along: F64, aside: F64 = 0.0) -> Vector {
  match self {
    :straight(step, offset) => {
      direction = Vector.to(step).unit()
      Vector { x: direction.x * along, y: direction.y * along }.moved(
        direction.perpendicular(),
        F64(offset) / Vector.to(step).length() + aside,
      )
    }
    :ring(center, radius) =>
      Vector.to(center).moved(Vector.toward(along / F64(radius)), F64(radius) + aside)
  }
}

// How far along the track a point is, and how far aside. It's the reverse of `point_at`.
pub fn Track.locate(self, point: Vector) -> (F64, F64) {
  match self {
    :straight(step, offset) => {
      direction = Vector.to(step).unit()
      (direction.dot(point), direction.cross(point) - F64(offset) / Vector.to(step).length())
    }
    :ring(center, radius) => {
      spoke = point.minus(Vector.to(center))
      (spoke.angle() * F64(radius), spoke.length() - F64(radius))
    }
  }
}

pub fn Track.direction_at(self, along: F64) -> Vector {
  match self {
    :straight(step, _) => Vector.to(step).unit()
    :ring(_, radius) => Vector.toward(along / F64(radius)).perpendicular()
  }
}

// The curve that runs beside the track at this distance.
pub fn Track.rail(self, aside: F64) -> Curve {
  match self {
    :straight(_, _) => :line(@point_at(0.0, aside), @direction_at(0.0))
    :ring(center, radius) => :circle(Vector.to(center), F64(radius) + aside)
  }
}

// The line that's square to the track at this place.
pub fn Track.rung(self, along: F64) -> Curve {
  :line(@point_at(along), @direction_at(along).perpendicular())
}

// The curve through each point where one of the track's rungs just touches a circle that has this
// center. For a ring, by Thales's theorem, it's the circle that has the two centers for a diameter.
pub fn Track.through_bulges(self, center: Vector) -> Curve {
  match self {
    :straight(_, _) => :line(center, @direction_at(0.0))
    :ring(own_center, _) => {
      between = Vector.to(own_center).minus(center)
      :circle(center.moved(between, 0.5), between.length() / 2.0)
    }
  }
}

// Parallel tracks stay the same distance apart, so they never cross.
pub table are_parallel(a: Track, b: Track) -> Bool {
  :straight(step, _) | :straight(other, _) => step == other
  :ring(center, _)   | :ring(other, _)     => center == other
  _                  | _                   => false
}

pub fn arc_length(radius: Int, degrees: F64) -> Int {
  nearest(F64(radius) * full_turn * (degrees / 360.0))
}
