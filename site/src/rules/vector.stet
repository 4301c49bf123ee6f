// Plane geometry in floating point, for what whole ticks can't say: slants and curves.
import ./geometry { Point }

pub const full_turn = 6.283185307179586

pub data Vector { x: F64, y: F64 }

pub fn Vector.to(point: Point) -> Vector { Vector { x: F64(point.x), y: F64(point.y) } }

// The unit vector at this angle, which is in radians clockwise from the x axis.
pub fn Vector.toward(angle: F64) -> Vector { Vector { x: angle.cos(), y: angle.sin() } }

pub fn Vector.minus(self, other: Vector) -> Vector { Vector { x: @x - other.x, y: @y - other.y } }

pub fn Vector.moved(self, direction: Vector, distance: F64) -> Vector {
  Vector { x: @x + direction.x * distance, y: @y + direction.y * distance }
}

pub fn Vector.dot(self, other: Vector) -> F64 { @x * other.x + @y * other.y }

pub fn Vector.cross(self, other: Vector) -> F64 { @x * other.y - @y * other.x }

pub fn Vector.length(self) -> F64 { @dot(self).sqrt() }

pub fn Vector.unit(self) -> Vector { Vector { x: @x / @length(), y: @y / @length() } }

pub fn Vector.perpendicular(self) -> Vector { Vector { x: -@y, y: @x } }

pub fn Vector.angle(self) -> F64 { @y.atan2(@x).floor_mod(full_turn) }

pub fn Vector.rounded(self) -> Point { Point { x: nearest(@x), y: nearest(@y) } }

pub fn nearest(number: F64) -> Int {
  number.round().to_int() else panic("not a place on the floor")
}

// An endless line, whose direction is a unit vector, or a whole circle.
pub type Curve = line(through: Vector, direction: Vector) | circle(center: Vector, radius: F64)

// Curves that are parallel or concentric have none, even if they're the same curve.
pub table intersections(a: Curve, b: Curve) -> List<Vector> {
  :line(p, d)   | :line(q, e)   => where_lines_meet(p, d, q, e)
  :line(p, d)   | :circle(c, r) => where_line_meets_circle(p, d, c, r)
  :circle(c, r) | :line(p, d)   => where_line_meets_circle(p, d, c, r)
  :circle(c, r) | :circle(k, s) => where_circles_meet(c, r, k, s)
}

fn where_lines_meet(
  start: Vector,
  direction: Vector,
  other: Vector,
  other_direction: Vector,
) -> List<Vector> {
  slant = direction.cross(other_direction)
  if slant == 0.0 { return [] }
  [start.moved(direction, other.minus(start).cross(other_direction) / slant)]
}

fn where_line_meets_circle(
  start: Vector,
  direction: Vector,
  center: Vector,
  radius: F64,
) -> List<Vector> {
  closest = start.moved(direction, center.minus(start).dot(direction))
  miss = closest.minus(center).length()
  if miss > radius { return [] }
  half_chord = (radius * radius - miss * miss).sqrt()
  [closest.moved(direction, -half_chord), closest.moved(direction, half_chord)]
}

// Two circles meet on a chord that's square to the line between their centers.
fn where_circles_meet(
  center: Vector,
  radius: F64,
  other: Vector,
  other_radius: F64,
) -> List<Vector> {
  apart = other.minus(center).length()
  if apart == 0.0 { return [] }
  direction = other.minus(center).unit()
  to_chord = (apart * apart + radius * radius - other_radius * other_radius) / (2.0 * apart)
  where_line_meets_circle(
    center.moved(direction, to_chord),
    direction.perpendicular(),
    center,
    radius,
  )
}
