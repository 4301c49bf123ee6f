// Places on the floor, in ticks from its top left corner.
import ./span { Span }
import ./ticks { mm }

// No gym is 200 m long, so nothing on its floor is. The limit keeps a slip of the keyboard out of
// the arithmetic.
pub const length_limit = mm(200_000)

pub type Distance = Int where -length_limit <= it <= length_limit

pub type Axis = x | y

pub fn Axis.other(self) -> Axis {
  if self is :x { :y } else { :x }
}

pub data Point { x: Int, y: Int }

pub fn Point.on(self, axis: Axis) -> Int {
  if axis is :x { @x } else { @y }
}

pub data Rectangle { x: Span, y: Span }

pub fn Rectangle.between(a: Point, b: Point) -> Rectangle {
  Rectangle { x: Span.between(a.x, b.x), y: Span.between(a.y, b.y) }
}

pub fn Rectangle.around(center: Point, reach: Int) -> Rectangle {
  Rectangle.between(center, center).widened(reach)
}

// The claims about clear space are worded with `has` and `contains`, so these two are pinned down.
pub fn Rectangle.has(self, point: Point) -> Bool {
  claim result == (@x.from <= point.x < @x.to and @y.from <= point.y < @y.to)

  @x.has(point.x) and @y.has(point.y)
}

pub fn Rectangle.area(self) -> Int { @x.length() * @y.length() }

pub fn Rectangle.meets(self, other: Rectangle) -> Bool { @x.meets(other.x) and @y.meets(other.y) }

pub fn Rectangle.contains(self, other: Rectangle) -> Bool {
  spec fits_across = @x.from <= other.x.from and other.x.to <= @x.to
  spec fits_down = @y.from <= other.y.from and other.y.to <= @y.to
  claim result == (fits_across and fits_down)

  @x.contains(other.x) and @y.contains(other.y)
}

// The farthest that `other` sticks out past one of the edges, or 0 if it's inside.
pub fn Rectangle.overrun_by(self, other: Rectangle) -> Int {
  across = max(@x.from - other.x.from, other.x.to - @x.to)
  down = max(@y.from - other.y.from, other.y.to - @y.to)
  max(0, max(across, down))
}

// The rectangle, grown just enough to get to the point.
pub fn Rectangle.reaching(self, point: Point) -> Rectangle {
  Rectangle { x: @x.reaching(point.x), y: @y.reaching(point.y) }
}

pub fn Rectangle.widened(self, margin: Int) -> Rectangle {
  Rectangle { x: @x.widened(margin), y: @y.widened(margin) }
}
