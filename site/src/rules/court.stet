// A court: what its sport requires, and where it lies on the floor.
import ./color { Color }
import ./geometry { Axis, Distance, Point, Rectangle, length_limit }
import ./marking { Marking, Offset, Shape, Spot, crosswise, far, lengthwise, near }
import ./span { Span }
import ./ticks { half, mm }

pub const shortest_side = mm(1000)
pub const thinnest_line = mm(10)
pub const widest_line = mm(150)

pub type Side = Int where shortest_side <= it <= length_limit
pub type Margin = Int where 0 <= it <= length_limit
pub type LineWidth = Int where thinnest_line <= it <= widest_line
pub type QuarterTurns = Int where 0 <= it <= 3

// A court's length or width, and the range that its sport allows.
pub data Dimension { least: Side, size: Side, most: Side } where least <= size <= most

pub fn Dimension.exactly(size: Side) -> Dimension { Dimension { least: size, size, most: size } }

// A new limit carries the size and the other limit along with it, if they're in its way.
pub fn Dimension.with_least(self, least: Side) -> Dimension {
  Dimension { least, size: max(@size, least), most: max(@most, least) }
}

pub fn Dimension.with_most(self, most: Side) -> Dimension {
  Dimension { least: min(@least, most), size: min(@size, most), most }
}

pub data Court {
  key id: Int = 0,
  name: Text,
  color: Color,
  line_width: LineWidth = mm(50),
  length: Dimension,
  width: Dimension,
  clear_at_ends: Margin = 0,
  clear_at_sides: Margin = 0,
  // These are in addition to the boundary, which every court has.
  markings: List<Marking> = [],
  left: Distance = 0,
  top: Distance = 0,
  // With no turns, the court's near end is on the left and its near side is at the top.
  turns: QuarterTurns = 0,
  is_locked: Bool = false,
}

// Where a court starts along one of the floor's axes, and how far it goes.
pub data Extent { start: Int, size: Int }

pub fn Extent.end(self) -> Int { @start + @size }

pub fn Extent.span(self) -> Span { Span { from: @start, to: @end() } }

pub fn Extent.place(self, offset: Offset) -> Int {
  match offset.anchor {
    :near => @start + offset.distance
    :middle => @start + @size / 2 + offset.distance
    :far => @end() - offset.distance
  }
}

pub fn Court.lies_along(self, axis: Axis) -> Bool { (@turns % 2 == 0) == (axis is :x) }

pub fn Court.dimension(self, axis: Axis) -> Dimension {
  if @lies_along(axis) { @length } else { @width }
}

pub fn Court.extent(self, axis: Axis) -> Extent {
  Extent { start: if axis is :x { @left } else { @top }, size: @dimension(axis).size }
}

pub fn Court.with_extent(self, axis: Axis, extent: Extent) -> Court {
  var court = self
  if axis is :x { court.left = extent.start } else { court.top = extent.start }
  if court.lies_along(axis) {
    court.length.size = extent.size
  } else {
    court.width.size = extent.size
  }

  court
}

// After one quarter turn or three, a court's ends face the top and bottom walls.
spec fn Court.is_upright(self) -> Bool { @turns == 1 or @turns == 3 }

pub fn Court.bounds(self) -> Rectangle {
  spec across = if @is_upright() { @width.size } else { @length.size }
  spec down = if @is_upright() { @length.size } else { @width.size }
  claim result.x.from == @left and result.x.to == @left + across
  claim result.y.from == @top and result.y.to == @top + down

  Rectangle { x: @extent(:x).span(), y: @extent(:y).span() }
}

// The court together with the space that has to be clear around it.
pub fn Court.clear_space(self) -> Rectangle {
  // It's the entered distance past both ends and past both sides, however the court is turned.
  spec across = if @is_upright() { @clear_at_sides } else { @clear_at_ends }
  spec down = if @is_upright() { @clear_at_ends } else { @clear_at_sides }
  claim result.x.from == @bounds().x.from - across and result.x.to == @bounds().x.to + across
  claim result.y.from == @bounds().y.from - down and result.y.to == @bounds().y.to + down

  Rectangle { x: @clear_span(:x), y: @clear_span(:y) }
}

fn Court.clear_span(self, axis: Axis) -> Span {
  @extent(axis).span().widened(if @lies_along(axis) { @clear_at_ends } else { @clear_at_sides })
}

pub fn Court.moved_to(self, left: Int, top: Int) -> Court {
  Court {
    ..self,
    left: left.clamp(-length_limit, length_limit),
    top: top.clamp(-length_limit, length_limit),
  }
}

// The court after a quarter turn clockwise about its middle.
pub fn Court.turned(self) -> Court {
  shift = half(@dimension(:x).size - @dimension(:y).size)
  Court { ..@moved_to(@left + shift, @top - shift), turns: (@turns + 1) % 4 }
}

// One line or arc of a court, turned as the court is. So its spots are measured `along` the floor's
// x axis and `across` its y axis.
pub data Figure { name: Text, shape: Shape }

const boundary: List<Marking> = [
  Marking { name: "Side line", shape: lengthwise(near(), near(), far()), on_both_sides: true },
  Marking { name: "End line", shape: crosswise(near(), near(), far()), at_both_ends: true },
]

pub fn Court.figures(self) -> List<Figure> {
  // No marking is left out, and each is where it was entered, however the court is turned.
  claim every marking in boundary + @markings {
    every image in marking.shapes() {
      any figure in result { figure.name == marking.name and @shows(figure.shape, image) }
    }
  }

  var figures = List<Figure>()
  for marking in boundary + @markings {
    for image in marking.shapes() {
      figures.push(Figure { name: marking.name, shape: @as_turned(image) })
    }
  }

  figures
}

fn Court.as_turned(self, shape: Shape) -> Shape {
  claim @shows(result, shape)

  match @turns {
    0 => shape
    1 => shape.turned()
    2 => shape.turned().turned()
    else => shape.turned().turned().turned()
  }
}

// Which way an arc faces is left to the tests.
spec fn Court.shows(self, figure: Shape, entered: Shape) -> Bool {
  match (figure, entered) {
    (:line(from, to), :line(start, end)) => @puts(from, start) and @puts(to, end)
    (:arc(arc), :arc(was)) =>
      @puts(arc.center, was.center) and arc.radius == was.radius and arc.sweep == was.sweep
    else => false
  }
}

// A figure's spot is where the entered one goes when the court is turned clockwise. It may be a
// tick out, since the middle of an odd number of ticks is rounded.
spec fn Court.puts(self, spot: Spot, entered: Spot) -> Bool {
  (length, width) = (@length.size, @width.size)
  (along, across) = (from_near_edge(entered.along, length), from_near_edge(entered.across, width))
  (right, down) = match @turns {
    0 => (along, across)
    1 => (width - across, along)
    2 => (length - along, width - across)
    else => (across, length - along)
  }

  (@place(spot).x - @left - right).abs() <= 1 and (@place(spot).y - @top - down).abs() <= 1
}

spec fn from_near_edge(offset: Offset, size: Int) -> Int {
  match offset.anchor {
    :near => offset.distance
    :middle => size / 2 + offset.distance
    :far => size - offset.distance
  }
}

// Where a spot of one of the court's figures is on the floor.
pub fn Court.place(self, spot: Spot) -> Point {
  Point { x: @extent(:x).place(spot.along), y: @extent(:y).place(spot.across) }
}
