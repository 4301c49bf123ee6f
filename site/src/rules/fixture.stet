// A fixture: something that stands on the floor, such as a pillar or the bleachers.
import ./court { Court }
import ./geometry { Distance, Point, Rectangle, length_limit }
import ./span { Span }
import ./ticks { half, mm }

pub const thinnest_fixture = mm(10)

pub type FixtureSide = Int where thinnest_fixture <= it <= length_limit

pub table State | label: Str {
  permanent     | "Permanent"
  out           | "Movable, out"
  put_away      | "Movable, put away"
}

pub data Fixture {
  key id: Int = 0,
  name: Text,
  state: State,
  across: FixtureSide,
  down: FixtureSide,
  left: Distance = 0,
  top: Distance = 0,
  is_locked: Bool = false,
}

pub const pillar = Fixture { name: "Pillar", state: :permanent, across: mm(400), down: mm(400) }
pub const stage = Fixture { name: "Stage", state: :permanent, across: mm(5000), down: mm(10_000) }
pub const bleachers = Fixture { name: "Bleachers", state: :out, across: mm(20_000), down: mm(1600) }
pub const curtain = Fixture { name: "Curtain", state: :out, across: mm(100), down: mm(24_000) }

pub const ready_made: List<Fixture> = [pillar, stage, bleachers, curtain]

pub fn Fixture.bounds(self) -> Rectangle {
  claim result.x.from == @left and result.x.to == @left + @across
  claim result.y.from == @top and result.y.to == @top + @down

  Rectangle {
    x: Span { from: @left, to: @left + @across },
    y: Span { from: @top, to: @top + @down },
  }
}

pub fn Fixture.moved_to(self, left: Int, top: Int) -> Fixture {
  Fixture {
    ..self,
    left: left.clamp(-length_limit, length_limit),
    top: top.clamp(-length_limit, length_limit),
  }
}

// The fixture after a quarter turn about its middle.
pub fn Fixture.turned(self) -> Fixture {
  shift = half(@across - @down)
  Fixture { ..@moved_to(@left + shift, @top - shift), across: @down, down: @across }
}

pub fn Fixture.is_standing(self) -> Bool {
  claim result == (@state is :permanent or @state is :out)

  @state is not :put_away
}

// Whether any point of the court is under the fixture, or would be with that out.
pub fn Fixture.overlaps(self, court: Court) -> Bool {
  claim result == any point: Point { @bounds().has(point) and court.bounds().has(point) }

  (own, bounds) = (@bounds(), court.bounds())

  // If the two rectangles overlap at all, this is the top left corner of the overlap.
  corner = Point { x: max(own.x.from, bounds.x.from), y: max(own.y.from, bounds.y.from) }
  own.has(corner) and bounds.has(corner)
}

pub fn Fixture.blocks(self, court: Court) -> Bool {
  claim result == (@state is not :put_away and @bounds().meets(court.bounds()))

  @is_standing() and @overlaps(court)
}

// A slide of the court by this distance, one of the four ways, takes its clear space off the
// fixture.
spec fn Fixture.is_cleared_by(self, court: Court, distance: Int) -> Bool {
  (own, space) = (@bounds(), court.clear_space())
  any way in [(-distance, 0), (distance, 0), (0, -distance), (0, distance)] {
    max(own.x.from, space.x.from + way.0) >= min(own.x.to, space.x.to + way.0)
      or max(own.y.from, space.y.from + way.1) >= min(own.y.to, space.y.to + way.1)
  }
}

// The shortest slide of the court that would clear the fixture, which is 0 if it's clear already.
pub fn Fixture.shortfall(self, court: Court) -> Int {
  claim result >= 0 and @is_cleared_by(court, result)
  claim every shorter in 0..result { not @is_cleared_by(court, shorter) }

  (own, space) = (@bounds(), court.clear_space())
  across = min(space.x.to - own.x.from, own.x.to - space.x.from)
  down = min(space.y.to - own.y.from, own.y.to - space.y.from)
  max(0, min(across, down))
}
