// A plan as the first version of the page saved it, in whole millimeters, and its conversion.
import json { Json }
import ./color { Color }
import ./court { Court, Dimension, QuarterTurns }
import ./marking { Anchor, Arc, Bearing, Marking, Offset, Shape, Spot, Sweep }
import ./plan { Plan }
import ./ticks { mm }
import ./units { Units }

type Side = Int where 1000 <= it <= 200_000
type Margin = Int where 0 <= it <= 200_000
type Distance = Int where -200_000 <= it <= 200_000
type Radius = Int where 100 <= it <= 200_000
type LineWidth = Int where 10 <= it <= 150
type Reach = Int where 0 <= it <= 1000
type CloseDistance = Int where 0 <= it <= 2000
type BreakGap = Int where 0 <= it <= 200

pub data PlanV1 {
  name: Text = "Main gym",
  length: Side = 34_000,
  width: Side = 24_000,
  units: Units = :metric,
  snap_reach: Reach = 250,
  close_distance: CloseDistance = 200,
  break_gap: BreakGap = 25,
  courts: List<CourtV1>,
} where courts.size <= 20 and have_distinct_ids(courts)

pub PlanV1 is Json

fn have_distinct_ids(courts: [CourtV1]) -> Bool {
  courts.all(court => courts.count(other => other.id == court.id) == 1)
}

data CourtV1 {
  key id: Int = 0,
  name: Text,
  color: Color,
  line_width: LineWidth = 50,
  length: DimensionV1,
  width: DimensionV1,
  clear_at_ends: Margin = 0,
  clear_at_sides: Margin = 0,
  markings: List<MarkingV1> = [],
  left: Distance = 0,
  top: Distance = 0,
  turns: QuarterTurns = 0,
  is_locked: Bool = false,
}

data DimensionV1 { least: Side, size: Side, most: Side } where least <= size <= most

data MarkingV1 {
  name: Text,
  shape: ShapeV1,
  at_both_ends: Bool = false,
  on_both_sides: Bool = false,
}

type ShapeV1 = line(from: SpotV1, to: SpotV1) | arc(ArcV1)
data ArcV1 { center: SpotV1, radius: Radius, facing: Bearing = 0.0, sweep: Sweep = 360.0 }
data SpotV1 { along: OffsetV1, across: OffsetV1 }
data OffsetV1 { anchor: Anchor, distance: Distance = 0 }

// The plan has every figure that the old one had, and the same courts in the same order.
spec fn is_same_plan(plan: Plan, was: PlanV1) -> Bool {
  plan.name == was.name
    and plan.units == was.units
    and is_same_length(plan.length, was.length)
    and is_same_length(plan.width, was.width)
    and is_same_length(plan.snap_reach, was.snap_reach)
    and is_same_length(plan.close_distance, was.close_distance)
    and is_same_length(plan.break_gap, was.break_gap)
    and plan.shortest_piece == 0
    and plan.fixtures.is_empty()
    and plan.courts.size == was.courts.size
    and every rank in 0..was.courts.size { is_same_court(plan.courts[rank], was.courts[rank]) }
}

// Version 2 is saved in 1/80 mm. That's spelled out, so a new tick can't move old plans unnoticed.
spec fn is_same_length(ticks: Int, millimeters: Int) -> Bool { ticks == 80 * millimeters }

spec fn is_same_court(court: Court, was: CourtV1) -> Bool {
  court.id == was.id
    and court.name == was.name
    and court.color == was.color
    and court.turns == was.turns
    and court.is_locked == was.is_locked
    and is_same_length(court.line_width, was.line_width)
    and is_same_length(court.clear_at_ends, was.clear_at_ends)
    and is_same_length(court.clear_at_sides, was.clear_at_sides)
    and is_same_length(court.left, was.left)
    and is_same_length(court.top, was.top)
    and is_same_dimension(court.length, was.length)
    and is_same_dimension(court.width, was.width)
    and court.markings.size == was.markings.size
    and every i in 0..was.markings.size { is_same_marking(court.markings[i], was.markings[i]) }
}

spec fn is_same_dimension(dimension: Dimension, was: DimensionV1) -> Bool {
  is_same_length(dimension.least, was.least)
    and is_same_length(dimension.size, was.size)
    and is_same_length(dimension.most, was.most)
}

spec fn is_same_marking(marking: Marking, was: MarkingV1) -> Bool {
  marking.name == was.name
    and marking.at_both_ends == was.at_both_ends
    and marking.on_both_sides == was.on_both_sides
    and is_same_shape(marking.shape, was.shape)
}

spec fn is_same_shape(shape: Shape, was: ShapeV1) -> Bool {
  match (shape, was) {
    (:line(from, to), :line(was_from, was_to)) =>
      is_same_spot(from, was_from) and is_same_spot(to, was_to)
    (:arc(arc), :arc(was_arc)) => is_same_arc(arc, was_arc)
    else => false
  }
}

spec fn is_same_arc(arc: Arc, was: ArcV1) -> Bool {
  is_same_spot(arc.center, was.center)
    and is_same_length(arc.radius, was.radius)
    and arc.facing == was.facing
    and arc.sweep == was.sweep
}

spec fn is_same_spot(spot: Spot, was: SpotV1) -> Bool {
  spot.along.anchor == was.along.anchor
    and spot.across.anchor == was.across.anchor
    and is_same_length(spot.along.distance, was.along.distance)
    and is_same_length(spot.across.distance, was.across.distance)
}

pub fn PlanV1.in_ticks(self) -> Plan {
  claim is_same_plan(result, self)

  // Any plan that the first version could save is within today's limits, so it does open.
  claim never panics

  Plan {
    name: @name,
    length: mm(@length),
    width: mm(@width),
    units: @units,
    snap_reach: mm(@snap_reach),
    close_distance: mm(@close_distance),
    break_gap: mm(@break_gap),
    courts: @courts.map(it => it.in_ticks()),
  }
}

fn CourtV1.in_ticks(self) -> Court {
  Court {
    id: @id,
    name: @name,
    color: @color,
    line_width: mm(@line_width),
    length: @length.in_ticks(),
    width: @width.in_ticks(),
    clear_at_ends: mm(@clear_at_ends),
    clear_at_sides: mm(@clear_at_sides),
    markings: @markings.map(it => it.in_ticks()),
    left: mm(@left),
    top: mm(@top),
    turns: @turns,
    is_locked: @is_locked,
  }
}

fn DimensionV1.in_ticks(self) -> Dimension {
  Dimension { least: mm(@least), size: mm(@size), most: mm(@most) }
}

fn MarkingV1.in_ticks(self) -> Marking {
  Marking {
    name: @name,
    shape: @shape.in_ticks(),
    at_both_ends: @at_both_ends,
    on_both_sides: @on_both_sides,
  }
}

fn ShapeV1.in_ticks(self) -> Shape {
  match self {
    :line(from, to) => :line(from.in_ticks(), to.in_ticks())
    :arc(ArcV1 { center, radius, facing, sweep }) =>
      :arc(Arc { center: center.in_ticks(), radius: mm(radius), facing, sweep })
  }
}

fn SpotV1.in_ticks(self) -> Spot {
  Spot { along: @along.in_ticks(), across: @across.in_ticks() }
}

fn OffsetV1.in_ticks(self) -> Offset { Offset { anchor: @anchor, distance: mm(@distance) } }
