// The measurements by which a painter chalks out one court. A place is written as its distances
// from the left wall and from the top wall.
import fields
import ./breaks { Break, breaks_in }
import ./court { Court }
import ./dabs { dab_count }
import ./geometry { Point, Rectangle }
import ./marking { Arc, Shape }
import ./painting { Line }
import ./plan { Plan }
import ./span { Span }
import ./stroke { Stroke }
import ./units { Units }
import ./vector { Vector, nearest }

// One line or arc. Its `number` is shown at `label_at` in the court's picture.
pub data Row {
  number: Int,
  marking: Text,
  course: Text,
  length: Text,
  notes: Text,
  label_at: Point,
}

pub Row is fields.Fields

pub fn rows(plan: Plan, lines: [Line], rank: Int) -> List<Row> {
  court = plan.courts.get(rank) else return []
  figures = court.figures()
  own = lines.filter(line => line.stroke.rank == rank)
  var found = List<Row>()
  for parts in own.chunks_by(line => line.stroke.figure) {
    stroke = parts[0].stroke
    notes = sharing_notes(plan, parts) + break_notes(plan, breaks_in(parts)) + dab_notes(parts)
    found.push(Row {
      number: found.size + 1,
      marking: figures[stroke.figure].name,
      course: course(plan.units, court, figures[stroke.figure].shape),
      length: plan.units.exact(parts.sum(line => line.painted_length())),
      notes: notes.join(" "),
      label_at: label_place(stroke, found, max(plan.length, plan.width) / 25),
    })
  }

  found
}

// A place on the stroke that's `room` away from the earlier rows' numbers, if there is one.
fn label_place(stroke: Stroke, earlier: [Row], room: Int) -> Point {
  for tenths in [3, 7, 4, 6, 1, 9] {
    point = stroke.point_at(stroke.span.from + stroke.span.length() * tenths / 10)
    if not earlier.any(row => Rectangle.around(row.label_at, room).has(point)) { return point }
  }

  stroke.point_at(stroke.span.middle())
}

// A boundary is square when both of its diagonals measure this.
pub fn diagonal(court: Court) -> Int {
  nearest(F64(court.length.size).hypot(F64(court.width.size)))
}

fn course(units: Units, court: Court, shape: Shape) -> Text {
  match shape {
    :line(from, to) => "{place(units, court.place(from))} to {place(units, court.place(to))}"
    :arc(arc) => arc_course(units, court.place(arc.center), arc)
  }
}

fn arc_course(units: Units, center: Point, arc: Arc) -> Text {
  circle = "Radius {units.exact(arc.radius)} around {place(units, center)}"
  if arc.is_circle() { return circle }
  ends = [arc.facing - arc.sweep / 2.0, arc.facing + arc.sweep / 2.0].map(
    degrees => place(units, on_circle(center, arc.radius, degrees))
  )
  "{circle}, clockwise from {ends[0]} to {ends[1]}"
}

// The point that's halfway along a figure, or the center of a whole circle.
pub fn middle_of(court: Court, shape: Shape) -> Point {
  match shape {
    :line(from, to) => {
      area = Rectangle.between(court.place(from), court.place(to))
      Point { x: area.x.middle(), y: area.y.middle() }
    }
    :arc(arc) if arc.is_circle() => court.place(arc.center)
    :arc(arc) => on_circle(court.place(arc.center), arc.radius, arc.facing)
  }
}

fn on_circle(center: Point, radius: Int, degrees: F64) -> Point {
  Vector.to(center).moved(Vector.toward(degrees.to_radians()), F64(radius)).rounded()
}

pub fn place(units: Units, point: Point) -> Text {
  "({units.exact(point.x)}, {units.exact(point.y)})"
}

// A stretch that several courts share is put down to the first, since that one paints it.
fn sharing_notes(plan: Plan, parts: [Line]) -> List<Text> {
  var lengths = Map<Int, Int>()
  for line in parts {
    var counted = List<Span>()
    for cut in line.shared {
      length = cut.span.without(counted).sum(span => span.length())
      if length > 0 { lengths.get_or_insert(cut.rank, 0) += length }
      counted.push(cut.span)
    }
  }

  lengths.map(
    (rank, length) => "Uses {plan.courts[rank].name}'s line for {plan.units.exact(length)}."
  )
}

fn break_notes(plan: Plan, breaks: [Break]) -> List<Text> {
  by_court = breaks.sorted_by(it => it.over).group_by(it => it.over)
  by_court.map((rank, places) => "{places.size.with_noun("break")} for {plan.courts[rank].name}.")
}

fn dab_notes(parts: [Line]) -> List<Text> {
  count = dab_count(parts)
  if count == 0 { [] } else { ["{count.with_noun("dab")} left out."] }
}
