// The warnings about paint, against models that look at each bit of a line.
import ./dabs { paint_without_dabs }
import ./geometry { Axis }
import ./marking { Arc, Marking, Shape }
import ./painting { paint }
import ./samples { box, circle, plan_of, spot }
import ./ticks { mm }

type Decimeters = Int where 0 <= it <= 24
type Centimeters = Int where 8 <= it <= 12

// A higher court has posts across the line, and may share a stretch of it. With a gap of 200 mm,
// one post of 10 cm makes a break of just half a meter.
data Sketch { posts: List<Decimeters>, width: Centimeters, shares: (Decimeters, Decimeters)? }

fn along(from: Int, to: Int) -> Shape { :line(spot(1000 + from, 5000), spot(1000 + to, 5000)) }

fn Sketch.court(self, name: Str) -> Court {
  var shapes =
    @posts.map(at => Shape.line(spot(1000 + 100 * at, 4000), spot(1000 + 100 * at, 6000)))
  if @shares is some((a, b)) { shapes.push(along(100 * a, 100 * b)) }
  Court { ..box(0, 0, 9000, 9000, shapes), name, line_width: mm(10 * @width) }
}

// The ranks of the courts that leave this millimeter of the line bare.
fn breakers_at(sketches: [Sketch], at: Int) -> List<Int> {
  if sketches.any(it => it.shares is some((a, b)) and 100 * min(a, b) <= at < 100 * max(a, b)) {
    return []
  }

  var ranks = List<Int>()
  for rank, sketch in sketches {
    own = sketch.posts.filter(post => not sketches[..rank].any(it => it.posts.has(post)))
    reach = 5 * sketch.width + 200
    if own.any(post => 100 * post - reach <= at < 100 * post + reach) { ranks.push(rank) }
  }

  ranks
}

// Markings that together run from 0 to 2.4 m. The drawn ones may overlap or point either way, and
// are followed by one for each decimeter that they leave.
fn entered_as(parts: [(Decimeters, Decimeters)]) -> List<(Int, Int)> {
  if parts.is_empty() { return [(0, 2400)] }
  first = parts.map(((a, b)) => (100 * a, 100 * b))
  rest = List.filled_by(24, n => (100 * n, 100 * n + 100))
  first + rest.filter(((from, to)) => not first.any(it => runs_in(it, from, to)))
}

fn runs_in(part: (Int, Int), from: Int, to: Int) -> Bool {
  max(from, min(part.0, part.1)) < min(to, max(part.0, part.1))
}

test "each break of over half a meter gets one warning, longest first, however it was entered" (
  drawn: List<Sketch>,
  stretches: List<(Decimeters, Decimeters)>,
) {
  parts = entered_as(stretches.first_items(3))
  markings = List.filled_by(parts.size, row => Marking {
    name: "Part {row}",
    shape: along(parts[row].0, parts[row].1),
  })

  sketches = drawn.first_items(3).map(it => Sketch { ..it, posts: it.posts.first_items(2) })
  names = ["A", "B", "C"]
  courts = List.filled_by(sketches.size, rank => sketches[rank].court(names[rank]))
    + [Court { ..box(0, 0, 9000, 9000), name: "Low", markings }]
  plan = Plan { ..plan_of(courts), break_gap: mm(200) }

  var expected = List<((Int, Int), Text, Point?)>()
  steps = List.filled_by(480, step => 5 * step)
  for run in steps.chunks_by(at => breakers_at(sketches, at).is_empty()) {
    ranks = Set.of(run.flat_map(at => breakers_at(sketches, at))).keys().sorted()
    if ranks.is_empty() or 5 * run.size <= 500 { continue }
    length = mm(5 * run.size)
    higher = ranks.map(rank => names[rank]).join(" and ").replace("A and B and", "A, B and")
    row = parts.find_where(it => runs_in(it, run[0], run[0] + 5 * run.size)) else panic("no part")
    expected.push(
      (
        (-length, row),
        "Low loses {plan.units.exact(length)} of line to {higher}: Part {row} has a long break.",
        Point { x: mm(1000 + run[0]) + length / 2, y: mm(5000) },
      )
    )
  }

  lines = paint(strokes_of(plan.courts), plan.break_gap)
  expect warnings_about(plan, lines, [])
      .filter(it => it.title.starts_with("Low loses"))
      .map(it => ("{it.title}: {it.detail.cut_text("), ").1 else ""}", it.place))
    == expected.sorted_by(it => it.0).map(it => (it.1, it.2))
}

type Step = Int where 0 <= it <= 8

// A court's markings near one spot of the floor, in steps of 50 mm: lines that are all on one
// level, and posts across them.
data Cluster { levels: List<(Step, Step)>, posts: List<Step> }

fn Cluster.court(self, name: Str) -> Court {
  shapes = @levels.first_items(3).map(((a, b)) => along(50 * a, 50 * b))
    + @posts.first_items(2)
      .map(at => Shape.line(spot(1000 + 50 * at, 4900), spot(1000 + 50 * at, 5100)))
  markings = List.filled_by(shapes.size, n => Marking { name: "Mark {n}", shape: shapes[n] })
  Court { ..box(0, 0, 9000, 9000), name, markings }
}

// Whether anyone paints along this stretch of the floor, looking at every 5 mm of it.
fn has_any_paint_along(lines: [Line], from: Point, to: Point) -> Bool {
  area = Rectangle.between(from, to)
  (axis, span) = if from.y == to.y { (Axis.x, area.x) } else { (Axis.y, area.y) }
  for at in span.from..span.to by mm(5) {
    for line in lines {
      if line.stroke.track.axis() == axis
          and line.stroke.track.distance_from_wall() == from.on(axis.other())
          and line.painted.any(it => it.has(at)) {
        return true
      }
    }
  }

  false
}

test "just the markings that nobody paints get a warning, by rank and then by row" (
  clusters: (Cluster, Cluster, Cluster),
  shortest: Step,
) {
  plan = plan_of([clusters.0.court("A"), clusters.1.court("B"), clusters.2.court("C")])
  lines = paint_without_dabs(strokes_of(plan.courts), plan.break_gap, mm(50 * shortest))
  var expected = List<(Text, Point?)>()
  for court in plan.courts {
    for marking in court.markings {
      :line(start, end) = marking.shape else continue
      (from, to) = (court.place(start), court.place(end))
      if has_any_paint_along(lines, from, to) { continue }
      middle = Point { x: (from.x + to.x) / 2, y: (from.y + to.y) / 2 }
      expected.push(("{court.name}'s {marking.name} isn't painted at all", middle))
    }
  }

  expect warnings_about(plan, lines, [])
      .filter(it => it.title.ends_with("at all"))
      .map(it => (it.title, it.place))
    == expected
}

// The titles and places of the warnings, where the higher court's lines are 150 mm wide, the gap is
// 200 mm and the shortest piece is 500 mm.
fn warned(higher: [Shape], lower: Court) -> List<(Text, Point?)> {
  top = Court { ..box(0, 0, 9000, 9000, higher), name: "Top", color: :red, line_width: mm(150) }
  plan = plan_of([top, lower])
  lines = paint_without_dabs(strokes_of(plan.courts), mm(200), mm(500))
  warnings_about(plan, lines, []).map(it => (it.title, it.place))
}

fn point(x: Int, y: Int) -> Point? { Point { x: mm(x), y: mm(y) } }

test "a lost arc is warned of once, at its middle, and a lost circle at its center" {
  // Unturned, the arc passes the point where its ring's measurements start.
  arc = Shape.arc(Arc { center: spot(4500, 4500), radius: mm(200), sweep: 90.0 })
  (shape, turns, place) = each(
    (arc, 0, point(4700, 4500)),
    (arc, 1, point(4500, 4700)),
    (circle(4500, 4500, 200), 0, point(4500, 4500)),
  )
  lower = Court { ..box(0, 0, 9000, 9000, [shape]), turns }
  expect warned([:line(spot(1000, 4500), spot(8000, 4500))], lower)
    == [("Box's Mark isn't painted at all", place)]
}

test "an arc that keeps paint on just one side of its ring's start gets no warning" {
  (facing, y) = each((40.0, 4400), (-40.0, 4600))
  arc = Shape.arc(Arc { center: spot(4500, 4500), radius: mm(2000), facing, sweep: 90.0 })
  expect warned([:line(spot(1000, y), spot(8000, y))], box(0, 0, 9000, 9000, [arc])).is_empty()
}

test "each mirror image that's lost is warned of, just before the long breaks" {
  var lower = box(0, 0, 9000, 9000, [along(0, 600), along(1500, 2500)])
  lower.markings[0].at_both_ends = true
  lower.markings[0].on_both_sides = true
  lower.color = :red
  posts = [1300, 7700].map(x => Shape.line(spot(x, 4800), spot(x, 6000)))
  lost = "Box's Mark isn't painted at all"
  long = "Box loses 0.6 m of line to Top"
  expect warned(posts, lower) == [
    ("Box is the same color as Top", none),
    (lost, point(1300, 5000)),
    (lost, point(7700, 5000)),
    (long, point(1300, 5000)),
    (long, point(7700, 5000)),
  ]
}
