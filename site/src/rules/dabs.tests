import ./breaks { breaks_in }
import ./marking { Arc, Shape }
import ./samples { box, circle, spot }
import ./stroke { strokes_of }
import ./ticks { in_mm, mm }

// Each list is the markings of one court. The courts share a boundary, and a break is 100 mm.
fn lines_of(markings: [List<Shape>], shortest: Int) -> List<Line> {
  courts = markings.map(shapes => box(0, 0, 10_000, 10_000, shapes))
  paint_without_dabs(strokes_of(courts), mm(25), shortest)
}

// What the court of this rank paints, in millimeters, apart from its boundary.
fn painted(lines: [Line], rank: Int) -> List<(Int, Int)> {
  lines
    .filter(line => line.stroke.rank == rank and line.stroke.figure >= 4)
    .flat_map(line => line.painted.map(span => (in_mm(span.from), in_mm(span.to))))
}

fn level(from: Int, to: Int, y: Int = 5000) -> Shape { :line(spot(from, y), spot(to, y)) }

fn post(x: Int) -> Shape { :line(spot(x, 4000), spot(x, 6000)) }

test "a piece of just the shortest length is painted, and one that's a millimeter shorter isn't" {
  floor: List<List<Shape>> = [[post(1150)], [level(1000, 3000)]]
  expect painted(lines_of(floor, mm(100)), 1) == [(1000, 1100), (1200, 3000)]
  expect painted(lines_of(floor, mm(101)), 1) == [(1200, 3000)]
}

test "a piece is judged to the nearest millimeter" {
  // These make the piece 99.95 mm, 99.5125 mm and 99.5 mm.
  (ticks_over, dabs) = each((4, 0), (39, 0), (40, 1))
  courts = [post(1150), level(1000, 3000)].map(it => box(0, 0, 10_000, 10_000, [it]))
  lines = paint_without_dabs(strokes_of(courts), mm(25) + ticks_over, mm(100))
  expect dab_count(lines) == dabs
}

test "two breaks that a dab joins are one, which is put down to the higher court" {
  (first, second) = each((2000, 2180), (2180, 2000))
  floor: List<List<Shape>> = [[post(first)], [post(second)], [level(1000, 3000)]]
  expect breaks_in(lines_of(floor, 0)).size == 2
  expect breaks_in(lines_of(floor, mm(100))).map(it => (it.over, in_mm(it.place.x))) == [(0, 2090)]
}

test "a slant is measured along its center, and not across the floor" {
  // It's 250 mm to the post, and the break starts (50 + 25 × 0.8) / 0.6 before that.
  floor: List<List<Shape>> = [[post(1150)], [:line(spot(1000, 4500), spot(1600, 5300))]]
  expect painted(lines_of(floor, mm(133)), 1).size == 2
  expect painted(lines_of(floor, mm(134)), 1).size == 1
}

test "a short marking that nothing crosses is painted, whatever its rank" {
  lines = lines_of([[level(1000, 1050)], [level(2000, 2050), level(2100, 2150)]], mm(500))
  expect painted(lines, 0) == [(1000, 1050)] and painted(lines, 1) == [(2000, 2050), (2100, 2150)]
}

test "a stub beside a shared stretch is left out only if it ends at a break" {
  expect painted(lines_of([[level(1000, 2000)], [level(1000, 2060)]], mm(100)), 1) == [(2000, 2060)]
  expect painted(lines_of([[level(1000, 2000), post(2110)], [level(1000, 3000)]], mm(100)), 1)
    == [(2160, 3000)]
}

test "a short bit that runs on into another of its court's markings isn't a dab" {
  lines = lines_of([[post(2080)], [level(1000, 2000), level(each(1500, 2000), 3000)]], mm(100))
  expect painted(lines, 1) == [(1000, 2000), (2000, 2030), (2130, 3000)]
}

test "a lower line neither fills in a dab that it shares, nor one that it stopped for" {
  floor: List<List<Shape>> = [
    [post(2000), post(2400)],
    [level(1000, 3000)],
    [level(1000, 3000), post(2200)],
  ]
  lines = lines_of(floor, mm(500))
  expect painted(lines, 1) == [(1000, 1950), (2450, 3000)]
  expect painted(lines, 2) == [(4000, 4950), (5050, 6000)]
}

// The measurements of these start at (7 m, 5 m), so an arc through there is two lines.
fn arc(facing: F64, sweep: F64) -> Shape {
  :arc(Arc { center: spot(5000, 5000), radius: mm(2000), facing, sweep })
}

test "a piece that's across the start of a ring is measured whole" {
  // It's about 60 mm on each side of the start.
  cuts = [level(6000, 8000, y: 4890), level(6000, 8000, y: 5110)]
  floor: List<List<Shape>> = [cuts, [each(circle(5000, 5000, 2000), arc(0.0, 90.0))]]
  expect lines_of(floor, mm(118)) == lines_of(floor, 0)
  (before, after) = (lines_of(floor, 0), lines_of(floor, mm(122)))
  expect painted(after, 1).size == painted(before, 1).size - 2 and dab_count(after) == 1
  expect breaks_in(before).size == 2
  expect breaks_in(after).map(it => (it.over, in_mm(it.place.y))) == [(0, 5000)]
}

test "an arc's end that's just past the start of its ring is left out with the rest of its dab" {
  // The arc ends 35 mm to one side of the start, and the break is 40 mm to the other.
  (facing, y) = each((44.0, 5090), (-44.0, 4910))
  lines = lines_of([[], [level(6000, 8000, y: y)], [arc(facing, 90.0)]], mm(100))
  expect painted(lines, 2).size == 1 and dab_count(lines) == 1
  expect breaks_in(lines).map(it => (it.rank, it.over)) == [(2, 1)]
}

test "a break and a dab are each one where two halves of a circle meet" {
  // One joint is at the start of the ring, and the other is across from it.
  cuts = [level(2000, 8000, y: 4920), level(2000, 8000, y: 5080)]
  lines = lines_of([cuts, [arc(90.0, 180.0), arc(270.0, 180.0)]], mm(100))
  expect breaks_in(lines).map(it => (in_mm(it.place.x), in_mm(it.place.y)))
    == [(7000, 5000), (3000, 5000)]
  expect dab_count(lines) == 2
}

test "a dab is one, though a marking in the middle of it is left as a stub" {
  parts = [level(1000, 2100), level(2100, 2200), level(2200, 3000)]
  lines = lines_of([[post(2000), post(2300)], parts], mm(300))
  expect painted(lines, 1) == [(1000, 1950), (2100, 2200), (2350, 3000)]
  expect dab_count(lines) == 1 and breaks_in(lines).size == 2
}

type Step = Int where 0 <= it <= 15
type Steps = Int where 0 <= it <= 10

// A level line in steps of 50 mm: where a higher court crosses it and shares it, and the markings
// that the lower court has on it.
data Row { posts: List<Step>, borrowed: Span, own: List<Span> }

fn Row.is_crossed(self, step: Int) -> Bool { @posts.any(it => it == step or it == step + 1) }

// The marking that would paint this step, if there were no shortest piece.
fn Row.painter(self, step: Int) -> Span? {
  if @is_crossed(step) or @borrowed.has(step) { return none }
  @own.first_where(it => it.has(step))
}

fn Row.is_painted(self, step: Int, shortest: Int) -> Bool {
  marking = @painter(step) else return false
  var before = step, after = step
  while @painter(before) is not none { before -= 1 }
  while @painter(after) is not none { after += 1 }
  after - before - 1 >= shortest
    or not [before, after].any(it => marking.has(it) and @is_crossed(it))
}

fn Row.is_bare(self, step: Int, shortest: Int) -> Bool {
  @own.any(it => it.has(step)) and not @borrowed.has(step) and not @is_painted(step, shortest)
}

fn place(step: Int) -> Int { 1000 + 50 * step }

test "the paint, the breaks and the dabs are what walking the line a step at a time finds" (
  posts: List<Step>,
  higher: (Step, Step),
  markings: List<(Step, Step)>,
  shortest: Steps,
) {
  row = Row {
    posts: posts.first_items(4),
    borrowed: Span.between(higher.0, higher.1),
    own: markings.first_items(3).map(it => Span.between(it.0, it.1)),
  }

  floor: List<List<Shape>> = [
    row.posts.map(it => post(place(it))) + [level(place(higher.0), place(higher.1))],
    row.own.map(it => level(place(it.from), place(it.to))),
  ]

  lines = lines_of(floor, mm(50 * shortest))
  for step in 0..15 {
    expect painted(lines, 1).any(((from, to)) => from <= place(step) < to)
      == row.is_painted(step, shortest)
  }

  expect breaks_in(lines).all(it => it.over == 0)

  // Neither a break nor a dab ends where one marking runs on into another.
  steps = List.filled_by(15, step => Int(step))
  breaks =
    steps.chunks_by(it => row.is_bare(it, shortest)).filter(run => row.is_bare(run[0], shortest))
  expect breaks_in(lines).map(it => in_mm(it.place.x)).sorted()
    == breaks.map(run => place(run[0]) + 25 * run.size)
  pieces =
    steps.chunks_by(it => row.painter(it) is none).filter(run => row.painter(run[0]) is not none)
  expect dab_count(lines) == pieces.count(run => run.any(it => row.is_bare(it, shortest)))
}
