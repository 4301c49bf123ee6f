// The rules from end to end, against a model that knows nothing of tracks or spans. Every line is
// on a grid of whole meters, so the floor is just a set of one-meter edges, each with an owner.
import ./color { Color }
import ./court { Court, QuarterTurns }
import ./marking { crosswise, far, near }
import ./painting { paint }
import ./samples { box }
import ./stroke { strokes_of }
import ./tally
import ./ticks { mm }

type Meters = Int where 0 <= it <= 3
type Paint = Int where 0 <= it <= 2
type Centimeters = Int where 1 <= it <= 15

// A court with one line across it, which is `inset` from its near end.
data Sketch {
  left: Meters,
  top: Meters,
  inset: Meters,
  rest: Meters,
  width: Meters,
  turns: QuarterTurns,
  paint: Paint,
  line_width: Centimeters,
}

fn Sketch.color(self) -> Color { Color.all[@paint] }

fn Sketch.size(self) -> (Int, Int) { (@inset + @rest + 1, @width + 1) }

fn Sketch.court(self) -> Court {
  (length, width) = @size()
  line = crosswise(near(mm(@inset * 1000)), near(), far())
  Court {
    ..box(@left * 1000, @top * 1000, length * 1000, width * 1000, [line]),
    color: @color(),
    line_width: mm(@line_width * 10),
    turns: @turns,
  }
}

// An edge starts at a corner of the grid, and goes a meter to the right or a meter down.
data Edge { x: Int, y: Int, goes_down: Bool }

fn Edge.ends(self) -> List<(Int, Int)> {
  [(@x, @y), if @goes_down { (@x, @y + 1) } else { (@x + 1, @y) }]
}

// An edge that the court has twice is listed twice.
fn Sketch.edges(self) -> List<Edge> {
  (length, width) = @size()
  is_upright = @turns % 2 == 1
  var edges = List<Edge>()
  for along in [0, length, if @turns < 2 { @inset } else { length - @inset }] {
    for across in 0..width { edges.push(@edge(along, across, goes_down: not is_upright)) }
  }

  for across in [0, width] {
    for along in 0..length { edges.push(@edge(along, across, goes_down: is_upright)) }
  }

  edges
}

fn Sketch.edge(self, along: Int, across: Int, goes_down: Bool = false) -> Edge {
  (right, down) = if @turns % 2 == 1 { (across, along) } else { (along, across) }
  Edge { x: @left + right, y: @top + down, goes_down }
}

// The millimeters that a court paints. At each corner where it meets a higher line, it stops 25
// short of the widest paint there. An edge is as wide as the line of the first court that has it.
fn painted_by(sketches: [Sketch], rank: Int) -> Int {
  var widths = Map<Edge, Int>()
  for higher in reverse sketches[..rank] {
    for edge in higher.edges() { widths[edge] = higher.line_width * 10 }
  }

  own = Set.of(sketches[rank].edges()).keys().filter(edge => not widths.has(edge))
  own.sum(
    edge => 1000 - edge.ends().sum(end => {
      crossing = widths.keys().filter(it => it.goes_down != edge.goes_down and it.ends().has(end))
      crossing.map(other => (widths.get(other) else panic("no width")) / 2 + 25).max() else 0
    })
  )
}

test "the lengths to paint are those that counting a grid's edges gives" (drawn: List<Sketch>) {
  sketches = drawn.first_items(5)
  courts = sketches.map(it => it.court())
  lines = paint(strokes_of(courts), mm(25))
  lengths =
    List.filled_by(courts.size, rank => (courts[rank].color, mm(painted_by(sketches, rank))))

  totals = tally.color_totals(courts, lines)
  expect totals.map(it => it.color) == Set.of(courts.map(it => it.color)).keys()
  for total in totals {
    expect total.amount.length == lengths.filter(it => it.0 == total.color).sum(it => it.1)
  }

  for coat in tally.painting_order(courts, lines) {
    expect coat.amount.length == lengths[coat.ranks.from..coat.ranks.to].sum(it => it.1)
  }

  edges = sketches.flat_map(it => it.edges())
  expect lines.sum(it => it.shared_length()) == mm(1000) * (edges.size - Set.of(edges).size)
}
