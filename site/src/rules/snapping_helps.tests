// What a snap gains, by the page's own totals and warnings.
import ./court { Court }
import ./marking { Shape }
import ./painting { paint }
import ./parallels { close_pairs }
import ./samples { box, circle, plan_of, spot }
import ./stroke { strokes_of }
import ./ticks { mm }

type Slip = Int where -1 <= it <= 1
type Tenths = Int where 2 <= it <= 10

// A court that nearly matches the hall. Its slips are in steps of 100 mm.
data Sketch { left: Slip, top: Slip, length: Tenths, width: Tenths, mark: (Slip, Slip) }

fn marked(shape: Str, x: Int, y: Int) -> List<Shape> {
  if shape == "circle" {
    [circle(x, y, 1800)]
  } else {
    [:line(spot(x, y), spot(x + 6000, y + 6000))]
  }
}

fn Sketch.court(self, shape: Str) -> Court {
  mark = marked(shape, 3000 + 100 * @mark.0, 3000 + 100 * @mark.1)
  box(1000 + 100 * @left, 1000 + 100 * @top, 2000 * @length, 1000 * @width, mark)
}

// The length that's saved by sharing, less the length that's flagged as too close.
fn worth(courts: [Court]) -> Int {
  strokes = strokes_of(courts)
  paint(strokes, 0).sum(line => line.shared_length())
    - close_pairs(strokes, mm(200)).sum(pair => pair.length())
}

test "a snap only moves a court in a direction that does it good" (sketch: Sketch) {
  shape = each("circle", "slant")
  plan = plan_of([box(1000, 1000, 20_000, 10_000, marked(shape, 3000, 3000)), sketch.court(shape)])
  (hall, before) = (plan.courts[0], plan.courts[1])
  after = plan.snap(before).court
  for less in [before, Court { ..after, left: before.left }, Court { ..after, top: before.top }] {
    expect less == after or worth([hall, after]) > worth([hall, less])
  }
}
