// What a snap gains, by the page's own totals and warnings.
import ./court { Court }
import ./marking { Shape }
import ./painting { paint }
import ./parallels { close_pairs }
import ./samples { box, circle, plan_of, spot }
import ./snap_plan { snap_court }
import ./stroke { strokes_of }
import ./ticks { mm, sixteenth }

type Slip = Int where -1 <= it <= 1
type Tenths = Int where 2 <= it <= 10

// A court that nearly matches the hall. Its slips are in steps of 100 mm.
data Sketch { left: Slip, top: Slip, length: Tenths, width: Tenths, mark: (Slip, Slip) }

fn marked(shape: Str, x: Int, y: Int) -> List<Shape> {
  if shape == "circle" {
    [circle(x, y, 1800)]
  } else {
    [:line(spot(x, y), spot(x + 6000, y + 6000))]
  }
}

fn Sketch.court(self, shape: Str) -> Court {
  mark = marked(shape, 3000 + 100 * @mark.0, 3000 + 100 * @mark.1)
  box(1000 + 100 * @left, 1000 + 100 * @top, 2000 * @length, 1000 * @width, mark)
}

// The length that's saved by sharing, less the length that's flagged as too close.
fn worth(courts: [Court]) -> Int {
  strokes = strokes_of(courts)
  paint(strokes, 0).sum(line => line.shared_length())
    - close_pairs(strokes, mm(200)).sum(pair => pair.length())
}

test "a snap only moves a court in a direction that does it good" (sketch: Sketch) {
  shape = each("circle", "slant")
  plan = plan_of([box(1000, 1000, 20_000, 10_000, marked(shape, 3000, 3000)), sketch.court(shape)])
  (hall, before) = (plan.courts[0], plan.courts[1])
  after = snap_court(plan, before).court
  for less in [before, Court { ..after, left: before.left }, Court { ..after, top: before.top }] {
    expect less == after or worth([hall, after]) > worth([hall, less])
  }
}

type Run = Int where 600 <= it <= 9000
type Rise = Int where -5000 <= it <= 5000
type Miss = Int where -120 <= it <= 120

test "a line at any angle is snapped onto its twin, by whole millimeters or sixteenths" (
  run: Run,
  rise: Rise,
  right: Miss,
  down: Miss,
) {
  // The two courts' boundaries are a meter apart, so only these lines can be shared.
  plan = plan_of([
    box(1000, 1000, 20_000, 20_000, [:line(spot(5000, 10_000), spot(5000 + run, 10_000 + rise))]),
    box(2000 + right, 2000 + down, 18_000, 18_000, [
      :line(spot(4000, 9000), spot(4000 + run, 9000 + rise)),
    ]),
  ])
  snapped = snap_court(plan, plan.courts[1]).court
  expect paint(strokes_of([plan.courts[0], snapped]), 0).any(line => not line.shared.is_empty())
  for slide in [snapped.left - plan.courts[1].left, snapped.top - plan.courts[1].top] {
    expect slide % mm(1) == 0 or slide % sixteenth == 0
  }
}

type Steep = Int where 600 <= it <= 7000

test "a court that can share both a slant and its side lines does" (
  run: Run,
  rise: Steep,
  right: Miss,
  down: Miss,
) {
  hall = box(1000, 1000, 20_000, 10_000, [:line(spot(5000, 1000), spot(5000 + run, 1000 + rise))])
  slant = Shape.line(spot(1000, 1000), spot(1000 + run, 1000 + rise))
  plan = plan_of([hall, box(5000 + right, 1000 + down, 11_000, 10_000, [slant])])
  lines = paint(strokes_of([hall, snap_court(plan, plan.courts[1]).court]), 0)
  expect lines.count(line => not line.shared.is_empty()) == 3
}
