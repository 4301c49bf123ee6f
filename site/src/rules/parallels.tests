import ./court { Court }
import ./marking { Arc }
import ./samples { box, circle, spot }
import ./stroke { strokes_of }
import ./ticks { in_mm, mm }

// For each pair: the lower rank, the higher rank, how far apart they are, and for how long.
fn flagged(courts: [Court], distance: Int = 200) -> List<(Int, Int, Int, Int)> {
  close_pairs(strokes_of(courts), mm(distance))
    .map(pair => (pair.stroke.rank, pair.other.rank, in_mm(pair.apart), in_mm(pair.length())))
}

const large = box(0, 0, 20_000, 10_000)

test "parallel lines are flagged while they're closer than the distance, unless they're shared" {
  expect flagged([large, box(5000, 199, 4000, 4000)]) == [(1, 0, 199, 4000)]
  expect flagged([large, box(5000, -1, 4000, 4000)]) == [(1, 0, 1, 4000)]
  expect flagged([large, box(5000, 200, 4000, 4000)]).is_empty()
  expect flagged([large, box(5000, 0, 4000, 4000)]).is_empty()
}

test "only the stretch that's side by side counts, and a short one isn't flagged" {
  expect flagged([large, box(19_500, -4100, 4000, 4000)]) == [(1, 0, 100, 500)]
  expect flagged([large, box(19_501, -4100, 4000, 4000)]).is_empty()
}

test "a line beside a shared line is flagged once" {
  expect flagged([large, large, box(5000, 100, 4000, 4000)]) == [(2, 0, 100, 4000)]
}

test "a court's own lines may be as close as its sport likes" {
  expect flagged([box(0, 0, 9000, 9000, [:line(spot(0, 100), spot(9000, 100))])]).is_empty()
}

test "overlapping paint is flagged at any setting" {
  expect flagged([large, box(5000, 40, 4000, 4000)], distance: 0) == [(1, 0, 40, 4000)]
}

test "circles and slanted lines that nearly match are flagged" {
  ringed = box(0, 0, 20_000, 10_000, [circle(5000, 5000, 2000)])
  expect flagged([ringed, box(0, 0, 20_000, 10_000, [circle(5000, 5000, 1900)])])
    == [(1, 0, 100, 11_938)]
  off_center = flagged([ringed, box(0, 0, 20_000, 10_000, [circle(5100, 5000, 2000)])])
  expect off_center.map(pair => pair.3) == [12_566]
  tilted = box(0, 0, 20_000, 10_000, [:line(spot(0, 100), spot(10_000, 300))])
  expect flagged([large, tilted]) == [(1, 0, 101, 5000)]
}

// A court with one arc round its middle.
fn with_arc(radius: Int, facing: Int, sweep: Int) -> Court {
  center = spot(10_000, 10_000)
  arc = Arc { center, radius: mm(radius), facing: F64(facing), sweep: F64(sweep) }
  box(0, 0, 20_000, 20_000, [:arc(arc)])
}

test "two arcs round one center are flagged for all their length, whichever way they face" {
  facing = each(0, 90, 180, 270)
  expect flagged([with_arc(900, facing, 60), with_arc(1050, facing, 60)]) == [(1, 0, 150, 1100)]
}

type Inner = Int where 500 <= it <= 7000
type Apart = Int where 1 <= it <= 199
type Degrees = Int where 1 <= it <= 360

// Both ends of an arc are on whole degrees if its sweep is even.
data Bend { facing: Degrees, half_sweep: Degrees }

fn Bend.sweep(self) -> Int { 2 * (@half_sweep % 180 + 1) }

fn Bend.has(self, degree: Int) -> Bool {
  (degree - @facing + @sweep() / 2).floor_mod(360) < @sweep()
}

test "close arcs are flagged for the degrees that both pass through" (
  inner: Inner,
  apart: Apart,
  higher: Bend,
  lower: Bend,
) {
  (own, other) = each((inner, inner + apart), (inner + apart, inner))
  degrees = List.filled_by(360, degree => degree).count(it => higher.has(it) and lower.has(it))
  beside = nearest(F64(degrees).to_radians() * F64(own))
  found = flagged([
    with_arc(other, higher.facing, higher.sweep()),
    with_arc(own, lower.facing, lower.sweep()),
  ])

  // Curves are compared every 100 mm, so each of the higher arc's two ends may be 50 mm out.
  if found is [(_, _, distance, length)] {
    expect distance == apart and (length - beside).abs() <= 101
  } else {
    expect found.is_empty() and beside <= 500 + 101
  }
}
