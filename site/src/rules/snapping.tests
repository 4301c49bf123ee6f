import ./court { Dimension }
import ./fixture { State, pillar }
import ./marking { Arc, Spot, crosswise, far, middle, near }
import ./samples { box, circle, place_and_size, placed, spot }
import ./span { Span }
import ./ticks { mm }

const floor = Rectangle { x: Span { from: 0, to: mm(40_000) }, y: Span { from: 0, to: mm(40_000) } }
const fixed = box(10_000, 10_000, 10_000, 8000)

fn snap_among(court: Court, others: [Court], fixtures: [Fixture] = []) -> Snap {
  snap(court, others, others, fixtures, floor, Tolerance {
    reach: mm(200),
    close_distance: mm(200),
  })
}

// Its left, top, length and width after snapping to the fixed court.
fn after_snap(court: Court, others: [Court] = [fixed]) -> (Int, Int, Int, Int) {
  place_and_size(snap_among(court, others).court)
}

fn stretchy(court: Court, least: Int, most: Int) -> Court {
  Court { ..court, length: Dimension { least: mm(least), size: court.length.size, most: mm(most) } }
}

test "a line snaps from as far as the reach, and no farther" {
  expect after_snap(box(10_200, 9850, 4000, 4000)) == (10_000, 10_000, 4000, 4000)
  expect after_snap(box(10_201, 9799, 4000, 4000)) == (10_201, 9799, 4000, 4000)
}

test "lines that would be in a row but not overlap are left alone" {
  expect after_snap(box(10_100, 25_000, 4000, 4000)) == (10_100, 25_000, 4000, 4000)
}

test "a court stretches or shrinks to share both ends, if its range allows" {
  short = box(10_050, 12_000, 9850, 4000)
  expect after_snap(stretchy(short, 9000, 10_000)) == (10_000, 12_000, 10_000, 4000)
  expect after_snap(stretchy(short, 9000, 9999)) == (10_000, 12_000, 9850, 4000)
  long = box(10_150, 12_000, 10_150, 4000)
  expect after_snap(stretchy(long, 10_000, 11_000)) == (10_000, 12_000, 10_000, 4000)
  expect after_snap(stretchy(long, 10_001, 11_000)) == (10_000, 12_000, 10_150, 4000)
}

test "a turned court stretches its length, which now runs down the floor" {
  turned = Court { ..stretchy(box(13_000, 10_020, 7900, 4000), 7000, 9000), turns: 1 }
  expect after_snap(turned) == (13_000, 10_000, 8000, 4000)
}

test "a halfway line is matched by stretching twice as far" {
  halved = box(10_000, 12_000, 19_800, 4000, [crosswise(middle(), near(), far())])
  expect after_snap(stretchy(halved, 19_000, 21_000)) == (10_000, 12_000, 20_000, 4000)
}

test "of two lines within reach, the one that shares more wins" {
  others = [box(10_000, 10_000, 1000, 1000), box(10_150, 11_000, 9000, 9000)]
  expect after_snap(box(10_010, 10_500, 4000, 4000), others).0 == 10_150
}

test "a short line isn't shared if that would leave a long one confusingly close" {
  others = [box(9800, 11_000, 1000, 1000), box(4700, 5000, 5000, 15_000)]
  expect after_snap(box(10_000, 10_000, 4000, 4000), others[..1]).0 == 9800
  expect after_snap(box(10_000, 10_000, 4000, 4000), others).0 == 10_000
}

test "equal circles and slanted lines snap too" {
  ringed = box(0, 0, 20_000, 20_000, [circle(10_000, 10_000, 1500)])
  expect after_snap(box(8100, 7900, 4000, 4000, [circle(2000, 2000, 1500)]), [ringed])
    == (8000, 8000, 4000, 4000)
  expect after_snap(box(8100, 7900, 4000, 4000, [circle(2000, 2000, 1400)]), [ringed])
    == (8100, 7900, 4000, 4000)
  slashed = box(0, 0, 20_000, 20_000, [:line(spot(0, 0), spot(20_000, 20_000))])
  small = box(8100, 8000, 4000, 4000, [:line(spot(0, 0), spot(4000, 4000))])
  expect after_snap(small, [slashed]) == (8000, 8000, 4000, 4000)
}

test "a slanted line snaps though no whole move would put it exactly on the other" {
  slashed = box(0, 0, 20_000, 20_000, [:line(spot(9000, 9000), spot(16_000, 12_000))])
  small = box(8010, 8050, 9000, 5000, [:line(spot(1000, 1000), spot(8000, 4000))])

  // It's 106 2/3 mm out across the floor, and 45 5/7 mm out down it.
  expect after_snap(small, [slashed]) == (8117, 8050, 9000, 5000)
}

const ringed_hall = box(1000, 1000, 20_000, 10_000, [circle(10_000, 5000, 1800)])

test "a shared line isn't given up for a circle that the court can't get to" {
  // Its circle is 100 mm out both ways, and its two shared side lines keep it from going down.
  court = box(1000, 1000, 18_000, 10_000, [circle(9900, 4900, 1800)])
  expect after_snap(court, [ringed_hall]) == (1000, 1000, 18_000, 10_000)
}

test "a circle that isn't shared doesn't keep a line from snapping" {
  court = box(1100, 1000, 18_000, 10_000, [circle(9900, 4900, 1800)])
  expect after_snap(court, [ringed_hall]) == (1000, 1000, 18_000, 10_000)
}

test "a court isn't pulled through a wall" {
  expect after_snap(box(50, 12_000, 10_100, 4000)).0 == 50
}

test "a line that's already shared, though a hair out, is left alone" {
  court = box(0, 0, 4000, 4000).moved_to(mm(10_001) - 1, mm(12_000))
  expect snap_among(court, [fixed]) == Snap { court }
}

// A small court, which needs a meter clear all round.
fn neighbor(left: Int, top: Int) -> Court {
  Court {
    ..box(left, top, 1000, 1000),
    name: "Next",
    clear_at_ends: mm(1000),
    clear_at_sides: mm(1000),
  }
}

test "a court that can't snap across the floor still snaps down it" {
  (court, others) = (box(10_100, 10_100, 4000, 4000), [fixed, neighbor(8100, 12_000)])
  expect after_snap(court, others) == (10_100, 10_000, 4000, 4000)
  expect snap_among(court, others).obstacles == [:neighbor("Next")]
}

test "a court isn't stretched into a clear space, and nor is its own stretched through a wall" {
  short = stretchy(box(10_000, 12_000, 9850, 4000), 9000, 11_000)
  expect after_snap(short, [fixed, neighbor(21_000, 13_000)]).2 == 10_000
  expect after_snap(short, [fixed, neighbor(20_999, 13_000)]).2 == 9850
  by_wall = Court {
    ..stretchy(box(10_150, 12_000, 9850, 4000), 9000, 11_000),
    clear_at_ends: mm(10_001),
  }

  expect snap_among(by_wall, [fixed]) == Snap { court: by_wall, obstacles: [:wall] }
}

test "a court that's kept from growing onto both sides still shares one side and a circle" {
  // Each side is 150 mm inside the hall's. The circle is shared by sliding 100 mm left and 150 up,
  // and not by growing.
  center = Spot { along: near(mm(8000)), across: middle(mm(150)) }
  var court = box(3100, 1150, 14_000, 9700, [:arc(Arc { center, radius: mm(500) })])
  court.width.most = mm(10_000)
  hall = box(1000, 1000, 20_000, 10_000, [circle(10_000, 5000, 500)])
  expect after_snap(court, [hall]) == (3100, 1000, 14_000, 10_000)
  expect after_snap(court, [hall, neighbor(8000, 11_850)]) == (3000, 1000, 14_000, 9700)
}

test "a move that ends clear of a neighbor's corner is made" {
  (court, others) = (box(10_100, 9900, 4000, 4000), [fixed, neighbor(8100, 8000)])
  expect after_snap(court, others) == (10_000, 10_000, 4000, 4000)
  expect snap_among(court, others).obstacles.is_empty()
}

test "what's only in the way of a worse move isn't named" {
  others = [
    box(10_000, 10_000, 1000, 1000), box(10_150, 11_000, 9000, 9000), neighbor(8010, 12_000),
  ]
  expect snap_among(box(10_010, 10_500, 4000, 4000), others).obstacles.is_empty()
}

test "a clear space that's already through a wall snaps away from it, but no farther in" {
  (left, snapped) = each((9900, 10_000), (10_100, 10_100))
  expect after_snap(Court { ..box(left, 12_000, 4000, 4000), clear_at_ends: mm(10_101) }).0
    == snapped
}

type Slip = Int where -200 <= it <= 200

test "a near copy of a court becomes that court" (right: Slip, down: Slip, extra: Slip) {
  near_copy = stretchy(box(10_000 + right, 10_000 + down, 10_000 + extra, 8000), 9000, 11_000)
  expect after_snap(near_copy) == (10_000, 10_000, 10_000, 8000)
}

// The court is 10 m long, and has a line at each end and one halfway. Any two of the three have a
// line of another court within reach.
test "a court matches any two lines that are in reach, unless an end would go too far" (
  first: Slip,
  second: Slip,
) {
  (from, to) = each((0, 2), (0, 1), (1, 2))
  turns = each(0, 1, 2, 3)
  places = [10_000 + 5000 * from + first, 10_000 + 5000 * to + second]
  half = (places[1] - places[0]) / (to - from)
  length = (places[1] - places[0]) * 2 / (to - from)
  start = places[0] - half * from
  is_near = (start - 10_000).abs() <= 400 and (start + length - 20_000).abs() <= 400

  halved = box(10_000, 10_000, 10_000, 4000, [crosswise(middle(), near(), far())])
  court = Court { ..stretchy(halved, 9000, 11_000), turns }
  others = places.map(at => if turns % 2 == 0 {
    box(at, 5000, 2000, 15_000)
  } else {
    box(5000, at, 15_000, 2000)
  })

  matched = if turns % 2 == 0 { (start, 10_000) } else { (10_000, start) }
  expect (after_snap(court, others) == (matched.0, matched.1, length, 4000)) == is_near
}

type Tenths = Int where -4 <= it <= 4

// The walls and the court's ends are in steps of 100 mm, so that exact fits and ties are common.
test "a court snaps onto its twin unless a wall is in the way, and then says so" (
  start: Tenths,
  spare: Tenths,
  clear: Tenths,
) {
  (slip, is_upright) = (each(-200, -100, 100, 200), each(false, true))
  (from, room, margin) = (100 * start, 10_000 + 100 * spare, 100 * clear.abs())
  shortfalls =
    [from, from + slip].map(at => (max(0, margin - at), max(0, at + 10_000 + margin - room)))
  (was, now) = (shortfalls[0], shortfalls[1])
  is_held = (was.0 == 0 and now.0 > 0)
    or (was.1 == 0 and now.1 > 0)
    or max(now.0, now.1) > max(was.0, was.1)

  // It's off the floor at one of the other two walls, which makes no difference.
  places = [from, from + slip].map(at => Court {
    ..if is_upright { box(-500, at, 10_000, 4000) } else { box(at, -500, 10_000, 4000) },
    turns: if is_upright { 1 } else { 0 },
    clear_at_ends: mm(margin),
  })

  (court, twin, walls) = (places[0], places[1], Span { from: 0, to: mm(room) })
  tolerance = Tolerance { reach: mm(200), close_distance: mm(200) }
  expect snap(court, [twin], [], [], Rectangle { x: walls, y: walls }, tolerance)
    == if is_held { Snap { court, obstacles: [:wall] } } else { Snap { court: twin } }
}

test "a court isn't put onto a fixture's corner, though its shortfall there would be less" {
  court = Court { ..box(10_100, 9900, 4000, 4000), clear_at_ends: mm(1000) }
  (twin, post) = (court.moved_to(mm(10_000), mm(10_000)), placed(pillar, 9650, 9650))
  expect (post.shortfall(court), post.shortfall(twin)) == (mm(150), mm(50))
  expect snap_among(court, [twin], [post])
    == Snap { court: court.moved_to(mm(10_100), mm(10_000)), obstacles: [:fixture("Pillar")] }
}

test "a court isn't stretched onto a fixture" {
  short = stretchy(box(10_000, 12_000, 9850, 4000), 9000, 11_000)
  (left, length) = each((20_000, 10_000), (19_999, 9850))
  expect snap_among(short, [fixed], [placed(pillar, left, 13_000)]).court.length.size == mm(length)
}

// The pillar is about the court's left end, in steps of 100 mm.
test "a court snaps onto its twin unless a fixture is in the way, and then says so" (
  offset: Tenths,
  clear: Tenths,
  state: State,
) {
  slip = each(-200, -100, 100, 200)
  (edge, margin) = (10_000 + 100 * offset, 100 * clear.abs())
  court = Court { ..box(10_000, 10_000, 4000, 4000), clear_at_ends: mm(margin) }
  twin = Court { ..court, left: mm(10_000 + slip) }
  is_held = edge <= 10_000 and slip < 0 and 10_000 + slip - margin < edge
  expect snap_among(court, [twin], [placed(Fixture { ..pillar, state }, edge - 400, 12_000)])
    == if is_held { Snap { court, obstacles: [:fixture("Pillar")] } } else { Snap { court: twin } }
}

test "a fixture isn't snapped to, and two courts that it blocks still keep their game" {
  (court, others) = (box(10_100, 10_100, 4000, 4000), [fixed, neighbor(8100, 12_000)])
  cover = Fixture { ..placed(pillar, 8000, 10_050), across: mm(3000), down: mm(3000) }
  expect snap_among(court, [], [cover]) == Snap { court }
  expect snap_among(court, others, [cover]) == snap_among(court, others)
}
