import ./court { Court }
import ./marking { Arc, Shape, Spot, near }
import ./parallels { close_pairs }
import ./samples { box, circle, spot }
import ./stroke { strokes_of }
import ./ticks { in_mm, millimeter, mm, sixteenth }

fn painted(courts: [Court], rank: Int, figure: Int) -> List<(Int, Int)> {
  paint(strokes_of(courts), mm(20))
    .filter(line => line.stroke.rank == rank and line.stroke.figure == figure)
    .flat_map(line => line.painted.map(span => (in_mm(span.from), in_mm(span.to))))
}

test "the lower-ranked line breaks at a crossing, whichever court that is" {
  (wide, tall) = (box(0, 2000, 9000, 2000), box(3000, 0, 2000, 6000))
  expect painted([wide, tall], 0, 0) == [(0, 9000)]
  expect painted([wide, tall], 1, 2) == [(0, 1955), (2045, 3955), (4045, 6000)]
  expect painted([tall, wide], 0, 2) == [(0, 6000)]
  expect painted([tall, wide], 1, 0) == [(0, 2955), (3045, 4955), (5045, 9000)]
}

test "a shared stretch is painted by the higher-ranked court alone" {
  courts = [box(0, 0, 6000, 3000), box(4000, 0, 6000, 4000)]
  expect painted(courts, 0, 0) == [(0, 6000)]
  expect painted(courts, 1, 0) == [(6045, 10_000)]
}

// The millimeters that a third court's 50 mm line loses on its way down across y = 2 m. There a
// line of 80 mm runs from x = 1 m to 9 m, on one of 50 mm that runs from 3 m to 6 m.
fn break_at(x: Int, lean: Int) -> Int {
  courts = [
    box(0, 0, 10_000, 5000, [:line(spot(3000, 2000), spot(6000, 2000))]),
    Court {
      ..box(0, 0, 10_000, 5000, [:line(spot(1000, 2000), spot(9000, 2000))]),
      line_width: mm(80),
    },
    box(0, 0, 10_000, 5000, [:line(spot(x - lean, 1000), spot(x + lean, 3000))]),
  ]

  spans = paint(strokes_of(courts), mm(20)).last()?.painted else panic("no lines")
  if spans.size == 1 { 0 } else { in_mm(spans[1].from - spans[0].to) }
}

// The gap and half the third line's width reach 45 mm. The wide line has no squared end where it's
// cut, and one of 40 mm where it really ends.
test "a wider line's own width counts again beyond the stretch that it shares" {
  lean = each(0, 1)
  expect [913, 917, 2000, 3043, 3047, 4500, 5953, 5957, 8000, 9083, 9087].map(
    x => break_at(x, lean)
  ) == [0, 120, 120, 120, 90, 90, 90, 120, 120, 120, 0]
}

test "a wide circle on a narrow one breaks a line at the narrow one's width" {
  narrow = box(0, 0, 10_000, 10_000, [circle(5000, 5000, 2000)])
  wide = Court { ..narrow, line_width: mm(150) }
  crossing = box(0, 0, 10_000, 10_000, [:line(spot(5000, 1000), spot(5000, 5000))])
  expect painted([narrow, wide, crossing], 2, 4) == [(1000, 2955), (3045, 5000)]
  expect painted([wide, narrow, crossing], 2, 4) == [(1000, 2905), (3095, 5000)]
}

test "three courts in the same place take the paint of one" {
  court = box(0, 0, 6000, 3000, [circle(3000, 1500, 1000)])
  lines = paint(strokes_of([court, court, court]), mm(20))
  expect in_mm(lines.sum(line => line.painted_length())) == 18_000 + 6283
  expect in_mm(lines.sum(line => line.shared_length())) == 2 * (18_000 + 6283)
}

test "lines and circles are shared if they're under a millimeter apart, and not at one" {
  court = box(0, 0, 6000, 3000, [circle(3000, 1500, 1000)])
  for (apart, shared) in [(millimeter - 1, 5), (millimeter, 0)] {
    lines = paint(strokes_of([court, court.moved_to(apart, -apart)]), 0)
    expect lines.count(line => not line.shared.is_empty()) == shared
  }
}

test "of three lines in a row, the last is flagged if it's a millimeter from the first" {
  // The third is 0.6 mm from the second, but that has been moved onto the first.
  courts = [box(0, 0, 1000, 1000), box(0, 3000, 4000, 4000), box(0, 2000, 6000, 6000)]
  strokes =
    strokes_of(List.filled_by(3, rank => courts[rank].moved_to(48 * rank, courts[rank].top)))
  lefts = strokes.filter(stroke => stroke.figure == 2).map(stroke => stroke.point_at(0).x)
  expect lefts == [0, 0, 96]
  expect close_pairs(strokes, 0).map(it => (it.stroke.rank, it.other.rank, it.apart))
    == [(2, 1, 96)]
}

test "slants that are a hair off parallel aren't shared, but one is painted and they're flagged" {
  slant = Shape.line(spot(1000, 1000), spot(5000, 4000))
  askew = Shape.line(spot(1000, 1000), Spot { along: near(mm(5000) + 1), across: near(mm(4000)) })
  courts = [box(0, 0, 6000, 6000, [slant]), box(0, 0, 6000, 6000, [askew])]
  expect painted(courts, 0, 4) == [(1400, 6400)] and painted(courts, 1, 4).is_empty()
  expect close_pairs(strokes_of(courts), 0).size == 1
}

test "a six-foot circle is the same as one that was rounded to 1,829 mm" {
  exact = Shape.arc(Arc { center: spot(3000, 3000), radius: 72 * 16 * sixteenth })
  circles = each([exact, circle(3000, 3000, 1829)], [circle(3000, 3000, 1829), exact])
  expect painted(circles.map(shape => box(0, 0, 6000, 6000, [shape])), 1, 4).is_empty()
}

test "a court's own lines don't break each other" {
  court = box(0, 0, 6000, 3000, [circle(3000, 0, 1000)])
  expect painted([court], 0, 4) == [(0, 6283)]
}
