// Finds the breaks in the painted lines, the courts that made each, and the breaks that are so long
// that nobody could call a ball in or out. It's the last of these steps:
//
// 1. crossing.stet measures where one stroke runs into another.
// 2. painting.stet takes the paint off the lower-ranked stroke there.
// 3. dabs.stet takes out the pieces that this leaves too short.
// 4. Whatever is then neither painted nor shared is bare, and each run of that is one break.
//
// The last two go by a court's whole line, which joints.stet puts together. warnings.stet words the
// long breaks.
import ./geometry { Point }
import ./joints { are_in_line, by_track, laps, runs_along }
import ./painting { Line }
import ./span { Span, joined }
import ./stroke { Stroke }
import ./ticks { mm }

// A place where a figure of the court with this `rank` stops for the court that's ranked `over` it.
// The break may run on into other figures.
pub data Break { rank: Int, figure: Int, over: Int, place: Point }

pub fn breaks_in(lines: [Line]) -> List<Break> {
  by_track(lines).flat_map(parts => breaks_along(parts)).sorted_by(it => (it.rank, it.figure))
}

// Where several courts pass through one break, it's put down to the highest-ranked.
fn breaks_along(parts: [Line]) -> List<Break> {
  runs_along(parts[0].stroke.track, bare_along(parts)).map(span => {
    stroke = first_in(parts, span)
    Break {
      rank: stroke.rank,
      figure: stroke.figure,
      over: causes_of(parts, span).min() else panic("a break has no cause"),
      place: stroke.point_at(span.middle()),
    }
  })
}

// Each whole stretch where the parts of one line are bare, in order.
fn bare_along(parts: [Line]) -> List<Span> {
  claim every at: Int {
    result.any(span => span.has(at)) == parts.any(line => line.is_bare(at))
  }

  claim every span in result { not parts.any(line => line.is_bare(span.to)) }
  claim every later in 0..result.size {
    result[later].from < result[later].to
      and every earlier in 0..later { result[earlier].to < result[later].from }
  }

  joined(parts.flat_map(line => line.bare_spans()))
}

// The stroke of the first part that a break is in.
fn first_in(parts: [Line], span: Span) -> Stroke {
  parts.first_where(line => line.stroke.span.meets(span))?.stroke
    else panic("a break is in no line")
}

// The ranks of the courts that made a break, in any order. One that's across the start of a ring
// has a side at each end of the lap.
fn causes_of(parts: [Line], span: Span) -> List<Int> {
  laps(parts[0].stroke.track, [span]).flat_map(side => causes_within(parts, side))
}

// A stretch can be nothing but a dab, as where the crossing beside that is on the other side of a
// ring's start. It's then put down to the dab's court.
fn causes_within(parts: [Line], stretch: Span) -> List<Int> {
  var ranks = List<Int>()
  for line in parts {
    for cut in line.crossed {
      if cut.span.meets(stretch) { ranks.push(cut.rank) }
    }
  }

  if not ranks.is_empty() { return ranks }
  for line in parts {
    if line.dabs.first_where(it => it.span.meets(stretch)) is some(dab) { return [dab.rank] }
  }

  []
}

const longest_harmless = mm(500)

// The span may run on from `stroke` into later ones. `over` has the ranks of the courts that break
// the line there, with the highest first.
pub data LongBreak { stroke: Stroke, span: Span, over: List<Int> }

// The stroke's court has no paint at this place on its track, for any marking that runs there, and
// uses no other court's.
spec fn is_bare(lines: [Line], stroke: Stroke, at: Int) -> Bool {
  any line in lines { are_in_line(line.stroke, stroke) and line.is_bare(at) }
}

spec fn is_long_and_bare(lines: [Line], stroke: Stroke, stretch: Span) -> Bool {
  stroke.track is :straight(_, _)
    and stretch.to - stretch.from > mm(500)
    and every at in stretch.from..stretch.to { is_bare(lines, stroke, at) }
}

// Each long and bare stretch of the stroke's line is within one of the breaks.
spec fn misses_none(breaks: [LongBreak], lines: [Line], stroke: Stroke) -> Bool {
  every stretch: Span {
    if is_long_and_bare(lines, stroke, stretch) {
      any found in breaks {
        are_in_line(found.stroke, stroke) and found.span.contains(stretch)
      }
    }
  }
}

spec fn is_real(found: LongBreak, lines: [Line]) -> Bool {
  is_long_and_bare(lines, found.stroke, found.span)
    and found.stroke.span.meets(found.span)
    and lines.any(line => line.stroke == found.stroke)
}

spec fn are_apart(a: LongBreak, b: LongBreak) -> Bool {
  not are_in_line(a.stroke, b.stroke) or a.span.to < b.span.from or b.span.to < a.span.from
}

spec fn has_no_repeats(breaks: [LongBreak]) -> Bool {
  every later in 0..breaks.size {
    every earlier in 0..later { are_apart(breaks[earlier], breaks[later]) }
  }
}

// The breaks of over half a meter in straight lines.
pub fn long_breaks(lines: [Line]) -> List<LongBreak> {
  // None is missed or cut short, however many markings it runs through. None is made up, and none
  // is there twice.
  claim every line in lines { misses_none(result, lines, line.stroke) }
  claim every found in result { is_real(found, lines) }
  claim has_no_repeats(result)

  // The page shows only the first few warnings, so the worst come first.
  claim every i in 1..result.size { result[i - 1].span.length() >= result[i].span.length() }

  var breaks = List<LongBreak>()
  whole_lines = by_track(lines)
  for index, parts in whole_lines {
    invariant every done in whole_lines[..index] { misses_none(breaks, lines, done[0].stroke) }
    invariant every found in breaks { is_real(found, lines) }
    invariant every found in breaks {
      every later in whole_lines[index..] { not are_in_line(found.stroke, later[0].stroke) }
    }

    breaks += long_breaks_along(parts)
  }

  breaks.sorted_by(found => (-found.span.length(), found.stroke.rank, found.stroke.figure))
}

fn long_breaks_along(parts: [Line]) -> List<LongBreak> {
  proved require parts.size > 0 and parts.all(line => are_in_line(line.stroke, parts[0].stroke))
  claim misses_none(result, parts, parts[0].stroke)
  claim every found in result { is_real(found, parts) }
  claim has_no_repeats(result)

  if parts[0].stroke.track.is_ring() { return [] }
  bare = bare_along(parts)
  prove every stretch: Span {
    if is_long_and_bare(parts, parts[0].stroke, stretch) {
      bare.any(span => span.contains(stretch))
    }
  } by {
    prove if is_long_and_bare(parts, parts[0].stroke, stretch) {
      bare.any(span => span.has(stretch.from))
    }
  }

  bare.filter(span => span.length() > longest_harmless).map(span => LongBreak {
    stroke: first_in(parts, span),
    span,
    over: Set.of(causes_of(parts, span)).keys().sorted(),
  })
}
