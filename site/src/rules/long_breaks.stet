// Finds where a straight line loses so much paint at once that nobody could call a ball in or out.
import ./joints { are_in_line, by_track, first_in, gaps_along }
import ./painting { Line }
import ./span { Span }
import ./stroke { Stroke }
import ./ticks { mm }

const longest_harmless = mm(500)

// The span may run on from `stroke` into later ones. `over` has the ranks of the courts that break
// the line there, with the highest first.
pub data LongBreak { stroke: Stroke, span: Span, over: List<Int> }

// The stroke's court has no paint at this place on its track, for any marking that runs there, and
// uses no other court's.
spec fn is_bare(lines: [Line], stroke: Stroke, at: Int) -> Bool {
  any line in lines { are_in_line(line.stroke, stroke) and line.is_bare(at) }
}

spec fn is_long_and_bare(lines: [Line], stroke: Stroke, stretch: Span) -> Bool {
  stroke.track is :straight(_, _)
    and stretch.to - stretch.from > mm(500)
    and every at in stretch.from..stretch.to { is_bare(lines, stroke, at) }
}

// Each long and bare stretch of the stroke's line is within one of the breaks.
spec fn misses_none(breaks: [LongBreak], lines: [Line], stroke: Stroke) -> Bool {
  every stretch: Span {
    if is_long_and_bare(lines, stroke, stretch) {
      any found in breaks {
        are_in_line(found.stroke, stroke) and found.span.contains(stretch)
      }
    }
  }
}

spec fn is_real(found: LongBreak, lines: [Line]) -> Bool {
  is_long_and_bare(lines, found.stroke, found.span)
    and found.stroke.span.meets(found.span)
    and lines.any(line => line.stroke == found.stroke)
}

spec fn are_apart(a: LongBreak, b: LongBreak) -> Bool {
  not are_in_line(a.stroke, b.stroke) or a.span.to < b.span.from or b.span.to < a.span.from
}

spec fn has_no_repeats(breaks: [LongBreak]) -> Bool {
  every later in 0..breaks.size {
    every earlier in 0..later { are_apart(breaks[earlier], breaks[later]) }
  }
}

pub fn long_breaks(lines: [Line]) -> List<LongBreak> {
  // None is missed or cut short, however many markings it runs through. None is made up, and none
  // is there twice.
  claim every line in lines { misses_none(result, lines, line.stroke) }
  claim every found in result { is_real(found, lines) }
  claim has_no_repeats(result)

  // The page shows only the first few warnings, so the worst come first.
  claim every i in 1..result.size { result[i - 1].span.length() >= result[i].span.length() }

  var breaks = List<LongBreak>()
  whole_lines = by_track(lines)
  for index, parts in whole_lines {
    invariant every done in whole_lines[..index] { misses_none(breaks, lines, done[0].stroke) }
    invariant every found in breaks { is_real(found, lines) }
    invariant every found in breaks {
      every later in whole_lines[index..] { not are_in_line(found.stroke, later[0].stroke) }
    }

    breaks += long_breaks_along(parts)
  }

  breaks.sorted_by(found => (-found.span.length(), found.stroke.rank, found.stroke.figure))
}

fn long_breaks_along(parts: [Line]) -> List<LongBreak> {
  proved require parts.size > 0 and parts.all(line => are_in_line(line.stroke, parts[0].stroke))
  claim misses_none(result, parts, parts[0].stroke)
  claim every found in result { is_real(found, parts) }
  claim has_no_repeats(result)

  if parts[0].stroke.track.is_ring() { return [] }
  gaps = gaps_along(parts)
  prove every stretch: Span {
    if is_long_and_bare(parts, parts[0].stroke, stretch) { gaps.any(gap => gap.contains(stretch)) }
  } by {
    prove if is_long_and_bare(parts, parts[0].stroke, stretch) {
      gaps.any(gap => gap.has(stretch.from))
    }
  }

  gaps.filter(span => span.length() > longest_harmless).map(span => {
    ranks =
      parts.flat_map(line => line.crossed.filter(cut => cut.span.meets(span)).map(cut => cut.rank))
    LongBreak { stroke: first_in(parts, span).stroke, span, over: Set.of(ranks).keys().sorted() }
  })
}
