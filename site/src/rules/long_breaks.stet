// Finds where a straight line loses so much paint at once that nobody could call a ball in or out.
import ./painting { Line }
import ./span { Span }
import ./stroke { Stroke }
import ./ticks { mm }

const longest_harmless = mm(500)

// `over` has the ranks of the courts that break the stroke in this span, with the highest first.
pub data LongBreak { stroke: Stroke, span: Span, over: List<Int> }

// It's over half a meter of a straight line, where it has no paint and uses no other line's.
spec fn is_long_and_bare(line: Line, stretch: Span) -> Bool {
  line.stroke.track is :straight(_, _)
    and stretch.to - stretch.from > mm(500)
    and every at in stretch.from..stretch.to { line.is_bare(at) }
}

pub fn long_breaks(lines: [Line]) -> List<LongBreak> {
  // None is missed, and none is made up.
  claim every line in lines {
    every stretch: Span {
      if is_long_and_bare(line, stretch) {
        any found in result { found.stroke == line.stroke and found.span.contains(stretch) }
      }
    }
  }

  claim every found in result {
    any line in lines {
      found.stroke == line.stroke and is_long_and_bare(line, found.span)
    }
  }

  // The page shows only the first few warnings, so the worst come first.
  claim every i in 1..result.size { result[i - 1].span.length() >= result[i].span.length() }

  lines.flat_map(long_breaks_in).sorted_by(found => -found.span.length())
}

fn long_breaks_in(line: Line) -> List<LongBreak> {
  claim every stretch: Span {
    if is_long_and_bare(line, stretch) { result.any(found => found.span.contains(stretch)) }
  }

  claim every found in result {
    found.stroke == line.stroke and is_long_and_bare(line, found.span)
  }

  if line.stroke.track.is_ring() { return [] }
  line.gaps().filter(span => span.length() > longest_harmless).map(span => {
    ranks = line.crossed.filter(cut => cut.span.meets(span)).map(cut => cut.rank)
    LongBreak { stroke: line.stroke, span, over: Set.of(ranks).keys().sorted() }
  })
}
