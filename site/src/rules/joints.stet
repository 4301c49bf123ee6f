// Puts a court's line back together, where it was entered as several markings or mirror images.
import ./painting { Line }
import ./span { Span, joined }
import ./stroke { Stroke }

pub spec fn are_in_line(a: Stroke, b: Stroke) -> Bool { a.rank == b.rank and a.track == b.track }

// The parts are all the lines that one court has on one track.
spec fn is_whole(parts: [Line], lines: [Line]) -> Bool {
  parts.size > 0
    and parts.all(line => lines.has(line) and are_in_line(line.stroke, parts[0].stroke))
    and lines.all(line => parts.has(line) or not are_in_line(line.stroke, parts[0].stroke))
}

// Each list has the lines that one court has on one track, in the order of the sheet's rows.
pub fn by_track(lines: [Line]) -> List<List<Line>> {
  claim every parts in result { is_whole(parts, lines) }
  claim every line in lines { result.any(parts => parts.has(line)) }
  claim every later in 0..result.size {
    every earlier in 0..later {
      not are_in_line(result[earlier][0].stroke, result[later][0].stroke)
    }
  }

  lines.group_by(line => (line.stroke.rank, line.stroke.track)).values()
}

// Each whole stretch where the parts of one line are broken, in order.
pub fn gaps_along(parts: [Line]) -> List<Span> {
  claim every at: Int {
    result.any(gap => gap.has(at)) == parts.any(line => line.is_bare(at))
  }

  claim every gap in result { not parts.any(line => line.is_bare(gap.to)) }
  claim every later in 0..result.size {
    result[later].from < result[later].to
      and every earlier in 0..later { result[earlier].to < result[later].from }
  }

  joined(parts.flat_map(line => line.bare_spans()))
}

// The first of the parts that's in one of their gaps.
pub fn first_in(parts: [Line], gap: Span) -> Line {
  parts.first_where(line => line.stroke.span.meets(gap)) else panic("a gap is in no line")
}
