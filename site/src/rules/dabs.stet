// Leaves out the dabs: the pieces of paint beside a break that are too short to be worth taping.
import ./joints { by_track, covers, laps, runs_along }
import ./painting { Cut, Line, paint }
import ./span { Span, coverage, joined }
import ./stroke { Stroke, is_in_rank_order }
import ./ticks { in_mm }
import ./track { Track }

// The stroke's court paints this place on the stroke's track, for any of its markings.
spec fn has_own_paint(lines: [Line], stroke: Stroke, at: Int) -> Bool {
  any line in lines {
    line.stroke.rank == stroke.rank
      and line.stroke.track == stroke.track
      and line.painted.any(span => covers(span, stroke.track, at))
  }
}

// A higher-ranked court crosses the stroke's marking at this place.
spec fn is_broken(lines: [Line], stroke: Stroke, at: Int) -> Bool {
  any line in lines {
    line.stroke.rank == stroke.rank
      and line.stroke.track == stroke.track
      and line.stroke.figure == stroke.figure
      and line.crossed.any(cut => covers(cut.span, stroke.track, at))
  }
}

spec fn is_all_paint(lines: [Line], stroke: Stroke, stretch: Span) -> Bool {
  every at in stretch.from..stretch.to { has_own_paint(lines, stroke, at) }
}

spec fn is_piece(lines: [Line], stroke: Stroke, piece: Span) -> Bool {
  is_all_paint(lines, stroke, piece)
    and not has_own_paint(lines, stroke, piece.from - 1)
    and not has_own_paint(lines, stroke, piece.to)
}

// The piece ends at a break, and is the shorter when both lengths are rounded to 80 ticks.
spec fn is_dab(lines: [Line], stroke: Stroke, piece: Span, shortest: Int) -> Bool {
  (piece.to - piece.from + 39) / 80 < (shortest + 39) / 80
    and (is_broken(lines, stroke, piece.from - 1) or is_broken(lines, stroke, piece.to))
}

// The line has lost every dab, and is otherwise as it was.
spec fn is_without_dabs(line: Line, was: Line, lines: [Line], shortest: Int) -> Bool {
  line.stroke == was.stroke
    and line.shared == was.shared
    and line.crossed == was.crossed
    and every piece: Span {
      if is_piece(lines, was.stroke, piece) {
        every at in piece.from..piece.to {
          coverage(line.painted, at)
            == if is_dab(lines, was.stroke, piece, shortest) {
              0
            } else {
              coverage(was.painted, at)
            }
        }
      }
    }
}

spec fn adds_no_paint(line: Line, was: Line) -> Bool {
  every at: Int { coverage(line.painted, at) <= coverage(was.painted, at) }
}

spec fn keeps_long_stretches(line: Line, was: Line, lines: [Line], shortest: Int) -> Bool {
  every stretch: Span {
    if stretch.to - stretch.from >= shortest and is_all_paint(lines, was.stroke, stretch) {
      every at in stretch.from..stretch.to {
        coverage(line.painted, at) == coverage(was.painted, at)
      }
    }
  }
}

spec fn is_never_crossed(lines: [Line], stroke: Stroke) -> Bool {
  every line in lines {
    line.stroke.rank != stroke.rank
      or line.stroke.figure != stroke.figure
      or line.crossed.is_empty()
  }
}

pub fn paint_without_dabs(strokes: [Stroke], gap: Int, shortest: Int) -> List<Line> {
  proved require is_in_rank_order(strokes)

  // The top court's lines are still whole, however short they are.
  claim result.size == strokes.size
  claim every i in 0..result.size {
    every at: Int {
      if strokes[i].rank == strokes[0].rank
          and strokes[i].span.has(at)
          and coverage(result[i].painted, at) == 0 {
        strokes[..i].any(
          own => own.rank == strokes[0].rank and own.track == strokes[i].track and own.span.has(at)
        )
      }
    }
  }

  without_dabs(paint(strokes, gap), shortest)
}

fn without_dabs(lines: [Line], shortest: Int) -> List<Line> {
  claim result.size == lines.size
  claim every i, was in lines { is_without_dabs(result[i], was, lines, shortest) }

  claim every i, was in lines { adds_no_paint(result[i], was) }
  claim every i, was in lines { keeps_long_stretches(result[i], was, lines, shortest) }
  claim every i, was in lines {
    if shortest == 0 { result[i] == was }
  }

  // A marking that nothing crosses keeps its paint, however short it is.
  claim every i, was in lines {
    if is_never_crossed(lines, was.stroke) { result[i].painted == was.painted }
  }

  List.filled_by(lines.size, index => trimmed(lines[index], lines, shortest))
}

fn trimmed(line: Line, lines: [Line], shortest: Int) -> Line {
  proved require lines.has(line)
  claim is_without_dabs(result, line, lines, shortest)
  claim adds_no_paint(result, line)
  claim keeps_long_stretches(result, line, lines, shortest)
  claim if shortest == 0 { result == line }
  claim if is_never_crossed(lines, line.stroke) { result.painted == line.painted }

  if not line.painted.any(span => is_short(span, shortest)) { return line }
  pieces = pieces_along(lines, line.stroke)
  var painted = List<Span>(), dabs = List<Cut>()
  for span in line.painted {
    piece = pieces.first_where(it => it.has(span.from)) else panic("paint is in no piece")
    if is_short(piece, shortest) and court_beside(lines, line.stroke, piece) is some(rank) {
      dabs.push(Cut { span, rank })
    } else {
      painted.push(span)
    }
  }

  Line { ..line, painted, dabs }
}

// It's judged to the millimeter, as a tape would. A curve can leave a piece of 99.95 mm.
fn is_short(span: Span, shortest: Int) -> Bool { in_mm(span.length()) < in_mm(shortest) }

// A piece can run on into another of the court's markings, and an arc can be two lines.
fn pieces_along(lines: [Line], stroke: Stroke) -> List<Span> {
  claim every piece in result { is_piece(lines, stroke, piece) }

  var spans = List<Span>()
  for index, line in lines {
    invariant every at: Int {
      spans.any(it => it.has(at)) == has_own_paint(lines[..index], stroke, at)
    }

    // A piece could start at the least Int, and `every at` doesn't reach the tick before that.
    invariant not has_own_paint(lines[..index], stroke, Int.min_value() - 1)

    if line.stroke.rank == stroke.rank and line.stroke.track == stroke.track {
      spans += laps(stroke.track, line.painted)
    }
  }

  joined(spans)
}

// The rank of the highest court that crosses the stroke's marking at an end of the piece.
fn court_beside(lines: [Line], stroke: Stroke, piece: Span) -> Int? {
  claim (result is not none)
    == (is_broken(lines, stroke, piece.from - 1) or is_broken(lines, stroke, piece.to))

  Stroke { rank, figure, track, .. } = stroke
  var ranks = List<Int>()
  for index, line in lines {
    invariant ranks.is_empty()
      == not (is_broken(lines[..index], stroke, piece.from - 1)
        or is_broken(lines[..index], stroke, piece.to))

    if line.stroke.rank == rank and line.stroke.figure == figure and line.stroke.track == track {
      ranks += line.crossed.filter(cut => is_beside(cut.span, piece, track)).map(cut => cut.rank)
    }
  }

  ranks.min()
}

fn is_beside(span: Span, piece: Span, track: Track) -> Bool {
  claim result == (covers(span, track, piece.from - 1) or covers(span, track, piece.to))

  laps(track, [span]).any(it => it.has(piece.from - 1) or it.has(piece.to))
}

// How many pieces are dabs. One counts though a marking in it may still be painted as a stub.
pub fn dab_count(lines: [Line]) -> Int {
  by_track(lines).sum(parts => {
    track = parts[0].stroke.track
    dabs = parts.flat_map(line => line.dabs).map(dab => dab.span)
    pieces = runs_along(track, parts.flat_map(line => line.painted) + dabs)

    pieces.count(piece => laps(track, dabs).any(dab => dab.meets(piece)))
  })
}
