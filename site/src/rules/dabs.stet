// Leaves out the dabs: the pieces of paint beside a break that are too short to be worth taping.
import ./joints { are_in_line, by_track, covers, is_whole, laps, runs_along }
import ./painting { Cut, Line, paint }
import ./span { Span, coverage, joined }
import ./stroke { Stroke, is_in_rank_order }
import ./ticks { in_mm }
import ./track { Track }

// The stroke's court paints this place on the stroke's track, for any of its markings.
spec fn has_own_paint(lines: [Line], stroke: Stroke, at: Int) -> Bool {
  any line in lines {
    line.stroke.rank == stroke.rank
      and line.stroke.track == stroke.track
      and line.painted.any(span => covers(span, stroke.track, at))
  }
}

// A higher-ranked court crosses the stroke's marking at this place.
spec fn is_broken(lines: [Line], stroke: Stroke, at: Int) -> Bool {
  any line in lines {
    line.stroke.rank == stroke.rank
      and line.stroke.track == stroke.track
      and line.stroke.figure == stroke.figure
      and line.crossed.any(cut => covers(cut.span, stroke.track, at))
  }
}

spec fn is_all_paint(lines: [Line], stroke: Stroke, stretch: Span) -> Bool {
  every at in stretch.from..stretch.to { has_own_paint(lines, stroke, at) }
}

spec fn is_piece(lines: [Line], stroke: Stroke, piece: Span) -> Bool {
  is_all_paint(lines, stroke, piece)
    and not has_own_paint(lines, stroke, piece.from - 1)
    and not has_own_paint(lines, stroke, piece.to)
}

// The piece ends at a break, and is the shorter when both lengths are rounded to 80 ticks.
spec fn is_dab(lines: [Line], stroke: Stroke, piece: Span, shortest: Int) -> Bool {
  (piece.to - piece.from + 39) / 80 < (shortest + 39) / 80
    and (is_broken(lines, stroke, piece.from - 1) or is_broken(lines, stroke, piece.to))
}

// The line has lost every dab, and is otherwise as it was.
spec fn is_without_dabs(line: Line, was: Line, lines: [Line], shortest: Int) -> Bool {
  line.stroke == was.stroke
    and line.shared == was.shared
    and line.crossed == was.crossed
    and every piece: Span {
      if is_piece(lines, was.stroke, piece) {
        every at in piece.from..piece.to {
          coverage(line.painted, at)
            == if is_dab(lines, was.stroke, piece, shortest) {
              0
            } else {
              coverage(was.painted, at)
            }
        }
      }
    }
}

spec fn adds_no_paint(line: Line, was: Line) -> Bool {
  every at: Int { coverage(line.painted, at) <= coverage(was.painted, at) }
}

spec fn keeps_long_stretches(line: Line, was: Line, lines: [Line], shortest: Int) -> Bool {
  every stretch: Span {
    if stretch.to - stretch.from >= shortest and is_all_paint(lines, was.stroke, stretch) {
      every at in stretch.from..stretch.to {
        coverage(line.painted, at) == coverage(was.painted, at)
      }
    }
  }
}

spec fn is_never_crossed(lines: [Line], stroke: Stroke) -> Bool {
  every line in lines {
    line.stroke.rank != stroke.rank
      or line.stroke.figure != stroke.figure
      or line.crossed.is_empty()
  }
}

pub fn paint_without_dabs(strokes: [Stroke], gap: Int, shortest: Int) -> List<Line> {
  proved require is_in_rank_order(strokes)

  // The top court's lines are still whole, however short they are.
  claim result.size == strokes.size
  claim every i in 0..result.size {
    every at: Int {
      if strokes[i].rank == strokes[0].rank
          and strokes[i].span.has(at)
          and coverage(result[i].painted, at) == 0 {
        strokes[..i].any(
          own => own.rank == strokes[0].rank and own.track == strokes[i].track and own.span.has(at)
        )
      }
    }
  }

  without_dabs(paint(strokes, gap), shortest)
}

fn without_dabs(lines: [Line], shortest: Int) -> List<Line> {
  claim result.size == lines.size
  claim every i, was in lines { is_without_dabs(result[i], was, lines, shortest) }

  claim every i, was in lines { adds_no_paint(result[i], was) }
  claim every i, was in lines { keeps_long_stretches(result[i], was, lines, shortest) }
  claim every i, was in lines {
    if shortest == 0 { result[i] == was }
  }

  // A marking that nothing crosses keeps its paint, however short it is.
  claim every i, was in lines {
    if is_never_crossed(lines, was.stroke) { result[i].painted == was.painted }
  }

  whole_lines = by_track(lines)
  List.filled_by(lines.size, index => trimmed(lines[index], lines, whole_lines, shortest))
}

// `whole_lines` has the same lines as `lines`, gathered by `by_track`.
fn trimmed(line: Line, lines: [Line], whole_lines: [List<Line>], shortest: Int) -> Line {
  proved require lines.has(line) and whole_lines.all(parts => is_whole(parts, lines))
  claim is_without_dabs(result, line, lines, shortest)
  claim adds_no_paint(result, line)
  claim keeps_long_stretches(result, line, lines, shortest)
  claim if shortest == 0 { result == line }
  claim if is_never_crossed(lines, line.stroke) { result.painted == line.painted }

  if not line.painted.any(span => is_short(span, shortest)) { return line }
  parts = whole_lines.first_where(it => it.has(line)) else panic("a line is on no track")
  pieces = pieces_along(parts, line.stroke)

  // The lines of other courts and other tracks have no say in what's a piece, or a dab.
  prove every piece in pieces { is_piece(lines, line.stroke, piece) }
  prove every piece in pieces {
    is_dab(parts, line.stroke, piece, shortest) == is_dab(lines, line.stroke, piece, shortest)
  }

  var painted = List<Span>(), dabs = List<Cut>()
  for span in line.painted {
    piece = pieces.first_where(it => it.has(span.from)) else panic("paint is in no piece")
    if is_short(piece, shortest) and court_beside(parts, line.stroke, piece) is some(rank) {
      dabs.push(Cut { span, rank })
    } else {
      painted.push(span)
    }
  }

  Line { ..line, painted, dabs }
}

// It's judged to the millimeter, as a tape would. A curve can leave a piece of 99.95 mm.
fn is_short(span: Span, shortest: Int) -> Bool { in_mm(span.length()) < in_mm(shortest) }

// A piece can run on from one part into another.
fn pieces_along(parts: [Line], stroke: Stroke) -> List<Span> {
  proved require parts.all(it => are_in_line(it.stroke, stroke))
  claim every piece in result { is_piece(parts, stroke, piece) }

  joined(laps(stroke.track, parts.flat_map(line => line.painted)))
}

// The rank of the highest court that crosses the stroke's marking at an end of the piece. A marking
// is two parts if it's an arc across the start of its ring.
fn court_beside(parts: [Line], stroke: Stroke, piece: Span) -> Int? {
  proved require parts.all(it => are_in_line(it.stroke, stroke))
  claim (result is not none)
    == (is_broken(parts, stroke, piece.from - 1) or is_broken(parts, stroke, piece.to))

  ends = ticks_beside(piece, stroke.track)
  var ranks = List<Int>()
  for index, line in parts {
    invariant ranks.is_empty()
      == not (is_broken(parts[..index], stroke, piece.from - 1)
        or is_broken(parts[..index], stroke, piece.to))

    if line.stroke.figure != stroke.figure { continue }
    ranks += line.crossed.filter(cut => ends.any(at => cut.span.has(at))).map(cut => cut.rank)
  }

  ranks.min()
}

// The tick before the piece and the one after it, in each lap.
fn ticks_beside(piece: Span, track: Track) -> List<Int> {
  claim every span: Span {
    result.any(at => span.has(at))
      == (covers(span, track, piece.from - 1) or covers(span, track, piece.to))
  }

  copies = laps(track, [piece])
  copies.map(it => it.from - 1) + copies.map(it => it.to)
}

// How many pieces are dabs. One counts though a marking in it may still be painted as a stub.
pub fn dab_count(lines: [Line]) -> Int { by_track(lines).sum(parts => dabs_along(parts)) }

fn dabs_along(parts: [Line]) -> Int {
  dabs = parts.flat_map(line => line.dabs.map(dab => dab.span))
  if dabs.is_empty() { return 0 }
  track = parts[0].stroke.track
  left_out = laps(track, dabs)
  pieces = runs_along(track, parts.flat_map(line => line.painted) + dabs)
  pieces.count(piece => left_out.any(it => it.meets(piece)))
}
