// Leaves out the dabs: the pieces of paint beside a break that are too short to be worth taping.
import ./painting { Cut, Line, paint }
import ./span { Span, joined }
import ./stroke { Stroke, is_in_rank_order }
import ./ticks { in_mm }
import ./track { Track, arc_length }

pub fn paint_without_dabs(strokes: [Stroke], gap: Int, shortest: Int) -> List<Line> {
  proved require is_in_rank_order(strokes)

  lines = paint(strokes, gap)
  lines.map(line => trimmed(line, lines, shortest))
}

fn trimmed(line: Line, lines: [Line], shortest: Int) -> Line {
  if not line.painted.any(span => is_short(span, shortest)) { return line }

  // A piece can run on into another of the court's markings, and an arc can be two lines.
  Stroke { rank, figure, track, .. } = line.stroke
  own = lines.filter(it => it.stroke.rank == rank and it.stroke.track == track)
  pieces = joined(own.flat_map(it => it.painted).flat_map(span => laps(track, span)))
  crossings = own.filter(it => it.stroke.figure == figure).flat_map(it => it.crossed)

  var painted = List<Span>(), dabs = List<Cut>()
  for span in line.painted {
    piece = pieces.first_where(it => it.has(span.from)) else panic("paint is in no piece")
    if is_short(piece, shortest) and court_beside(piece, track, crossings) is some(over) {
      dabs.push(Cut { span, rank: over })
    } else {
      painted.push(span)
    }
  }

  Line { ..line, painted, dabs }
}

// It's judged to the millimeter, as a tape would. A curve can leave a piece of 99.95 mm.
fn is_short(span: Span, shortest: Int) -> Bool { in_mm(span.length()) < in_mm(shortest) }

// The rank of the highest court that crosses at either end of the piece, if any does.
fn court_beside(piece: Span, track: Track, crossings: [Cut]) -> Int? {
  crossings
    .filter(cut => laps(track, cut.span).any(it => it.has(piece.from - 1) or it.has(piece.to)))
    .map(cut => cut.rank)
    .min()
}

// A span of a ring is also there a lap earlier and a lap later. So what's on either side of the
// point where the ring's measurements start comes together.
fn laps(track: Track, span: Span) -> List<Span> {
  :ring(_, radius) = track else return [span]
  lap = arc_length(radius, 360.0)
  [span.moved(-lap), span, span.moved(lap)]
}
