// Leaves out the dabs: the pieces of paint beside a break that are too short to be worth taping.
import ./painting { Cut, Line }
import ./span { Span, joined }
import ./stroke { Stroke }
import ./track { Track, arc_length }

pub fn without_dabs(lines: [Line], shortest: Int) -> List<Line> {
  lines.map(line => trimmed(line, lines, shortest))
}

fn trimmed(line: Line, lines: [Line], shortest: Int) -> Line {
  if line.painted.all(span => span.length() >= shortest) { return line }

  // A piece can run on into another of the court's markings, and an arc can be two lines.
  Stroke { rank, figure, track, .. } = line.stroke
  own = lines.filter(it => it.stroke.rank == rank and it.stroke.track == track)
  pieces = joined(own.flat_map(it => it.painted).flat_map(span => laps(track, span)))
  crossings = own.filter(it => it.stroke.figure == figure).flat_map(it => it.crossed)

  var painted = List<Span>(), dabs = List<Cut>()
  for span in line.painted {
    piece = pieces.first_where(it => it.has(span.from)) else panic("paint is in no piece")
    if piece.length() < shortest and court_beside(piece, track, crossings) is some(over) {
      dabs.push(Cut { span, rank: over })
    } else {
      painted.push(span)
    }
  }

  Line { ..line, painted, dabs }
}

// The rank of the highest court that crosses at either end of the piece, if any does.
fn court_beside(piece: Span, track: Track, crossings: [Cut]) -> Int? {
  crossings
    .filter(cut => laps(track, cut.span).any(it => it.has(piece.from - 1) or it.has(piece.to)))
    .map(cut => cut.rank)
    .min()
}

// A span of a ring is also there a lap earlier and a lap later. So what's on either side of the
// point where the ring's measurements start comes together.
fn laps(track: Track, span: Span) -> List<Span> {
  :ring(_, radius) = track else return [span]
  lap = arc_length(radius, 360.0)
  [span.moved(-lap), span, span.moved(lap)]
}
