// Puts a court's line back together at its joints. There's one wherever two of its markings or
// mirror images run on from each other, and one where a ring's measurements start.
import ./painting { Line }
import ./span { Span, joined }
import ./stroke { Stroke }
import ./track { Track, arc_length }
import ./vector { full_turn }

pub spec fn are_in_line(a: Stroke, b: Stroke) -> Bool { a.rank == b.rank and a.track == b.track }

// The parts are all the lines that one court has on one track.
pub spec fn is_whole(parts: [Line], lines: [Line]) -> Bool {
  parts.size > 0
    and parts.all(line => lines.has(line) and are_in_line(line.stroke, parts[0].stroke))
    and lines.all(line => parts.has(line) or not are_in_line(line.stroke, parts[0].stroke))
}

// Each list has the lines that one court has on one track, in the order of the sheet's rows.
pub fn by_track(lines: [Line]) -> List<List<Line>> {
  claim every parts in result { is_whole(parts, lines) }
  claim every line in lines { result.any(parts => parts.has(line)) }
  claim every later in 0..result.size {
    every earlier in 0..later {
      not are_in_line(result[earlier][0].stroke, result[later][0].stroke)
    }
  }

  lines.group_by(line => (line.stroke.rank, line.stroke.track)).values()
}

// The ticks in one lap of a ring, or 0 on a straight track. It doesn't call `arc_length`, which can
// panic, and the 1.0 is that function's share of a turn.
spec fn lap_of(track: Track) -> Int {
  opaque
  :ring(_, radius) = track else return 0
  (F64(radius) * full_turn * 1.0).round().to_int() else 0
}

// The span has this place on the track, which on a ring may be given a lap early or late.
pub spec fn covers(span: Span, track: Track, at: Int) -> Bool {
  lap = lap_of(track)
  span.from <= at < span.to or span.from <= at + lap < span.to or span.from <= at - lap < span.to
}

// The spans of a ring are also there a lap earlier and a lap later. So what's on either side of the
// point where the ring's measurements start comes together.
pub fn laps(track: Track, spans: [Span]) -> List<Span> {
  claim every at: Int {
    result.any(it => it.has(at)) == spans.any(it => covers(it, track, at))
  }

  claim not spans.any(it => covers(it, track, Int.min_value() - 1))

  :ring(_, radius) = track else return spans
  lap = arc_length(radius, 360.0)
  spans.map(it => it.moved(-lap)) + spans + spans.map(it => it.moved(lap))
}

// Each unbroken run that the spans make, once and in order. A run that's across the start of a ring
// begins before 0.
pub fn runs_along(track: Track, spans: [Span]) -> List<Span> {
  runs = joined(laps(track, spans))
  :ring(_, radius) = track else return runs
  lap = Span { from: 0, to: arc_length(radius, 360.0) }
  if runs.any(run => run.contains(lap)) { [lap] } else { runs.filter(run => lap.has(run.to - 1)) }
}
