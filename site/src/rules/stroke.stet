// The lines that the courts ask for, each as a span of a track, before any is shared or broken.
import ./court { Court, LineWidth }
import ./geometry { Point, Rectangle, length_limit }
import ./marking { Arc, Shape, Sweep, smallest_radius }
import ./span { Span }
import ./ticks { millimeter }
import ./track { Track, arc_length, are_one_line }
import ./vector { full_turn }

part proofs/stroke

pub data Stroke {
  // The position of its court in the list of courts, where 0 outranks all the others.
  rank: Int,
  // The position of its figure among that court's.
  figure: Int,
  track: Track,
  span: Span,
  width: LineWidth,
  // The box around its center line, to the nearest tick.
  bounds: Rectangle,
  // A part of a stroke may start or stop short of the figure's own ends.
  is_cut_at_start: Bool = false,
  is_cut_at_end: Bool = false,
}

pub fn Stroke.is_near(self, other: Stroke, distance: Int) -> Bool {
  @bounds.widened(distance + @width).meets(other.bounds.widened(distance + other.width))
}

// It keeps the whole stroke's bounds.
pub fn Stroke.part(self, span: Span) -> Stroke {
  Stroke {
    ..self,
    span,
    is_cut_at_start: @is_cut_at_start or span.from != @span.from,
    is_cut_at_end: @is_cut_at_end or span.to != @span.to,
  }
}

// A straight line's paint goes past each of its own ends by half its width, which squares off its
// corners. It stops dead where it's cut.
pub fn Stroke.squared_off(self) -> Span {
  overhang = if @track.is_ring() { 0 } else { @width / 2 }
  Span {
    from: if @is_cut_at_start { @span.from } else { @span.from - overhang },
    to: if @is_cut_at_end { @span.to } else { @span.to + overhang },
  }
}

pub fn Stroke.point_at(self, along: Int) -> Point { @track.point_at(F64(along)).rounded() }

pub spec fn is_in_rank_order(strokes: [Stroke]) -> Bool {
  every i in 0..strokes.size {
    every j in 0..i { strokes[j].rank <= strokes[i].rank }
  }
}

// The stroke is on the shape's own track, or under a millimeter from it, and is one of its spans.
spec fn follows(stroke: Stroke, court: Court, shape: Shape) -> Bool {
  own = own_track(court, shape) else return false
  are_one_line(stroke.track, own)
    and spans_on(stroke.track, court, shape).has(stroke.span)
    and stroke.width == court.line_width
}

// Every span of the shape is among the strokes, unless it's a line with no length.
spec fn is_drawn(strokes: [Stroke], rank: Int, figure: Int, court: Court, shape: Shape) -> Bool {
  own_track(court, shape) is none or any stroke in strokes {
    stroke.rank == rank
      and stroke.figure == figure
      and every span in spans_on(stroke.track, court, shape) {
        any part in strokes {
          part.rank == rank
            and part.figure == figure
            and part.track == stroke.track
            and part.span == span
        }
      }
  }
}

spec fn follows_its_figure(stroke: Stroke, courts: [Court]) -> Bool {
  court = courts.get(stroke.rank) else return false
  figure = court.figures().get(stroke.figure) else return false
  follows(stroke, court, figure.shape)
}

spec fn have_separate_tracks(strokes: [Stroke]) -> Bool {
  every a in strokes {
    every b in strokes { a.track == b.track or not are_one_line(a.track, b.track) }
  }
}

// The stroke has the first track that's one line with `own`.
spec fn has_first_track(stroke: Stroke, own: Track, strokes: [Stroke]) -> Bool {
  any first in 0..strokes.size {
    strokes[first].track == stroke.track
      and are_one_line(stroke.track, own)
      and every before in 0..first { not are_one_line(strokes[before].track, own) }
  }
}

// The track that a stroke's figure would have if it were alone on the floor.
spec fn entered_track(stroke: Stroke, courts: [Court]) -> Track? {
  court = try courts.get(stroke.rank)
  own_track(court, (try court.figures().get(stroke.figure)).shape)
}

pub fn strokes_of(courts: [Court]) -> List<Stroke> {
  claim is_in_rank_order(result)

  // No figure is dropped, and no stroke is made up.
  claim every rank, court in courts {
    every figure, drawn in court.figures() { is_drawn(result, rank, figure, court, drawn.shape) }
  }

  claim every stroke in result { follows_its_figure(stroke, courts) }

  // No two tracks are so near that they'd be one line.
  claim have_separate_tracks(result)

  // Figures on one line get one track. So do two that are under a millimeter apart, unless there's
  // a track that near to just one of them: three in a row can't all be moved by so little.
  claim every a in result {
    every b in result {
      if entered_track(a, courts) is some(own)
          and entered_track(b, courts) is some(other)
          and are_one_line(own, other) {
        a.track == b.track
          or result.any(third => are_one_line(third.track, own) != are_one_line(third.track, other))
      }
    }
  }

  var strokes = List<Stroke>()
  for rank, court in courts {
    invariant is_in_rank_order(strokes) and every stroke in strokes { stroke.rank < rank }
    invariant every done in 0..rank {
      every figure, drawn in courts[done].figures() {
        is_drawn(strokes, done, figure, courts[done], drawn.shape)
      }
    }

    invariant every stroke in strokes {
      entered_track(stroke, courts) is some(own) and has_first_track(stroke, own, strokes)
    }

    add_court(edit strokes, rank, court)
  }

  strokes
}

// Adds a court's strokes after those of the higher-ranked courts, which it leaves as they were.
fn add_court(edit strokes: List<Stroke>, rank: Int, court: Court) {
  proved require have_separate_tracks(strokes)
  claim have_separate_tracks(strokes)
  claim strokes.size >= old strokes.size
    and every i in 0..old strokes.size { strokes[i] == (old strokes)[i] }
  claim every i in old strokes.size..strokes.size {
    strokes[i].rank == rank
      and court.figures().get(strokes[i].figure) is some(drawn)
      and follows(strokes[i], court, drawn.shape)
      and own_track(court, drawn.shape) is some(own)
      and has_first_track(strokes[i], own, strokes)
  }

  claim every figure, drawn in court.figures() {
    is_drawn(strokes, rank, figure, court, drawn.shape)
  }

  for figure, drawn in court.figures() {
    strokes += strokes_for_figure(strokes, rank, figure, court, drawn.shape)
  }
}

fn strokes_for_figure(
  earlier: [Stroke],
  rank: Int,
  figure: Int,
  court: Court,
  shape: Shape,
) -> List<Stroke> {
  proved require have_separate_tracks(earlier)
  claim have_separate_tracks(earlier + result)
  claim every stroke in result {
    stroke.rank == rank and stroke.figure == figure and follows(stroke, court, shape)
  }

  claim is_drawn(result, rank, figure, court, shape)
  claim every stroke in result {
    own_track(court, shape) is some(own) and has_first_track(stroke, own, earlier + result)
  }

  track = merged(own_track(court, shape) else return [], earlier)
  spans_on(track, court, shape).map(span => Stroke {
    rank,
    figure,
    track,
    span,
    width: court.line_width,
    bounds: bounds_of(track, span),
  })
}

// It's none for a line that has no length.
fn own_track(court: Court, shape: Shape) -> Track? {
  claim match shape {
    :arc(arc) => result == Track.ring(court.place(arc.center), arc.radius)
    :line(from, to) => if result is some(track) {
      track.joins(court.place(from), court.place(to))
    } else {
      court.place(from) == court.place(to)
    }
  }

  match shape {
    :arc(arc) => Track.ring(court.place(arc.center), arc.radius)
    :line(from, to) => Track.through(court.place(from), court.place(to))
  }
}

// Where a shape runs, along the track that it has been put on.
fn spans_on(track: Track, court: Court, shape: Shape) -> List<Span> {
  claim if own_track(court, shape) is some(own) and are_one_line(track, own) { result.size > 0 }

  // A line that's square to the walls runs exactly from one of its ends to the other.
  claim if shape is :line(from, to) and track.axis() is some(axis) {
    (a, b) = (court.place(from).on(axis), court.place(to).on(axis))
    result == [Span { from: min(a, b), to: max(a, b) }]
  }

  match shape {
    :arc(arc) => {
      :ring(_, radius) = track else panic("a ring only coincides with a ring")
      spans_around(radius, start_of(arc), arc.sweep)
    }
    :line(from, to) => [
      Span.between(track.distance_to(court.place(from)), track.distance_to(court.place(to))),
    ]
  }
}

// A figure that was rounded to the millimeter can miss the same one in inches by a hair. So a line
// takes the track of the first that it coincides with.
fn merged(track: Track, earlier: [Stroke]) -> Track {
  earlier.first_where(stroke => stroke.track.coincides_with(track))?.track else track
}

fn start_of(arc: Arc) -> F64 {
  if arc.is_circle() { 0.0 } else { (arc.facing - arc.sweep / 2.0).floor_mod(360.0) }
}

// An arc that passes the point where its ring's measurements start is two spans.
fn spans_around(radius: Int, start: F64, sweep: Sweep) -> List<Span> {
  require smallest_radius - millimeter < radius < length_limit + millimeter and 0.0 <= start < 360.0
  claim result.size > 0

  end = start + sweep
  first = Span { from: arc_length(radius, start), to: arc_length(radius, min(end, 360.0)) }
  second = Span { from: 0, to: arc_length(radius, end - 360.0) }
  prove if end <= 360.5 { first.from < first.to } by {
    arcs_have_length(radius, start, min(end, 360.0))
  }

  prove if end > 360.5 { second.to > 0 } by { arcs_have_length(radius, 0.0, end - 360.0) }
  [first, second].filter(span => not span.is_empty())
}

// A span reaches farthest at its ends, or where it passes a quarter of its ring.
fn bounds_of(track: Track, span: Span) -> Rectangle {
  var extremes: List<Int> = [span.to]
  if track is :ring(_, radius) {
    extremes += [90.0, 180.0, 270.0]
      .map(degrees => arc_length(radius, degrees))
      .filter(at => span.has(at))
  }

  var bounds = Rectangle.around(track.point_at(F64(span.from)).rounded(), 0)
  for at in extremes { bounds = bounds.reaching(track.point_at(F64(at)).rounded()) }
  bounds
}
