// The lines that the courts ask for, each as a span of a track, before any is shared or broken.
import ./court { Court }
import ./geometry { Point, Rectangle }
import ./marking { Arc, Shape }
import ./span { Span }
import ./track { Track, arc_length }
import ./vector { Vector, nearest }

pub data Stroke {
  // The position of its court in the list of courts, where 0 outranks all the others.
  rank: Int,
  // The position of its figure among that court's.
  figure: Int,
  track: Track,
  span: Span,
  width: Int,
  // The box around its center line, to the nearest tick.
  bounds: Rectangle,
}

pub fn Stroke.is_near(self, other: Stroke, distance: Int) -> Bool {
  @bounds.widened(distance + @width).meets(other.bounds.widened(distance + other.width))
}

// A straight line's paint goes past each end by half its width, which squares off its corners.
pub fn Stroke.overhang(self) -> Int {
  if @track.is_ring() { 0 } else { @width / 2 }
}

pub fn Stroke.point_at(self, along: Int) -> Point { @track.point_at(F64(along)).rounded() }

pub spec fn is_in_rank_order(strokes: [Stroke]) -> Bool {
  every i in 0..strokes.size {
    every j in 0..i { strokes[j].rank <= strokes[i].rank }
  }
}

pub fn strokes_of(courts: [Court]) -> List<Stroke> {
  claim is_in_rank_order(result)

  var strokes = List<Stroke>()
  for rank, court in courts {
    for figure, drawn in court.figures() {
      (track, spans) = course(court, drawn.shape, strokes) else continue
      for span in spans {
        bounds = bounds_of(track, span)
        strokes.push(Stroke { rank, figure, track, span, width: court.line_width, bounds })
      }
    }
  }

  strokes
}

// Where a shape runs on the floor. It's none for a line that has no length.
fn course(court: Court, shape: Shape, earlier: [Stroke]) -> (Track, List<Span>)? {
  match shape {
    :arc(arc) => {
      track = merged(Track.ring(court.place(arc.center), arc.radius), earlier)
      :ring(_, radius) = track else panic("a ring only coincides with a ring")
      (track, spans_of(arc, radius))
    }
    :line(from, to) => {
      track = merged(try Track.through(court.place(from), court.place(to)), earlier)
      ends = [from, to].map(spot => nearest(track.locate(Vector.to(court.place(spot))).0))
      (track, [Span.between(ends[0], ends[1])])
    }
  }
}

// A figure that was rounded to the millimeter can miss the same one in inches by a hair. So a line
// takes the track of the first that it coincides with.
fn merged(track: Track, earlier: [Stroke]) -> Track {
  earlier.first_where(stroke => stroke.track.coincides_with(track))?.track else track
}

// An arc that passes the point where its ring's measurements start is two spans.
fn spans_of(arc: Arc, radius: Int) -> List<Span> {
  start = if arc.is_circle() { 0.0 } else { (arc.facing - arc.sweep / 2.0).floor_mod(360.0) }
  end = start + arc.sweep
  spans = [
    Span { from: arc_length(radius, start), to: arc_length(radius, min(end, 360.0)) },
    Span { from: 0, to: arc_length(radius, end - 360.0) },
  ]

  spans.filter(span => not span.is_empty())
}

// A span reaches farthest at its ends, or where it passes a quarter of its ring.
fn bounds_of(track: Track, span: Span) -> Rectangle {
  var extremes: List<Int> = [span.to]
  if track is :ring(_, radius) {
    extremes += [90.0, 180.0, 270.0]
      .map(degrees => arc_length(radius, degrees))
      .filter(at => span.has(at))
  }

  var bounds = Rectangle.around(track.point_at(F64(span.from)).rounded(), 0)
  for at in extremes { bounds = bounds.reaching(track.point_at(F64(at)).rounded()) }
  bounds
}
