// Turns spans of strokes into SVG paths, whose units are millimeters.
import ../rules/geometry { Point, Rectangle }
import ../rules/painting { Line }
import ../rules/span { Span }
import ../rules/stroke { Stroke }
import ../rules/ticks { in_mm }

pub fn view_box(area: Rectangle) -> Text {
  "{in_mm(area.x.from)} {in_mm(area.y.from)} {in_mm(area.x.length())} {in_mm(area.y.length())}"
}

// All the paint of the court that has this rank.
pub fn paint_of(lines: [Line], rank: Int) -> Text {
  var path = ""
  for line in lines {
    if line.stroke.rank != rank { continue }
    path.add(along(line.stroke, line.painted.map(span => line.stroke.part(span).squared_off())))
  }

  path
}

// The strokes as they'd be with nothing shared or broken.
pub fn outline(strokes: [Stroke]) -> Text { strokes.map(it => along(it, [it.span])).join("") }

pub fn along(stroke: Stroke, spans: [Span]) -> Text {
  spans.map(span => subpath(stroke, span)).join("")
}

fn subpath(stroke: Stroke, span: Span) -> Text {
  start = "M{point(stroke, span.from)}"
  :ring(_, radius) = stroke.track else return "{start}L{point(stroke, span.to)}"

  // An SVG arc finds its center from its ends. Near a half circle, rounding those by a millimeter
  // moves it by centimeters, so an arc is drawn in parts that are shorter than its diameter.
  parts = span.length() / (2 * radius) + 1
  ends = List.filled_by(parts, part => span.from + span.length() * (part + 1) / parts)
  start + ends.map(end => "A{in_mm(radius)} {in_mm(radius)} 0 0 1 {point(stroke, end)}").join("")
}

fn point(stroke: Stroke, at: Int) -> Text { coordinates(stroke.point_at(at)) }

pub fn coordinates(place: Point) -> Text { "{in_mm(place.x)} {in_mm(place.y)}" }
