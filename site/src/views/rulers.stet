// Lays out the rulers that run along the top and left walls. guides.stet draws them.
import ../rules/geometry { Axis, Rectangle }
import ../rules/plan { Plan }
import ../rules/span { Span }
import ../rules/ticks { mm }
import ../rules/vector { nearest }
import ./drawing

pub data RulerPart { span: Span, label: Text, label_at: Int }

// A figure is at the middle of its part, unless it would be on another, or around the corner.
pub fn ruler(plan: Plan, bounds: Rectangle, axis: Axis, pixel: F64) -> List<RulerPart> {
  (extent, side) = if axis is :x { (bounds.x, plan.floor().x) } else { (bounds.y, plan.floor().y) }
  spans = [
    Span { from: side.from, to: extent.from },
    extent,
    Span { from: extent.to, to: side.to },
  ].filter(span => not span.is_empty())
  places = spread_out(
    spans.map(span => label_place(span, plan.units.exact(span.length()), pixel)),
    side.widened(drawing.wall + mm(nearest(pixel * 10.0))),
  )

  // Once it's turned to run up the left wall, a distance down the floor is negative.
  sign = if axis is :x { 1 } else { -1 }
  List.filled_by(spans.size, index => RulerPart {
    span: Span.between(sign * spans[index].from, sign * spans[index].to),
    label: plan.units.exact(spans[index].length()),
    label_at: sign * places[index].middle(),
  })
}

// The stretch that a figure would like, with some space at each end.
fn label_place(span: Span, label: Str, pixel: F64) -> Span {
  half_width = pixel * (F64(label.char_count()) * 3.0 + 5.0)
  Span.between(span.middle(), span.middle()).widened(mm(nearest(half_width)))
}

// Slides the spans along, keeping their order, until none overlaps the next and all are in the
// room. If that's too small for them, they stick out of both its ends.
fn spread_out(spans: [Span], room: Span) -> List<Span> {
  claim result.size == spans.size
  claim every i in 0..spans.size { result[i].length() == spans[i].length() }
  claim every i in 1..result.size { result[i - 1].to <= result[i].from }

  limits = room.widened(max(0, spans.sum(it => it.length()) - room.length()) / 2)
  var placed = List<Span>(), start = limits.from
  for index, span in spans {
    latest = limits.to - spans[index..].sum(it => it.length())
    from = max(start, min(span.from, latest))
    start = from + span.length()
    placed.push(Span { from, to: start })
  }

  placed
}
