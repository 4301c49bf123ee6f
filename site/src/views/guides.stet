// What's drawn on the floor to explain it. None of it is paint. `pixel` is the millimeters in
// one pixel of the picture.
import ../rules/court { Court }
import ../rules/geometry { Axis, Rectangle }
import ../rules/painting { Line }
import ../rules/parallels { ClosePair }
import ../rules/plan { Plan }
import ../rules/span { Span, joined, spread_out }
import ../rules/ticks { in_mm, mm }
import ../rules/vector { nearest }
import ./drawing { Area }
import ./paths

pub view ClearSpace(court: Court, pixel: F64) {
  <Area
    area={court.clear_space()}
    class="clear-space"
    fill={court.color.css}
    stroke={court.color.css}
    stroke-width={pixel}
    stroke-dasharray="{pixel * 4.0}"
  />
  <Area area={court.bounds()} class="playing-area"/>
}

// A halo in the court's color, behind the lines that a higher-ranked court paints for it.
pub view Borrowed(court: Court, rank: Int, lines: [Line], pixel: F64) {
  live path = lines
    .filter(line => line.stroke.rank == rank)
    .map(line => paths.along(line.stroke, joined(line.shared.map(cut => cut.span))))
    .join("")

  <path class="borrowed" d={@path} stroke={court.color.css} stroke-width={pixel * 7.0 + 120.0}/>
}

// Hatching behind the lines that are too close to others.
pub view TooClose(pairs: [ClosePair], pixel: F64) {
  live path = pairs.map(pair => paths.along(pair.stroke, pair.spans)).join("")

  <g fill="none" opacity="0.8" stroke-width={pixel * 7.0 + 240.0}>
    <path class="too-close" d={@path}/>
    <path d={@path} stroke="#fff" stroke-dasharray="{pixel * 2.0}"/>
  </g>
}

// The distances from wall to court or fixture, across that, and on to the other wall.
pub view Dimensions(plan: Plan, bounds: Rectangle, pixel: F64) {
  for axis in Axis.all {
    <g
      class="dimensions"
      font-size={pixel * 11.0}
      stroke-width={pixel}
      transform={if axis is :x { "rotate(0)" } else { "rotate(-90)" }}
    >
      for index, part in ruler(plan, bounds, axis, pixel) key index {
        <Measure part={part} pixel={pixel}/>
      }
    </g>
  }
}

data RulerPart { span: Span, label: Text, label_at: Int }

// A figure is at the middle of its part, unless it would be on another, or around the corner.
fn ruler(plan: Plan, bounds: Rectangle, axis: Axis, pixel: F64) -> List<RulerPart> {
  (extent, side) = if axis is :x { (bounds.x, plan.floor().x) } else { (bounds.y, plan.floor().y) }
  spans = [
    Span { from: side.from, to: extent.from },
    extent,
    Span { from: extent.to, to: side.to },
  ].filter(span => not span.is_empty())
  places = spread_out(
    spans.map(span => label_place(span, plan.units.exact(span.length()), pixel)),
    side.widened(drawing.wall + mm(nearest(pixel * 10.0))),
  )

  // Once it's turned to run up the left wall, a distance down the floor is negative.
  sign = if axis is :x { 1 } else { -1 }
  List.filled_by(spans.size, index => RulerPart {
    span: Span.between(sign * spans[index].from, sign * spans[index].to),
    label: plan.units.exact(spans[index].length()),
    label_at: sign * places[index].middle(),
  })
}

// The stretch that a figure would like, with some space at each end.
fn label_place(span: Span, label: Str, pixel: F64) -> Span {
  half_width = pixel * (F64(label.char_count()) * 3.0 + 5.0)
  Span.between(span.middle(), span.middle()).widened(mm(nearest(half_width)))
}

view Measure(part: RulerPart, pixel: F64) {
  live y = -F64(in_mm(drawing.wall)) - pixel * 7.0
  live tick = "m0 {-pixel * 4.0}v{pixel * 8.0}"

  (from, to) = (in_mm(part.span.from), in_mm(part.span.to))

  <path d="M{from} {@y}{@tick}M{from} {@y}H{to}{@tick}"/>
  <text x={in_mm(part.label_at)} y={@y - pixel * 6.0}>{part.label}</text>
}
