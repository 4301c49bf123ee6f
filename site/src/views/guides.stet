// What's drawn on the floor to explain it. None of it is paint. `pixel` is the millimeters in
// one pixel of the picture.
import ../rules/court { Court }
import ../rules/geometry { Axis, Rectangle }
import ../rules/painting { Line }
import ../rules/parallels { ClosePair }
import ../rules/plan { Plan }
import ../rules/span { Span, joined }
import ../rules/ticks { in_mm }
import ./drawing { Area }
import ./paths

pub view ClearSpace(court: Court, pixel: F64) {
  <Area
    area={court.clear_space()}
    class="clear-space"
    fill={court.color.css}
    stroke={court.color.css}
    stroke-width={pixel}
    stroke-dasharray="{pixel * 4.0}"
  />
  <Area area={court.bounds()} class="playing-area"/>
}

// A halo in the court's color, behind the lines that a higher-ranked court paints for it.
pub view Borrowed(court: Court, rank: Int, lines: [Line], pixel: F64) {
  live path = lines
    .filter(line => line.stroke.rank == rank)
    .map(line => paths.along(line.stroke, joined(line.shared.map(cut => cut.span))))
    .join("")

  <path class="borrowed" d={@path} stroke={court.color.css} stroke-width={pixel * 7.0 + 120.0}/>
}

// Hatching behind the lines that are too close to others.
pub view TooClose(pairs: [ClosePair], pixel: F64) {
  live path = pairs.map(pair => paths.along(pair.stroke, pair.spans)).join("")

  <g fill="none" opacity="0.8" stroke-width={pixel * 7.0 + 240.0}>
    <path class="too-close" d={@path}/>
    <path d={@path} stroke="#fff" stroke-dasharray="{pixel * 2.0}"/>
  </g>
}

// The distances from wall to court or fixture, across that, and on to the other wall.
pub view Dimensions(plan: Plan, bounds: Rectangle, pixel: F64) {
  for axis in Axis.all {
    extent = if axis is :x { bounds.x } else { bounds.y }
    stops = [0, extent.from, extent.to, if axis is :x { plan.length } else { plan.width }]
    <g
      class="dimensions"
      font-size={pixel * 11.0}
      stroke-width={pixel}
      transform={if axis is :x { "rotate(0)" } else { "rotate(-90)" }}
    >
      for index in 0..3 {
        (from, to) = (stops[index], stops[index + 1])

        // Once it's turned to run up the left wall, a distance down the floor is negative.
        span = if axis is :x { Span { from, to } } else { Span { from: -to, to: -from } }
        if not span.is_empty() {
          <Measure span={span} label={plan.units.exact(span.length())} pixel={pixel}/>
        }
      }
    </g>
  }
}

view Measure(span: Span, label: Str, pixel: F64) {
  live y = -F64(in_mm(drawing.wall)) - pixel * 7.0
  live tick = "m0 {-pixel * 4.0}v{pixel * 8.0}"

  (from, to) = (in_mm(span.from), in_mm(span.to))

  <path d="M{from} {@y}{@tick}M{from} {@y}H{to}{@tick}"/>
  <text x={in_mm(span.middle())} y={@y - pixel * 6.0}>{label}</text>
}
