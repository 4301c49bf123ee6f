// What's drawn on the floor to explain it. None of it is paint. `pixel` is the millimeters in
// one pixel of the picture.
import ../rules/court { Court }
import ../rules/geometry { Axis, Rectangle }
import ../rules/painting { Line }
import ../rules/parallels { ClosePair }
import ../rules/plan { Plan }
import ../rules/span { joined }
import ../rules/ticks { in_mm }
import ./drawing { Area }
import ./paths
import ./rulers { RulerPart, ruler }

pub view ClearSpace(court: Court, pixel: F64) {
  <Area
    area={court.clear_space()}
    class="clear-space"
    fill={court.color.css}
    stroke={court.color.css}
    stroke-width={pixel}
    stroke-dasharray="{pixel * 4.0}"
  />
  <Area area={court.bounds()} class="playing-area"/>
}

// A halo in the court's color, behind the lines that a higher-ranked court paints for it.
pub view Borrowed(court: Court, rank: Int, lines: [Line], pixel: F64) {
  live path = lines
    .filter(line => line.stroke.rank == rank)
    .map(line => paths.along(line.stroke, joined(line.shared.map(cut => cut.span))))
    .join("")

  <path class="borrowed" d={@path} stroke={court.color.css} stroke-width={pixel * 7.0 + 120.0}/>
}

// Hatching behind the lines that are too close to others.
pub view TooClose(pairs: [ClosePair], pixel: F64) {
  live path = pairs.map(pair => paths.along(pair.stroke, pair.spans)).join("")

  <g fill="none" opacity="0.8" stroke-width={pixel * 7.0 + 240.0}>
    <path class="too-close" d={@path}/>
    <path d={@path} stroke="#fff" stroke-dasharray="{pixel * 2.0}"/>
  </g>
}

// The distances from wall to court or fixture, across that, and on to the other wall.
pub view Dimensions(plan: Plan, bounds: Rectangle, pixel: F64) {
  for axis in Axis.all {
    <g
      class="dimensions"
      font-size={pixel * 11.0}
      stroke-width={pixel}
      transform={if axis is :x { "rotate(0)" } else { "rotate(-90)" }}
    >
      for index, part in ruler(plan, bounds, axis, pixel) key index {
        <Measure part={part} pixel={pixel}/>
      }
    </g>
  }
}

view Measure(part: RulerPart, pixel: F64) {
  live y = -F64(in_mm(drawing.wall)) - pixel * 7.0
  live tick = "m0 {-pixel * 4.0}v{pixel * 8.0}"

  (from, to) = (in_mm(part.span.from), in_mm(part.span.to))

  <path d="M{from} {@y}{@tick}M{from} {@y}H{to}{@tick}"/>
  <text x={in_mm(part.label_at)} y={@y - pixel * 6.0}>{part.label}</text>
}
