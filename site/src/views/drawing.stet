// The parts that every picture of the floor is made of. They go inside an <svg>, whose units are
// millimeters.
import ../rules/court { Court }
import ../rules/geometry { Rectangle }
import ../rules/painting { Line }
import ../rules/ticks { in_mm, mm }
import ../rules/vector { Vector, nearest }
import ./paths

// How thick the walls are drawn.
pub const wall = mm(180)

// The pixels that are left outside the walls, for measurements.
const margin = 28.0

// The millimeters in one pixel, when the floor just fits in a frame of this size.
pub fn pixel_to_fit(floor: Rectangle, frame: Vector) -> F64 {
  outside = floor.widened(wall)
  max(
    F64(in_mm(outside.x.length())) / max(frame.x - 2.0 * margin, 1.0),
    F64(in_mm(outside.y.length())) / max(frame.y - 2.0 * margin, 1.0),
  )
}

// All that a picture of the floor takes in.
pub fn scene(floor: Rectangle, pixel: F64) -> Rectangle {
  floor.widened(wall + mm(nearest(margin * pixel)))
}

// The area, grown about its middle to this many millimeters each way. A curtain is too thin to see
// or to pick up at its true size.
pub fn at_least(area: Rectangle, size: F64) -> Rectangle {
  least = mm(nearest(size))
  Rectangle {
    x: area.x.widened(max(0, least - area.x.length()) / 2),
    y: area.y.widened(max(0, least - area.y.length()) / 2),
  }
}

pub view Area(area: Rectangle, ...rect) {
  <rect
    x={in_mm(area.x.from)}
    y={in_mm(area.y.from)}
    width={in_mm(area.x.length())}
    height={in_mm(area.y.length())}
    ...
  />
}

// The lines go down in the painting order. At their true widths they'd vanish in a small picture,
// so they're kept wider than `pixel`, which is the millimeters in one of its pixels.
pub view Paintwork(courts: [Court], lines: [Line], pixel: F64 = 0.0) {
  <g class="paintwork" fill="none">
    for rank in reverse 0..courts.size {
      court = courts.get(rank) else continue
      <path
        d={paths.paint_of(lines, rank)}
        stroke={court.color.css}
        stroke-width={max(F64(in_mm(court.line_width)), pixel * 1.7)}
      />
    }
  </g>
}

pub view Boards(floor: Rectangle) {
  <defs>
    <pattern id="boards" width="7200" height="1200" patternUnits="userSpaceOnUse">
      <rect width="7200" height="1200" fill="#e6c590"/>
      <path
        d="M0 100h2900M4100 300h3100M1500 500h2600M5200 700h2000M0 700h700M2600 900h3000M400 1100h1900"
        stroke="#ebcd9c"
        stroke-width="200"
      />
      <path
        d="M2900 100h2100M600 300h1900M4100 500h2200M2400 700h1700M5600 900h1600M3600 1100h2400"
        stroke="#e1bd85"
        stroke-width="200"
      />
    </pattern>
  </defs>
  <Area area={floor.widened(wall)} fill="#57504a"/>
  <Area area={floor} fill="url(#boards)"/>
}
