// Courts to start from. Their figures are the usual ones, but leagues differ, so all can be edited.
import ./court { Court, Dimension }
import ./marking { Arc, Marking, Offset, Shape, Spot, crosswise, far, lengthwise, middle, near }
import ./ticks { mm }

pub const all: List<Court> = [
  basketball,
  volleyball,
  badminton,
  futsal,
  pickleball,
  netball,
  tennis,
  four_square,
  custom,
]

pub const basketball = Court {
  name: "Basketball",
  color: :black,
  length: Dimension { least: mm(24_000), size: mm(28_000), most: mm(28_000) },
  width: Dimension { least: mm(14_000), size: mm(15_000), most: mm(15_000) },
  clear_at_ends: mm(2000),
  clear_at_sides: mm(2000),
  markings: [
    center_line,
    once("Center circle", arc(middle(), middle(), mm(1800))),
    at_each_corner("Lane line", lengthwise(middle(mm(-2450)), near(), near(mm(5800)))),
    at_each_end("Free-throw line", crosswise(near(mm(5800)), middle(mm(-2450)), middle(mm(2450)))),
    at_each_end("Free-throw arc", arc(near(mm(5800)), middle(), mm(1800), sweep: 180.0)),
    at_each_corner("Three-point line", lengthwise(middle(mm(-6600)), near(), near(mm(2990)))),
    at_each_end("Three-point arc", arc(near(mm(1575)), middle(), mm(6750), sweep: 155.8)),
  ],
}

pub const volleyball = Court {
  name: "Volleyball",
  color: :blue,
  length: Dimension.exactly(mm(18_000)),
  width: Dimension.exactly(mm(9000)),
  clear_at_ends: mm(3000),
  clear_at_sides: mm(3000),
  markings: [center_line, at_each_end("Attack line", side_to_side(middle(mm(-3000))))],
}

pub const badminton = Court {
  name: "Badminton",
  color: :green,
  line_width: mm(40),
  length: Dimension.exactly(mm(13_400)),
  width: Dimension.exactly(mm(6100)),
  clear_at_ends: mm(1500),
  clear_at_sides: mm(1200),
  markings: [
    on_each_side("Singles side line", lengthwise(near(mm(460)), near(), far())),
    at_each_end("Long service line", side_to_side(near(mm(760)))),
    at_each_end("Short service line", side_to_side(middle(mm(-1980)))),
    at_each_end("Center line", lengthwise(middle(), near(), middle(mm(-1980)))),
  ],
}

pub const futsal = Court {
  name: "Futsal",
  color: :red,
  line_width: mm(80),
  length: Dimension { least: mm(25_000), size: mm(28_000), most: mm(42_000) },
  width: Dimension { least: mm(15_000), size: mm(16_000), most: mm(25_000) },
  clear_at_ends: mm(2000),
  clear_at_sides: mm(1000),
  markings: [
    center_line,
    once("Center circle", arc(middle(), middle(), mm(3000))),
    at_each_corner(
      "Penalty arc",
      arc(near(), middle(mm(1500)), mm(6000), facing: 45.0, sweep: 90.0),
    ),
    at_each_end("Penalty line", crosswise(near(mm(6000)), middle(mm(-1500)), middle(mm(1500)))),
  ],
}

pub const pickleball = Court {
  name: "Pickleball",
  color: :white,
  length: Dimension.exactly(mm(13_411)),
  width: Dimension.exactly(mm(6096)),
  clear_at_ends: mm(2438),
  clear_at_sides: mm(1524),
  markings: [
    at_each_end("Non-volley line", side_to_side(middle(mm(-2134)))),
    at_each_end("Center line", lengthwise(middle(), near(), middle(mm(-2134)))),
  ],
}

pub const netball = Court {
  name: "Netball",
  color: :purple,
  length: Dimension.exactly(mm(30_500)),
  width: Dimension.exactly(mm(15_250)),
  clear_at_ends: mm(2000),
  clear_at_sides: mm(1500),
  markings: [
    at_each_end("Transverse line", side_to_side(near(mm(10_167)))),
    once("Center circle", arc(middle(), middle(), mm(450))),
    at_each_end("Goal circle", arc(near(), middle(), mm(4900), sweep: 180.0)),
  ],
}

pub const tennis = Court {
  name: "Tennis",
  color: :yellow,
  length: Dimension.exactly(mm(23_770)),
  width: Dimension.exactly(mm(10_970)),
  clear_at_ends: mm(5490),
  clear_at_sides: mm(3050),
  markings: [
    on_each_side("Singles side line", lengthwise(near(mm(1370)), near(), far())),
    at_each_end("Service line", crosswise(middle(mm(-6400)), near(mm(1370)), far(mm(1370)))),
    once("Center service line", lengthwise(middle(), middle(mm(-6400)), middle(mm(6400)))),
  ],
}

pub const four_square = Court {
  name: "Four square",
  color: :orange,
  length: Dimension { least: mm(4200), size: mm(4880), most: mm(5400) },
  width: Dimension { least: mm(4200), size: mm(4880), most: mm(5400) },
  clear_at_ends: mm(1000),
  clear_at_sides: mm(1000),
  markings: [center_line, once("Middle line", lengthwise(middle(), near(), far()))],
}

pub const custom = Court {
  name: "Custom court",
  color: :teal,
  length: Dimension { least: mm(10_000), size: mm(12_000), most: mm(14_000) },
  width: Dimension { least: mm(6000), size: mm(7000), most: mm(8000) },
  clear_at_ends: mm(1000),
  clear_at_sides: mm(1000),
}

const center_line = once("Center line", side_to_side(middle()))

fn side_to_side(along: Offset) -> Shape { crosswise(along, near(), far()) }

fn arc(along: Offset, across: Offset, radius: Int, facing: F64 = 0.0, sweep: F64 = 360.0) -> Shape {
  :arc(Arc { center: Spot { along, across }, radius, facing, sweep })
}

fn once(name: Str, shape: Shape) -> Marking { Marking { name, shape } }

fn at_each_end(name: Str, shape: Shape) -> Marking { Marking { name, shape, at_both_ends: true } }

fn on_each_side(name: Str, shape: Shape) -> Marking { Marking { name, shape, on_both_sides: true } }

fn at_each_corner(name: Str, shape: Shape) -> Marking {
  Marking { name, shape, at_both_ends: true, on_both_sides: true }
}
