// Courts to start from. Their figures are the usual ones, but leagues differ, so all can be edited.
import ./court { Court, Dimension }
import ./marking { Arc, Marking, Offset, Shape, Spot, crosswise, far, lengthwise, middle, near }

pub const all: List<Court> = [
  basketball,
  volleyball,
  badminton,
  futsal,
  pickleball,
  netball,
  tennis,
  four_square,
  custom,
]

pub const basketball = Court {
  name: "Basketball",
  color: :black,
  length: Dimension { least: 24_000, size: 28_000, most: 28_000 },
  width: Dimension { least: 14_000, size: 15_000, most: 15_000 },
  clear_at_ends: 2000,
  clear_at_sides: 2000,
  markings: [
    center_line,
    once("Center circle", arc(middle(), middle(), 1800)),
    at_each_corner("Lane line", lengthwise(middle(-2450), near(), near(5800))),
    at_each_end("Free-throw line", crosswise(near(5800), middle(-2450), middle(2450))),
    at_each_end("Free-throw arc", arc(near(5800), middle(), 1800, sweep: 180.0)),
    at_each_corner("Three-point line", lengthwise(middle(-6600), near(), near(2990))),
    at_each_end("Three-point arc", arc(near(1575), middle(), 6750, sweep: 155.8)),
  ],
}

pub const volleyball = Court {
  name: "Volleyball",
  color: :blue,
  length: Dimension.exactly(18_000),
  width: Dimension.exactly(9000),
  clear_at_ends: 3000,
  clear_at_sides: 3000,
  markings: [center_line, at_each_end("Attack line", side_to_side(middle(-3000)))],
}

pub const badminton = Court {
  name: "Badminton",
  color: :green,
  line_width: 40,
  length: Dimension.exactly(13_400),
  width: Dimension.exactly(6100),
  clear_at_ends: 1500,
  clear_at_sides: 1200,
  markings: [
    on_each_side("Singles side line", lengthwise(near(460), near(), far())),
    at_each_end("Long service line", side_to_side(near(760))),
    at_each_end("Short service line", side_to_side(middle(-1980))),
    at_each_end("Center line", lengthwise(middle(), near(), middle(-1980))),
  ],
}

pub const futsal = Court {
  name: "Futsal",
  color: :red,
  line_width: 80,
  length: Dimension { least: 25_000, size: 28_000, most: 42_000 },
  width: Dimension { least: 15_000, size: 16_000, most: 25_000 },
  clear_at_ends: 2000,
  clear_at_sides: 1000,
  markings: [
    center_line,
    once("Center circle", arc(middle(), middle(), 3000)),
    at_each_corner("Penalty arc", arc(near(), middle(1500), 6000, facing: 45.0, sweep: 90.0)),
    at_each_end("Penalty line", crosswise(near(6000), middle(-1500), middle(1500))),
  ],
}

pub const pickleball = Court {
  name: "Pickleball",
  color: :white,
  length: Dimension.exactly(13_411),
  width: Dimension.exactly(6096),
  clear_at_ends: 2438,
  clear_at_sides: 1524,
  markings: [
    at_each_end("Non-volley line", side_to_side(middle(-2134))),
    at_each_end("Center line", lengthwise(middle(), near(), middle(-2134))),
  ],
}

const netball = Court {
  name: "Netball",
  color: :purple,
  length: Dimension.exactly(30_500),
  width: Dimension.exactly(15_250),
  clear_at_ends: 2000,
  clear_at_sides: 1500,
  markings: [
    at_each_end("Transverse line", side_to_side(near(10_167))),
    once("Center circle", arc(middle(), middle(), 450)),
    at_each_end("Goal circle", arc(near(), middle(), 4900, sweep: 180.0)),
  ],
}

const tennis = Court {
  name: "Tennis",
  color: :yellow,
  length: Dimension.exactly(23_770),
  width: Dimension.exactly(10_970),
  clear_at_ends: 5490,
  clear_at_sides: 3050,
  markings: [
    on_each_side("Singles side line", lengthwise(near(1370), near(), far())),
    at_each_end("Service line", crosswise(middle(-6400), near(1370), far(1370))),
    once("Center service line", lengthwise(middle(), middle(-6400), middle(6400))),
  ],
}

const four_square = Court {
  name: "Four square",
  color: :orange,
  length: Dimension { least: 4200, size: 4880, most: 5400 },
  width: Dimension { least: 4200, size: 4880, most: 5400 },
  clear_at_ends: 1000,
  clear_at_sides: 1000,
  markings: [center_line, once("Middle line", lengthwise(middle(), near(), far()))],
}

const custom = Court {
  name: "Custom court",
  color: :teal,
  length: Dimension { least: 10_000, size: 12_000, most: 14_000 },
  width: Dimension { least: 6000, size: 7000, most: 8000 },
  clear_at_ends: 1000,
  clear_at_sides: 1000,
}

const center_line = once("Center line", side_to_side(middle()))

fn side_to_side(along: Offset) -> Shape { crosswise(along, near(), far()) }

fn arc(along: Offset, across: Offset, radius: Int, facing: F64 = 0.0, sweep: F64 = 360.0) -> Shape {
  :arc(Arc { center: Spot { along, across }, radius, facing, sweep })
}

fn once(name: Str, shape: Shape) -> Marking { Marking { name, shape } }

fn at_each_end(name: Str, shape: Shape) -> Marking { Marking { name, shape, at_both_ends: true } }

fn on_each_side(name: Str, shape: Shape) -> Marking { Marking { name, shape, on_both_sides: true } }

fn at_each_corner(name: Str, shape: Shape) -> Marking {
  Marking { name, shape, at_both_ends: true, on_both_sides: true }
}
