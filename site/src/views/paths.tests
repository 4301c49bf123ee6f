import ../rules/dabs { paint_without_dabs }
import ../rules/example
import ../rules/marking { Arc, Bearing, Radius, Sweep }
import ../rules/samples { box, spot }
import ../rules/stroke { strokes_of }
import ../rules/ticks { mm, sixteenth }
import ../rules/vector { Vector }

data Bow { middle: Vector, length: F64 }

// The arcs of a path, in ticks, as a browser works them out from just their ends and radii.
fn bows_in(path: Str) -> List<Bow> {
  parts = path[1..].split('A')
    .list()
    .map(part => part.words().list().filter_map(word => word.to_float()).map(it => it * F64(mm(1))))
  ends = parts.map(it => Vector { x: it[it.size - 2], y: it[it.size - 1] })
  List.filled_by(parts.size - 1, index => {
    chord = ends[index + 1].minus(ends[index])
    half_chord = chord.length() / 2.0
    if half_chord == 0.0 { return Bow { middle: ends[index], length: 0.0 } }
    radius = max(parts[index + 1][0], half_chord)
    bulge = radius - (radius * radius - half_chord * half_chord).sqrt()
    Bow {
      middle: ends[index].moved(chord, 0.5).moved(chord.unit().perpendicular(), -bulge),
      length: 2.0 * radius * (half_chord / radius).asin(),
    }
  })
}

// `left` is in ticks. Rounding to the millimeter may move a bow by two, and lengthen it by three.
fn expect_drawn_on_its_ring(arc: Arc, left: Int) {
  court = box(0, 0, 20_000, 20_000, [:arc(arc)]).moved_to(left, 0)
  for stroke in strokes_of([court])[4..] {
    bows = bows_in(outline([stroke]))
    for bow in bows { expect stroke.track.locate(bow.middle).1.abs() <= F64(mm(2)) }
    expect bows.sum(bow => bow.length).is_near(F64(stroke.span.length()), F64(mm(3) * bows.size))
  }
}

const inch = 16 * sixteenth

test "a six-foot circle is drawn round" {
  expect_drawn_on_its_ring(Arc { center: spot(10_000, 5000), radius: 72 * inch }, inch)
}

test "any arc is drawn where it lies" (radius: Radius, facing: Bearing, sweep: Sweep, left: u16) {
  expect_drawn_on_its_ring(Arc { center: spot(0, 0), radius, facing, sweep }, left)
}

// The ticks in each straight part and each bow of a path.
fn lengths_in(path: Str) -> List<F64> {
  path.split('M').list()[1..].flat_map(part => {
    if part.has('A') { return bows_in("M{part}").map(bow => bow.length) }
    ends = part.replace("L", " ").words().list().filter_map(word => word.to_float())
    [(ends[2] - ends[0]).hypot(ends[3] - ends[1]) * F64(mm(1))]
  })
}

test "what's drawn of each line is what's counted, with half a width past a straight one's ends" {
  for line in paint_without_dabs(strokes_of(example.plan().courts), mm(25), mm(each(0, 100, 500))) {
    Stroke { rank, track, span, width, .. } = line.stroke
    ends =
      line.painted.count(it => it.from == span.from) + line.painted.count(it => it.to == span.to)
    overhang = if track.is_ring() { 0 } else { ends * width / 2 }
    drawn = lengths_in(paint_of([line], rank))
    expect drawn.sum().is_near(F64(line.painted_length() + overhang), F64(mm(3) * drawn.size))
  }
}
