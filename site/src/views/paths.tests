import ../rules/marking { Arc }
import ../rules/samples { box, spot }
import ../rules/stroke { strokes_of }
import ../rules/ticks { mm, sixteenth }
import ../rules/vector { Vector }

// Where a browser draws the middle of each arc of a path, from just its two ends and its radius.
fn middles_of(path: Str) -> List<Vector> {
  pieces =
    path[1..].split('A').list().map(it => it.words().list().filter_map(word => word.to_float()))
  ends = pieces.map(it => Vector { x: it[it.size - 2], y: it[it.size - 1] })
  List.filled_by(pieces.size - 1, index => {
    chord = ends[index + 1].minus(ends[index])
    half_chord = chord.length() / 2.0
    if half_chord == 0.0 { return ends[index] }
    radius = max(pieces[index + 1][0], half_chord)
    bulge = radius - (radius * radius - half_chord * half_chord).sqrt()
    ends[index].moved(chord, 0.5).moved(chord.unit().perpendicular(), -bulge)
  })
}

// `left` is in ticks. Rounding a radius and two ends to the millimeter may cost two of them.
fn expect_drawn_on_its_ring(arc: Arc, left: Int) {
  court = box(0, 0, 20_000, 20_000, [:arc(arc)]).moved_to(left, 0)
  for stroke in strokes_of([court])[4..] {
    for middle in middles_of(outline([stroke])) {
      place = Vector { x: middle.x * F64(mm(1)), y: middle.y * F64(mm(1)) }
      expect stroke.track.locate(place).1.abs() <= F64(mm(2))
    }
  }
}

const inch = 16 * sixteenth

test "a six-foot circle is drawn round" {
  expect_drawn_on_its_ring(Arc { center: spot(10_000, 5000), radius: 72 * inch }, inch)
}
