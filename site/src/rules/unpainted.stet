// Finds the lines and arcs that end up with no paint at all.
import ./court { Court }
import ./painting { Line }
import ./stroke { Stroke }

// A figure of the court that has this rank.
pub data Unpainted { rank: Int, figure: Int }

// Some tick of the figure gets paint, from its own court or from another.
spec fn is_painted(lines: [Line], rank: Int, figure: Int) -> Bool {
  any own in lines {
    own.stroke.rank == rank and own.stroke.figure == figure and any at: Int {
      own.stroke.span.has(at) and is_painted_at(lines, own.stroke, at)
    }
  }
}

spec fn is_painted_at(lines: [Line], stroke: Stroke, at: Int) -> Bool {
  any line in lines {
    line.stroke.track == stroke.track and line.painted.any(it => it.has(at))
  }
}

// It goes by the courts' figures, since a line of no length has no stroke.
pub fn unpainted(courts: [Court], lines: [Line]) -> List<Unpainted> {
  // None is missed, and none is made up.
  claim every rank, court in courts {
    every figure in 0..court.figures().size {
      is_painted(lines, rank, figure) or result.has(Unpainted { rank, figure })
    }
  }

  claim every found in result { not is_painted(lines, found.rank, found.figure) }

  // Each is there once, by rank and then in the order of the sheet's rows.
  claim every later in 0..result.size {
    every earlier in 0..later { comes_before(result[earlier], result[later]) }
  }

  var found = List<Unpainted>()
  for rank, court in courts { found += unpainted_of(lines, rank, court.figures().size) }

  found
}

fn unpainted_of(lines: [Line], rank: Int, figure_count: Int) -> List<Unpainted> {
  claim every figure in 0..figure_count {
    is_painted(lines, rank, figure) or result.has(Unpainted { rank, figure })
  }

  painted = lines.filter(it => it.stroke.rank == rank and has_any_paint(lines, it.stroke))
  var found = List<Unpainted>()
  for figure in 0..figure_count {
    if not painted.any(it => it.stroke.figure == figure) { found.push(Unpainted { rank, figure }) }
  }

  found
}

spec fn comes_before(a: Unpainted, b: Unpainted) -> Bool {
  a.rank < b.rank or (a.rank == b.rank and a.figure < b.figure)
}

// A stretch that the stroke shares may have been left bare by the court that it's shared with.
fn has_any_paint(lines: [Line], stroke: Stroke) -> Bool {
  claim result == any at: Int { stroke.span.has(at) and is_painted_at(lines, stroke, at) }

  // If two spans meet, both have the later of their starts.
  prove every line in lines {
    every span in line.painted {
      start = max(span.from, stroke.span.from)
      if line.stroke.track == stroke.track and span.meets(stroke.span) {
        stroke.span.has(start) and is_painted_at(lines, stroke, start)
      }
    }
  }

  lines.any(
    line => line.stroke.track == stroke.track and line.painted.any(it => it.meets(stroke.span))
  )
}
