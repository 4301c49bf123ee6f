// Decides which ticks of each stroke get paint. A stroke gives up a stretch for just two
// reasons: a stroke before it already runs there, or a higher-ranked court's line crosses it. A
// shared stretch crosses others just once, at the width of the stroke that paints it.
import ./crossing { are_square, crossed_spans, is_on, is_within_gap }
import ./geometry { Point }
import ./span { Span, coverage, joined }
import ./stroke { Stroke, is_in_rank_order }

// A stretch that a stroke gives up to the court that has this rank.
pub data Cut { span: Span, rank: Int }

pub data Line {
  stroke: Stroke,
  shared: List<Cut>,
  crossed: List<Cut>,
  painted: List<Span>,
  // What dabs.stet has taken out of `painted`, each with the rank of a court that crosses beside
  // it.
  dabs: List<Cut> = [],
}

spec fn is_shared(stroke: Stroke, earlier: [Stroke], at: Int) -> Bool {
  earlier.any(other => other.track == stroke.track and other.span.has(at))
}

spec fn is_crossed(stroke: Stroke, others: [Stroke], gap: Int, at: Int) -> Bool {
  others.any(
    other => other.rank < stroke.rank
      and crossed_spans(stroke, other, gap).any(span => span.has(at))
  )
}

// How many times a stroke should paint this tick of its track.
spec fn due(stroke: Stroke, earlier: [Stroke], others: [Stroke], gap: Int, at: Int) -> Int {
  gives_way = is_shared(stroke, earlier, at) or is_crossed(stroke, others, gap, at)
  if stroke.span.has(at) and not gives_way { 1 } else { 0 }
}

spec fn keeps_off(line: Line, higher: Stroke, gap: Int) -> Bool {
  opaque
  not are_square(line.stroke.track, higher.track) or every point: Point {
    not (is_on(line.stroke, line.painted, point) and is_within_gap(higher, gap, point))
  }
}

// `gap` is the bare floor that a broken line leaves on each side of the line that crosses it.
pub fn paint(strokes: [Stroke], gap: Int) -> List<Line> {
  proved require is_in_rank_order(strokes)
  claim result.size == strokes.size
  claim every i in 0..strokes.size { result[i].stroke == strokes[i] }

  // Each tick of a stroke is painted once, unless it's shared or a higher rank crosses it.
  spec shown = distinct(strokes)
  claim every i in 0..strokes.size {
    every at: Int {
      coverage(result[i].painted, at) == due(strokes[i], strokes[..i], shown, gap, at)
    }
  }

  // Nobody pays to paint the same stretch of line twice.
  claim every i in 0..result.size {
    every j in 0..i {
      every at: Int {
        strokes[i].track != strokes[j].track
          or coverage(result[i].painted, at) + coverage(result[j].painted, at) <= 1
      }
    }
  }

  // No paint lands on a higher-ranked line that's square to it, or in the gap beside that line.
  claim every i in 0..result.size {
    every higher in shown {
      higher.rank >= strokes[i].rank or keeps_off(result[i], higher, gap)
    }
  }

  // So it keeps the gap from each tick of paint that's really there, squared ends and all.
  claim every lower in result {
    every higher in result {
      every at: Int {
        if higher.stroke.rank < lower.stroke.rank and coverage(higher.painted, at) > 0 {
          keeps_off(lower, higher.stroke.part(Span { from: at, to: at + 1 }), gap)
        }
      }
    }
  }

  // Nothing ever breaks the top court's lines, or paints them in another court's color.
  claim every i in 0..result.size {
    every at: Int {
      if strokes[i].rank == strokes[0].rank
          and strokes[i].span.has(at)
          and coverage(result[i].painted, at) == 0 {
        strokes[..i].any(
          own => own.rank == strokes[0].rank and own.track == strokes[i].track and own.span.has(at)
        )
      }
    }
  }

  claim every line in result {
    line.stroke.rank != strokes[0].rank or line.crossed.is_empty()
  }

  others = distinct(strokes)
  List.filled_by(strokes.size, index => paint_after(strokes[..index], strokes[index], others, gap))
}

fn paint_after(earlier: [Stroke], stroke: Stroke, others: [Stroke], gap: Int) -> Line {
  claim result.stroke == stroke
  claim every at: Int {
    coverage(result.painted, at) == due(stroke, earlier, others, gap, at)
  }

  claim every higher in others { higher.rank >= stroke.rank or keeps_off(result, higher, gap) }

  claim result.crossed.is_empty() or others.any(other => other.rank < stroke.rank)

  shared = shared_cuts(stroke, earlier)
  crossed = crossed_cuts(stroke, others, gap)
  painted = stroke.span.without((shared + crossed).map(cut => cut.span))
  prove every at: Int {
    if painted.any(span => span.has(at)) {
      stroke.span.has(at) and not crossed.any(cut => cut.span.has(at))
    }
  }

  Line { stroke, shared, crossed, painted }
}

fn shared_cuts(stroke: Stroke, earlier: [Stroke]) -> List<Cut> {
  claim every at: Int {
    result.any(cut => cut.span.has(at)) == (stroke.span.has(at) and is_shared(stroke, earlier, at))
  }

  var cuts = List<Cut>()
  for other in earlier {
    if other.span.meets(stroke.span) and other.track == stroke.track {
      cuts.push(Cut { span: other.span.overlap(stroke.span), rank: other.rank })
    }
  }

  cuts
}

// The cuts take in all of the stroke that's within the gap of a higher line that's square to it.
spec fn cuts_for(cuts: [Cut], stroke: Stroke, higher: Stroke, gap: Int) -> Bool {
  every point: Point {
    if are_square(stroke.track, higher.track)
        and stroke.track.axis() is some(axis)
        and is_on(stroke, [stroke.span], point)
        and is_within_gap(higher, gap, point) {
      cuts.any(cut => cut.span.has(point.on(axis)))
    }
  }
}

fn crossed_cuts(stroke: Stroke, others: [Stroke], gap: Int) -> List<Cut> {
  claim every at: Int {
    result.any(cut => cut.span.has(at)) == is_crossed(stroke, others, gap, at)
  }

  claim every higher in others {
    higher.rank >= stroke.rank or cuts_for(result, stroke, higher, gap)
  }

  claim result.is_empty() or others.any(other => other.rank < stroke.rank)

  var cuts = List<Cut>()
  for other in others {
    if other.rank < stroke.rank {
      cuts += crossed_spans(stroke, other, gap).map(span => Cut { span, rank: other.rank })
    }
  }

  cuts
}

pub fn Line.painted_length(self) -> Int { @painted.sum(span => span.length()) }

pub fn Line.shared_length(self) -> Int {
  joined(@shared.map(cut => cut.span)).sum(span => span.length())
}

pub spec fn Line.is_bare(self, at: Int) -> Bool {
  @stroke.span.has(at)
    and not @painted.any(span => span.has(at))
    and not @shared.any(cut => cut.span.has(at))
}

// Each whole stretch where the line is broken, in order. A shared stretch isn't one.
pub fn Line.bare_spans(self) -> List<Span> {
  claim every at: Int { result.any(span => span.has(at)) == @is_bare(at) }
  claim every span in result { not @is_bare(span.to) }

  joined(@stroke.span.without(@painted + @shared.map(cut => cut.span)))
}

// It's a stretch of the stroke, in the same width, and is cut just where it doesn't reach an end.
spec fn is_part_of(part: Stroke, whole: Stroke) -> Bool {
  part.rank == whole.rank
    and part.track == whole.track
    and part.width == whole.width
    and whole.span.from <= part.span.from < part.span.to <= whole.span.to
    and part.is_cut_at_start == (whole.is_cut_at_start or whole.span.from < part.span.from)
    and part.is_cut_at_end == (whole.is_cut_at_end or part.span.to < whole.span.to)
}

// The strokes without their shared stretches, so that each line on the floor is there just once.
pub fn distinct(strokes: [Stroke]) -> List<Stroke> {
  // Nothing is left out but what's shared.
  claim every i in 0..strokes.size {
    every at: Int {
      if strokes[i].span.has(at) and not is_shared(strokes[i], strokes[..i], at) {
        any part in result { is_part_of(part, strokes[i]) and part.span.has(at) }
      }
    }
  }

  // No stretch has the width of a stroke that only borrows it.
  claim every part in result {
    any i in 0..strokes.size {
      is_part_of(part, strokes[i]) and every at: Int {
        not (part.span.has(at) and is_shared(strokes[i], strokes[..i], at))
      }
    }
  }

  var found = List<Stroke>()
  for index, stroke in strokes { found += unshared_parts(stroke, strokes[..index]) }

  found
}

fn unshared_parts(stroke: Stroke, earlier: [Stroke]) -> List<Stroke> {
  claim every part in result { is_part_of(part, stroke) }
  claim every at: Int {
    result.any(part => part.span.has(at))
      == (stroke.span.has(at) and not is_shared(stroke, earlier, at))
  }

  stroke.span.without(shared_cuts(stroke, earlier).map(cut => cut.span)).map(it => stroke.part(it))
}
