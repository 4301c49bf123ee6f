// Finds the lines of one court that nearly match lines of the others.
import ./court { Court, Extent }
import ./geometry { Axis, Point }
import ./marking { Offset, Shape, Spot }
import ./painting { distinct }
import ./parallels { close_pairs_after }
import ./stroke { Stroke, strokes_of }
import ./ticks { in_mm, is_negligible, millimeter, mm, sixteenth, stray_half }
import ./track { Track }

// It isn't worth moving a court to share less than this.
const shortest_match = mm(300)

// If the court's `offset` were at `target` on the floor, it would share `length` of line.
pub data Match { offset: Offset, target: Int, length: Int }

// How far the target is from the court's line.
pub fn Match.miss(self, extent: Extent) -> Int { @target - extent.place(@offset) }

// How far the court has to slide to make the match.
pub fn Match.slide(self, extent: Extent) -> Int {
  @miss(extent) - stray_half(@target.abs()) + stray_half(extent.place(@offset).abs())
}

// The length that the court shares with the others, less the length that is too close to them.
pub fn fit(court: Court, others: [Stroke], close_distance: Int) -> Int {
  own = distinct(strokes_of([court]))
  unshared = own.flat_map(stroke => {
    shared = others.filter(it => it.track.coincides_with(stroke.track)).map(it => it.span)

    // It's given a rank that none of the others has.
    stroke.span.without(shared).map(span => Stroke { ..stroke, span, rank: -1 })
  })

  own.sum(it => it.span.length())
    - unshared.sum(it => it.span.length())
    - close_pairs_after(others, unshared, close_distance).sum(pair => pair.length())
}

// What the court could share by moving along this axis, however far that is. Rings and slants
// depend on the other axis too, where the court is taken to end up at `aside`. A ring may be out by
// `slack` there.
pub fn matches_along(
  axis: Axis,
  court: Court,
  others: [Stroke],
  aside: Extent,
  slack: Int = 0,
) -> List<Match> {
  (across, down) = if axis is :x { (court.extent(:x), aside) } else { (aside, court.extent(:y)) }
  figures = court.figures()
  var matches = List<Match>()
  for own in strokes_of([court]) {
    handle = handle_of(figures[own.figure].shape)
    place = Point { x: across.place(handle.along), y: down.place(handle.across) }
    for other in others {
      length = own.span.overlap(other.span).length()
      if length < shortest_match { continue }
      target = target_for(axis, place, own.track, other.track, slack) else continue
      matches.push(Match {
        offset: if axis is :x { handle.along } else { handle.across },
        target,
        length,
      })
    }
  }

  matches
}

// The spot by which a shape is brought onto another's track.
fn handle_of(shape: Shape) -> Spot {
  match shape {
    :line(from, _) => from
    :arc(arc) => arc.center
  }
}

// Where the handle has to be on this axis for `own` to become the same track as `other`.
fn target_for(axis: Axis, handle: Point, own: Track, other: Track, slack: Int) -> Int? {
  match (own, other) {
    (:straight(step, _), :straight(other_step, offset)) if step == other_step =>
      slid_onto(axis, handle, step, offset)
    (:ring(_, radius), :ring(center, other_radius)) if is_negligible(radius - other_radius) => {
      miss = center.on(axis.other()) - handle.on(axis.other())
      if miss.abs() < slack + millimeter { center.on(axis) } else { none }
    }
    else => none
  }
}

// Solves a straight track's equation for one of the handle's coordinates. It's none if the track
// runs along that axis.
fn slid_onto(axis: Axis, handle: Point, step: Point, offset: Int) -> Int? {
  (product, factor) = match axis {
    :x => (step.x * handle.y - offset, step.y)
    :y => (step.y * handle.x + offset, step.x)
  }

  if factor == 0 { return none }

  // A slant can ask for any fraction. The nearest millimeter is near enough to share it.
  slide = product / factor - handle.on(axis)
  is_exact = product % factor == 0 and (factor.abs() == 1 or slide % sixteenth == 0)
  handle.on(axis) + if is_exact { slide } else { mm(in_mm(slide)) }
}
