// Finds the lines of one court that nearly match lines of the others.
import ./court { Court, Extent }
import ./geometry { Axis, Point }
import ./marking { Offset, Shape, Spot }
import ./painting { distinct }
import ./parallels { close_pairs_after }
import ./stroke { Stroke, strokes_of }
import ./ticks { is_negligible, millimeter, mm, stray_half }
import ./track { Track }

// It isn't worth moving a court to share less than this.
const shortest_match = mm(300)

// If the court's `offset` were at `target` on the floor, it would share `length` of line.
pub data Match { offset: Offset, target: Int, length: Int }

// How far the target is from the court's line.
pub fn Match.miss(self, extent: Extent) -> Int { @target - extent.place(@offset) }

// How far the court has to slide to make the match.
pub fn Match.slide(self, extent: Extent) -> Int {
  @miss(extent) - stray_half(@target.abs()) + stray_half(extent.place(@offset).abs())
}

// The length that the court shares with the others, less the length that is too close to them.
pub fn fit(court: Court, others: [Stroke], close_distance: Int) -> Int {
  own = distinct(strokes_of([court]))
  unshared = own.flat_map(stroke => {
    shared = others.filter(it => it.track.coincides_with(stroke.track)).map(it => it.span)

    // It's given a rank that none of the others has.
    stroke.span.without(shared).map(span => Stroke { ..stroke, span, rank: -1 })
  })

  own.sum(it => it.span.length())
    - unshared.sum(it => it.span.length())
    - close_pairs_after(others, unshared, close_distance).sum(pair => pair.length())
}

// What the court could share by moving along this axis, however far that is. A ring has to match on
// the other axis too, where the court is taken to end up at `aside`, give or take the `slack`.
pub fn matches_along(
  axis: Axis,
  court: Court,
  others: [Stroke],
  aside: Extent,
  slack: Int = 0,
) -> List<Match> {
  figures = court.figures()
  var matches = List<Match>()
  for own in strokes_of([court]) {
    handle = handle_of(figures[own.figure].shape)
    level = aside.place(offset_of(handle, axis.other()))
    for other in others {
      length = own.span.overlap(other.span).length()
      if length < shortest_match { continue }
      if other.track is :ring(center, _)
          and (center.on(axis.other()) - level).abs() >= slack + millimeter {
        continue
      }

      target = target_for(axis, court.place(handle), own.track, other.track) else continue
      matches.push(Match { offset: offset_of(handle, axis), target, length })
    }
  }

  matches
}

// The spot by which a shape is brought onto another's track.
fn handle_of(shape: Shape) -> Spot {
  match shape {
    :line(from, _) => from
    :arc(arc) => arc.center
  }
}

fn offset_of(spot: Spot, axis: Axis) -> Offset {
  if axis is :x { spot.along } else { spot.across }
}

// Where the handle has to be on this axis for `own` to become the same track as `other`.
fn target_for(axis: Axis, handle: Point, own: Track, other: Track) -> Int? {
  match (own, other) {
    (:straight(step, _), :straight(other_step, offset)) if step == other_step =>
      slid_onto(axis, handle, step, offset)
    (:ring(_, radius), :ring(center, other_radius)) if is_negligible(radius - other_radius) =>
      center.on(axis)
    else => none
  }
}

// Solves a straight track's equation for one of the handle's coordinates. It's none if the track
// runs along that axis, or if it's slanted and passes between two whole ticks.
fn slid_onto(axis: Axis, handle: Point, step: Point, offset: Int) -> Int? {
  (product, factor) = match axis {
    :x => (step.x * handle.y - offset, step.y)
    :y => (step.y * handle.x + offset, step.x)
  }

  if factor != 0 and product % factor == 0 { product / factor } else { none }
}
