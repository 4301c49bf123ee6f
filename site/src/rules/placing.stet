// Where a court or a fixture goes when it's centered, slid or copied.
import ./court { Court }
import ./fixture { Fixture }
import ./item { Item }
import ./plan { Plan }
import ./span { Span }
import ./ticks { half, mm }

// The room between a fixture and its copy.
const aisle = mm(1000)

// How far right and down a copy goes, if it has no room alongside.
const stagger = mm(1000)

pub fn centered(plan: Plan, item: Item) -> Item {
  bounds = item.bounds()
  item.moved_to(
    half(plan.length) - half(bounds.x.length()),
    half(plan.width) - half(bounds.y.length()),
  )
}

spec fn is_same_but_moved(after: Item, before: Item) -> Bool {
  match (after, before) {
    (:court(now), :court(was)) => identical(now, Court { ..was, left: now.left, top: now.top })
    (:fixture(now), :fixture(was)) =>
      identical(now, Fixture { ..was, left: now.left, top: now.top })
    else => false
  }
}

// The item after a slide, which ends on a whole step and keeps its middle on the floor.
pub fn slid(plan: Plan, item: Item, right: Int, down: Int) -> Item {
  claim is_same_but_moved(result, item)
  claim right != 0 or result.place().x == item.place().x
  claim down != 0 or result.place().y == item.place().y

  bounds = item.bounds()
  item.moved_to(
    slid_start(plan, item, bounds.x, right, plan.length),
    slid_start(plan, item, bounds.y, down, plan.width),
  )
}

// Where the item starts along one axis, on which it `covers` part of a floor that has this `room`.
fn slid_start(plan: Plan, item: Item, covers: Span, distance: Int, room: Int) -> Int {
  // Rounding a court that hasn't moved this way could pull it off a line that it shares.
  if distance == 0 { return covers.from }
  with_middle_on_floor = Span { from: 0, to: room }.moved(-half(covers.length()))
  limits = match item {
    :court(_) => with_middle_on_floor
    // It may have been put mostly past a wall on purpose, so it doesn't jump back.
    :fixture(_) => with_middle_on_floor.reaching(covers.from)
  }

  plan.units.to_nearest_step(covers.from + distance).clamp(limits.from, limits.to)
}

// A copy goes alongside the item, on a side that has room.
pub fn copy_of(plan: Plan, item: Item) -> Item {
  (place, (right, down)) = (item.place(), step_to_copy(item))
  beside = [1, -1].map(side => item.moved_to(place.x + side * right, place.y + side * down))
  beside.first_where(it => plan.floor().contains(it.bounds()))
    else slid(plan, item, stagger, stagger)
}

// How far right and down the copy is, or else left and up.
fn step_to_copy(item: Item) -> (Int, Int) {
  (pitch, goes_down) = match item {
    // It's past a side line, and just far enough away that both courts can be in use.
    :court(it) => (it.width.size + it.clear_at_sides, it.lies_along(:x))
    // It's across an aisle from the longer side.
    :fixture(it) => (min(it.across, it.down) + aisle, it.across > it.down)
  }

  if goes_down { (0, pitch) } else { (pitch, 0) }
}
