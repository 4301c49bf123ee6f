// Follows the mouse, a pen or the fingers on the floor, and decides what each press is.
//
// - A press on a court or a fixture picks it up. It's a click, which only selects, until it has
//   moved a few pixels. Then it's a drag.
// - A press on bare floor is left to Zoomable, which pans if the floor is zoomed in.
// - A second finger makes a pinch, whatever is under either.
import extra/gestures { Motion, Pointers }
import ../rules/slide { Slide }
import ../rules/ticks { mm }
import ../rules/vector { Vector, nearest }
import ./editor

// A press that moves fewer pixels than this is a click.
const slack = 4.0

pub type Target = item(id: Int) | bare_floor

// What has been picked up. `start` is on the floor, in millimeters, and `pressed_at` is on the
// screen.
type Grip { id: Int, pointer: Int, start: Vector, pressed_at: Vector }

// `are_pinching` holds from when a second finger comes down until all are lifted.
type Fingers {
  down: Pointers = Pointers.new(),
  first_target: Target = :bare_floor,
  are_pinching: Bool = false,
}

pub var is_snapping = true
var next_target = Target.bare_floor
var grip: Grip? = none
var fingers = Fingers {}

pub fn set_snapping(is_on: Bool) { @is_snapping = is_on }

// An item's shape hears a press just before the floor does, and says so here.
pub fn aim_at(id: Int) { @next_target = :item(id) }

// Notes a press on the floor, and returns what's under it. It's none for the other mouse buttons.
pub fn press(event: PointerEvent) -> Target? {
  target = replace(edit @next_target, :bare_floor)
  if event.button != 0 { return none }
  if event.touch { add_finger(event, target) }

  // Zoomable mustn't hear of a gesture that began on an item, or it would move the view too.
  began_on = if event.touch { @fingers.first_target } else { target }
  if began_on is :item(_) { event.stop_propagation() }
  target
}

fn add_finger(event: PointerEvent, target: Target) {
  if @fingers.down.count() == 0 {
    @fingers.first_target = target
  } else {
    @fingers.are_pinching = true
  }

  @fingers.down.press(in_window(event))
}

type Press = pinch | pick_up(id: Int) | pan | click_on_floor

table kind_of_press(is_pinching: Bool, target: Target, is_zoomed: Bool) -> Press {
  true  | _           | _     => :pinch
  false | :item(id)   | _     => :pick_up(id)
  false | :bare_floor | true  => :pan
  false | :bare_floor | false => :click_on_floor
}

// Acts on a press, which is at this point of the floor.
pub fn begin(target: Target, event: PointerEvent, point: Vector, is_zoomed: Bool) {
  match kind_of_press(@fingers.are_pinching, target, is_zoomed) {
    :pinch => cancel_drag()
    :pick_up(id) => pick_up(id, event, point)
    :pan => {}
    :click_on_floor => if editor.slide is none { editor.select(none) }
  }
}

fn pick_up(id: Int, event: PointerEvent, start: Vector) {
  // A finger doesn't take over from the mouse or a pen, nor they from it.
  if @grip is some(held) and held.pointer != event.id { return }
  editor.select(id)
  @grip = Grip { id, pointer: event.id, start, pressed_at: on_screen(event) }
}

pub fn follow_drag(event: PointerEvent, point: Vector) {
  held = @grip else return
  if held.pointer != event.id { return }
  is_click = editor.slide is none and on_screen(event).minus(held.pressed_at).length() < slack
  if is_click { return }
  editor.show_slide(Slide {
    id: held.id,
    right: mm(nearest(point.x - held.start.x)),
    down: mm(nearest(point.y - held.start.y)),
    snaps: @is_snapping and not event.alt,
  })
}

// The step of a pinch that began on an item, since Zoomable doesn't know of that. It's measured
// from the window's corner.
pub fn follow_pinch(event: PointerEvent) -> Motion? {
  motion = @fingers.down.move(in_window(event))
  if @fingers.are_pinching and @fingers.first_target is :item(_) { motion } else { none }
}

pub fn drop(event: PointerEvent) {
  if @grip?.pointer != event.id { return }
  @grip = none
  editor.drop_slide()
}

pub fn cancel_drag() {
  @grip = none
  editor.show_slide(none)
}

pub fn lift_finger(event: PointerEvent) {
  @fingers.down.cancel(event)
  if @fingers.down.count() == 0 { @fingers.are_pinching = false }
}

pub fn forget_fingers() { @fingers = Fingers {} }

// A button that's let go in another window may never be reported.
task cancel_on_leaving {
  loop {
    await Window.wait_for(["blur"])
    cancel_drag()
  }
}

fn on_screen(event: PointerEvent) -> Vector { Vector { x: event.client_x, y: event.client_y } }

// An event's own place is measured on the floor, which moves as it's zoomed.
fn in_window(event: PointerEvent) -> PointerEvent {
  PointerEvent { ..event, x: event.client_x, y: event.client_y }
}
