// Follows the pointer that's sliding a court or a fixture.
import ../rules/slide { Slide }
import ../rules/ticks { mm }
import ../rules/vector { Vector, nearest }
import ./editor

// A press that moves fewer pixels than this is a click, and leaves the court where it is.
const slack = 4.0

// `start` is on the floor, in millimeters, and `pressed_at` is on the screen.
type Grip { id: Int, pointer: Int, start: Vector, pressed_at: Vector }

pub var is_snapping = true
var grip: Grip? = none

pub fn set_snapping(is_on: Bool) { @is_snapping = is_on }

pub fn grab(id: Int, event: PointerEvent, start: Vector) {
  // A finger doesn't take over from the mouse or a pen, nor they from it.
  if @grip is some(held) and held.pointer != event.id { return }
  editor.select(id)
  @grip = Grip { id, pointer: event.id, start, pressed_at: on_screen(event) }
}

pub fn follow(event: PointerEvent, point: Vector) {
  held = @grip else return
  if held.pointer != event.id { return }
  if editor.slide is none and on_screen(event).minus(held.pressed_at).length() < slack { return }
  editor.show_slide(Slide {
    id: held.id,
    right: mm(nearest(point.x - held.start.x)),
    down: mm(nearest(point.y - held.start.y)),
    snaps: @is_snapping and not event.alt,
  })
}

pub fn drop(event: PointerEvent) {
  if @grip?.pointer != event.id { return }
  @grip = none
  editor.drop_slide()
}

pub fn cancel() {
  @grip = none
  editor.show_slide(none)
}

// A button that's let go in another window may never be reported.
task cancel_on_leaving {
  loop {
    await Window.wait_for(["blur"])
    cancel()
  }
}

fn on_screen(event: PointerEvent) -> Vector { Vector { x: event.client_x, y: event.client_y } }
