// Tells a pinch from a drag. Zoomable mustn't hear of a finger that picks something up, or it would
// move the view too. So a pinch that starts with such a finger is followed here.
import extra/gestures { Motion, Pointers }

pub type Fingers {
  down: Pointers = Pointers.new(),
  // Whether the first finger came down on a court or a fixture.
  pub readonly began_on_item: Bool = false,
  // This holds from when a second finger comes down until all are lifted.
  pub readonly are_pinching: Bool = false,
}

pub fn Fingers.new() -> Fingers { Fingers {} }

pub fn Fingers.press(edit self, event: PointerEvent, is_on_item: Bool) {
  if @down.count() == 0 { @began_on_item = is_on_item } else { @are_pinching = true }
  @down.press(in_window(event))
}

// The step of a pinch that Zoomable doesn't know of, measured from the window's corner.
pub fn Fingers.move(edit self, event: PointerEvent) -> Motion? {
  motion = @down.move(in_window(event))
  if @are_pinching and @began_on_item { motion } else { none }
}

pub fn Fingers.lift(edit self, event: PointerEvent) {
  @down.cancel(event)
  if @down.count() == 0 { @are_pinching = false }
}

// An event's own place is measured on the floor, which moves as it's zoomed.
fn in_window(event: PointerEvent) -> PointerEvent {
  PointerEvent { ..event, x: event.client_x, y: event.client_y }
}
