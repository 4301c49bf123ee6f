// A field saves what's typed in it when it's left, and not when it's removed.
import browser

// A touch and the Print command leave the focus where it is. So they wait for this before they do
// anything that would take a form off the screen.
pub fn finish() {
  field = document.active_element?.as<HTMLInputElement>() else return
  field.blur()
  await next_draw()
}
