// The frame that the floor is zoomed in, and the scale between its pixels and the floor.
import page
import extra/gestures { Motion }
import extra/zoomable { Zoom, Zoomable }
import extra/zoomable/zoom { Extent }
import ../rules/geometry { Point }
import ../rules/ticks { in_mm }
import ../rules/vector { Vector }
import ../state/editor
import ./drawing

// The farthest that the floor zooms in.
const closest = 24.0

// The millimeters of floor that are across the frame, in a close look at one place.
const close_up_width = 7000.0

var zoom = Zoom.new()
var frame = Vector { x: 800.0, y: 600.0 }

pub live is_zoomed = @zoom.scale > 1.0

// The millimeters in one pixel, with the whole floor in view and as it's zoomed now.
live unzoomed_pixel = drawing.pixel_to_fit(editor.plan.floor(), @frame)
pub live pixel = @unzoomed_pixel / @zoom.scale

pub live scene = drawing.scene(editor.plan.floor(), @unzoomed_pixel)

// The place on the floor that's under the pointer, in millimeters, for an event on its <svg>.
pub fn point_under(event: PointerEvent) -> Vector {
  scale =
    max(F64(in_mm(@scene.x.length())) / event.width, F64(in_mm(@scene.y.length())) / event.height)
  Vector {
    x: F64(in_mm(@scene.x.middle())) + (event.x - event.width / 2.0) * scale,
    y: F64(in_mm(@scene.y.middle())) + (event.y - event.height / 2.0) * scale,
  }
}

// Zooms in until a few meters around this place fill the frame.
pub fn look_at(place: Point) {
  @zoom = Zoom.new(
    scale: min(@unzoomed_pixel * @frame.x / close_up_width, closest),
    x: 0.5 + F64(in_mm(place.x - @scene.x.middle())) / (@unzoomed_pixel * @frame.x),
    y: 0.5 + F64(in_mm(place.y - @scene.y.middle())) / (@unzoomed_pixel * @frame.y),
  )

  Window.scroll_into_view("frame")
}

pub fn show_all() { @zoom = Zoom.new() }

// Moves and zooms the view with a gesture that's measured from the window's corner.
pub fn follow(motion: Motion) {
  box = page.rect("#frame") else return
  @zoom.follow(
    Motion { ..motion, x: motion.x - box.x, y: motion.y - box.y },
    Extent.new(box.width, box.width),
    Extent.new(box.height, box.height),
    closest,
  )
}

pub view Viewport(children: view(), ...div) {
  task measure {
    await page.watch_rect("#frame", found => {
      if found is some(box) { @frame = Vector { x: box.width, y: box.height } }
    })
  }

  <div id="frame" ...>
    <Zoomable label="Gym floor" zoom={edit @zoom} most={closest} fills wheel_zooms>
      children()
    </Zoomable>
  </div>
}
