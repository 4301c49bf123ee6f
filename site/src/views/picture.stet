// A still picture of the floor, for the painter's sheet.
import ../rules/vector { Vector }
import ../state/editor
import ./drawing { Area }
import ./paths

// The millimeters in one pixel, when the picture is as wide as a sheet of paper.
pub live pixel = drawing.pixel_to_fit(editor.plan.floor(), Vector { x: 700.0, y: 400.0 })

pub view Picture(label: Str, children: view()) {
  <svg
    viewBox={paths.view_box(drawing.scene(editor.plan.floor(), @pixel))}
    role="img"
    aria-label={label}
    style.width="100%"
    style.max-height="400px"
  >
    <PaperFloor pixel={@pixel}/>
    children()
  </svg>
}

pub view PaperFloor(pixel: F64) {
  <Area area={editor.plan.floor()} fill="#e8d0a6" stroke="#57504a" stroke-width={pixel * 2.0}/>
}
