// The floor that the courts are arranged on.
import extra/zoomable { Zoom, Zoomable }
import ../state/editor
import ../state/findings
import ./drawing { Boards, Paintwork }
import ./paths

pub view Floor() {
  var zoom = Zoom.new()
  live scene = editor.plan.floor().widened(editor.plan.length / 40)

  // Roughly the millimeters in one pixel, for what should look the same size at any zoom.
  live pixel = F64(max(@scene.x.length(), @scene.y.length() * 4 / 3)) / 800.0 / @zoom.scale

  <div class="frame">
    <Zoomable label="Gym floor" zoom={edit @zoom} most={24.0} fills wheel_zooms>
      <svg
        id="floor"
        viewBox={paths.view_box(@scene)}
        role="group"
        aria-label="Courts on the floor"
      >
        <Boards floor={editor.plan.floor()}/>
        <Paintwork
          courts={editor.plan.courts}
          lines={findings.lines}
          thinnest={(@pixel * 1.7).to_int_clamped()}
        />
      </svg>
    </Zoomable>
  </div>
}
