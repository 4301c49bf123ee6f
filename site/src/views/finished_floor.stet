// The picture at the head of the painter's sheet. It marks the two walls that places are measured
// from.
import ../rules/geometry { Point, Rectangle }
import ../rules/ticks { in_mm, mm }
import ../rules/vector { nearest }
import ../state/editor
import ../state/findings
import ./drawing { Paintwork }
import ./fixtures { Fixtures }
import ./name_tags { NameTags }
import ./paths
import ./picture { PaperFloor }

pub view FinishedFloor() {
  live length = in_mm(editor.plan.length)
  live width = in_mm(editor.plan.width)

  // The floor fills the page's width, unless it would then be too tall for a sheet of paper.
  live pixel = max(F64(@length) / 680.0, F64(@width) / 820.0)
  live margin = mm(nearest(22.0 * @pixel))
  live scene =
    editor.plan.floor().widened(mm(nearest(@pixel))).reaching(Point { x: -@margin, y: -@margin })

  <svg
    id="finished-floor"
    viewBox={paths.view_box(@scene)}
    role="img"
    aria-label="The finished floor"
  >
    <PaperFloor pixel={@pixel}/>
    <Fixtures fixtures={editor.plan.fixtures} pixel={@pixel}/>
    <path class="walls" d="M0 {@width}V0H{@length}" stroke-width={@pixel * 4.0}/>
    <g class="wall-names" font-size={@pixel * 12.0}>
      <text x={@length / 2} y={@pixel * -8.0}>"Top wall"</text>
      <text x={-@width / 2} y={@pixel * -8.0} transform="rotate(-90)">"Left wall"</text>
    </g>
    <Paintwork courts={editor.plan.courts} lines={findings.lines} pixel={@pixel}/>
    <NameTags plan={editor.plan} pixel={@pixel}/>
  </svg>
}
