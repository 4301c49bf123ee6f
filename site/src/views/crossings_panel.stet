// Which court breaks for which, each with a close-up of one place where it does.
import ../rules/breaks { Break }
import ../rules/geometry { Rectangle }
import ../rules/ticks { mm }
import ../state/editor
import ../state/findings
import ./drawing { Paintwork }
import ./paths
import ./show_more { ShowMore }
import ./viewport

// A full floor has nearly 200 pairs, and drawing every close-up would slow a drag.
const shown_at_first = 10

pub view CrossingsPanel() {
  var shows_all = false
  live pairs =
    findings.breaks.sorted_by(it => (it.rank, it.over)).group_by(it => (it.rank, it.over)).values()

  <section class="panel" aria-label="Crossings">
    <header><h2>"Crossings"</h2><span class="badge">{findings.breaks.size}</span></header>
    if @pairs.is_empty() { <p class="hint">"No line crosses another court's."</p> }
    <ul>
      for index, breaks in @pairs.first_items(if @shows_all { @pairs.size } else { shown_at_first })
          key index {
        <li><Crossing breaks={breaks}/></li>
      }
    </ul>
    <ShowMore hidden={@pairs.size - shown_at_first} shows_all={edit @shows_all}/>
  </section>
}

// Each click goes to the next of the places.
view Crossing(breaks: [Break]) {
  var visits = 0

  fn visit_next() {
    viewport.look_at(breaks[@visits % breaks.size].place)
    @visits += 1
  }

  first = breaks.first() else return
  lower = editor.plan.courts.get(first.rank) else return
  higher = editor.plan.courts.get(first.over) else return
  area = Rectangle.around(first.place, mm(260))

  <button class="plain finding crossing" on.click={visit_next()}>
    <svg viewBox={paths.view_box(area)} aria-hidden="true">
      <Paintwork
        courts={editor.plan.courts}
        lines={findings.lines.filter(
          line => line.stroke.bounds.widened(line.stroke.width).meets(area)
        )}
      />
    </svg>
    <span>
      "{lower.name} breaks for {higher.name} "<small>{breaks.size.with_noun("place")}</small>
    </span>
  </button>
}
