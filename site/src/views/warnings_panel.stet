import icons { Icon }
import ../rules/warnings { Warning }
import ../state/editor
import ../state/findings
import ./show_more { ShowMore }
import ./viewport

const shown_at_first = 4

pub view WarningsPanel() {
  var shows_all = false
  live count = findings.warnings.size

  <section class="panel" aria-label="To check">
    <header>
      <h2>"To check"</h2><span class="badge" class.warning={@count > 0}>{@count}</span>
    </header>
    if @count == 0 {
      <p class="status success">"No close parallels, and room for every court."</p>
    }
    <ul>
      for index, warning in findings.warnings.first_items(
        if @shows_all { @count } else { shown_at_first }
      )
          key index {
        <li>
          <button class="plain finding caution" on.click={show(warning)}>
            <span class="warning"><Icon name={icons.triangle_alert}/></span>
            <span>"{warning.title} "<small>{warning.detail}</small></span>
          </button>
        </li>
      }
    </ul>
    <ShowMore hidden={@count - shown_at_first} shows_all={edit @shows_all}/>
  </section>
}

fn show(warning: Warning) {
  editor.select(warning.court_id)
  if warning.place is some(place) { viewport.look_at(place) } else { viewport.show_all() }
}
