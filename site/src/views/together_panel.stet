// The groups of courts that can be in use at the same time.
import ../rules/court { Court }
import ../rules/stroke { strokes_of }
import ../state/editor
import ../state/findings
import ./drawing { Area }
import ./paths

// Many small courts can be combined in over a thousand ways.
const most_shown = 24

pub view TogetherPanel() {
  <section class="panel together" aria-label="Playable together">
    <header>
      <h2>"Playable together"</h2>
      <p class="hint wide-only">"In each group, no court enters another's clear space."</p>
    </header>
    <Groups/>
  </section>
}

pub view Groups() {
  live hidden = findings.groups.size - most_shown

  // Here the arrow keys scroll the list, and mustn't slide the court.
  <ul
    class="groups"
    tabindex="0"
    aria-label="Groups of courts"
    on.keydown={if event.key.starts_with("Arrow") { event.stop_propagation() }}
  >
    for group in findings.groups.first_items(most_shown) key group {
      <GroupCard courts={group.filter_map(rank => editor.plan.courts.get(rank))}/>
    }
    if findings.groups.is_empty() { <li class="hint">"No court is on the floor."</li> }
    if @hidden > 0 {
      <li class="hint">"And {@hidden} more, none of them larger."</li>
    }
  </ul>
}

view GroupCard(courts: [Court]) {
  <li class="group" class.alone={courts.size == 1}>
    <svg viewBox={paths.view_box(editor.plan.floor())} aria-hidden="true">
      <Area area={editor.plan.floor()} class="boards"/>
      for court in courts {
        <Area area={court.clear_space()} fill={court.color.css} fill-opacity="0.18"/>
      }
      for court in courts {
        <Area area={court.bounds()} fill={court.color.css} fill-opacity="0.85"/>
      }
      <path class="outlines" d={paths.outline(strokes_of(courts))}/>
    </svg>
    <span>
      <strong>
        if courts.size == 1 { "On its own " } else { "{courts.size} at once " }
      </strong>
      for index, court in courts {
        <span class="unbroken">
          {court.name}if index + 1 < courts.size { "," }
        </span>" "
      }
    </span>
  </li>
}
