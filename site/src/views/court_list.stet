// The courts as layers, in order of rank.
import icons { Icon }
import extra/sortable { Sortable }
import widgets/menus
import ../rules/court { Court }
import ../rules/plan { most_courts }
import ../rules/sports
import ../state/editor
import ./swatch { Swatch }

pub view CourtList() {
  <section class="panel" aria-label="Courts">
    <header><h2>"Courts"</h2><AddMenu/></header>
    <Sortable
      items={editor.plan.courts}
      id={court => court.id}
      name={court => court.name}
      label="Courts by rank"
      class="layers"
      on.move={editor.change(it => value.apply(edit it.courts, court => court.id))}
    >
      view row(court) { <Layer court={court}/> }
    </Sortable>
    <p class="hint">
      if editor.plan.courts.is_empty() {
        "The floor is bare. Add a court to begin."
      } else {
        "Drag to rank them. The higher court's line stays whole at a crossing."
      }
    </p>
    if editor.plan.is_full() {
      <p class="hint">"A floor can have up to {most_courts} courts."</p>
    }
  </section>
}

view AddMenu() {
  <menus.Menu class="small" disabled={editor.plan.is_full()}>
    view label() { <Icon name={icons.plus}/>"Add court" }
    for sport in sports.all key sport.name {
      <menus.MenuItem on.click={editor.add(editor.plan.centered(sport))}>
        <Swatch color={sport.color}/>{sport.name}
      </menus.MenuItem>
    }
  </menus.Menu>
}

view Layer(court: Court) {
  live is_selected = editor.selected?.id == court.id

  <button
    class="plain layer"
    aria-label={court.name}
    aria-pressed={@is_selected}
    on.click={editor.select(if @is_selected { none } else { court.id })}
  >
    <Swatch color={court.color}/>
    <span class="layer-name">{court.name}</span>
    <small>{editor.plan.units.roughly_by(court.length.size, court.width.size)}</small>
  </button>
  <button
    class="ghost icon small lock"
    aria-label="Lock {court.name}"
    aria-pressed={court.is_locked}
    data-tip="A locked court can't be slid, turned or snapped"
    on.click={editor.change_court(court.id, it => it.is_locked = not it.is_locked)}
  >
    <Icon name={if court.is_locked { icons.lock } else { icons.lock_open }}/>
  </button>
}
