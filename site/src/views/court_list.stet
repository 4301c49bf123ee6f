// The courts as layers, in order of rank.
import icons { Icon }
import extra/sortable { Sortable }
import widgets/menus
import ../rules/court { Court }
import ../rules/placing { centered }
import ../rules/plan { most_courts }
import ../rules/sports
import ../state/editor
import ./swatch { Swatch }

pub view CourtList() {
  <section class="panel" aria-label="Courts">
    <header><h2>"Courts"</h2><AddMenu/></header>
    <Sortable
      items={editor.plan.courts}
      id={court => court.id}
      name={court => court.name}
      label="Courts by rank"
      class="layers"
      on.move={editor.change(it => value.apply(edit it.courts, court => court.id))}
    >
      view row(court) { <CourtRow court={court}/> }
    </Sortable>
    <p class="hint">
      if editor.plan.courts.is_empty() {
        "The floor is bare. Add a court to begin."
      } else {
        "Drag to rank them. The higher court's line stays whole at a crossing."
      }
    </p>
    if editor.plan.is_full_of_courts() {
      <p class="hint">"A floor can have up to {most_courts} courts."</p>
    }
  </section>
}

view AddMenu() {
  <menus.Menu class="small" disabled={editor.plan.is_full_of_courts()}>
    view label() { <Icon name={icons.plus}/>"Add court" }
    for sport in sports.all key sport.name {
      <menus.MenuItem on.click={editor.add(centered(editor.plan, :court(sport)))}>
        <Swatch color={sport.color}/>{sport.name}
      </menus.MenuItem>
    }
  </menus.Menu>
}

view CourtRow(court: Court) {
  <Layer
    id={court.id}
    name={court.name}
    size={editor.units.roughly_by(court.length.size, court.width.size)}
    is_locked={court.is_locked}
    lock_tip="A locked court can't be slid, turned or snapped"
    on.lock={editor.change_court(court.id, it => it.is_locked = not it.is_locked)}
  >
    <Swatch color={court.color}/>
  </Layer>
}

// A row that selects or locks a court or a fixture. Its children go before the name.
pub view Layer(
  id: Int,
  name: Str,
  size: Str,
  is_locked: Bool,
  lock_tip: Str,
  children: view(),
  on.lock,
) {
  live is_selected = editor.selected?.id() == id

  <button
    class="plain layer"
    aria-label={name}
    aria-pressed={@is_selected}
    on.click={editor.select(if @is_selected { none } else { id })}
  >
    children()
    <span class="layer-name">{name}</span>
    <small>{size}</small>
  </button>
  <button
    class="ghost icon small lock"
    aria-label="Lock {name}"
    aria-pressed={is_locked}
    data-tip={lock_tip}
    on.click={on.lock()}
  >
    <Icon name={if is_locked { icons.lock } else { icons.lock_open }}/>
  </button>
}
