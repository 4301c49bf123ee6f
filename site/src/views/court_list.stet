// The courts as layers, in order of rank.
import extra/sortable { Sortable }
import ../rules/item { Item }
import ../rules/plan { most_courts }
import ../rules/sports
import ../state/editor
import ./item_list { AddMenu, Layer }

pub view CourtList() {
  <section class="panel" aria-label="Courts">
    <header>
      <h2>"Courts"</h2>
      <AddMenu
        title="Add court"
        choices={sports.all.map(Item.court)}
        is_full={editor.plan.is_full_of_courts()}
      />
    </header>
    <Sortable
      items={editor.plan.courts}
      id={court => court.id}
      name={court => court.name}
      label="Courts by rank"
      class="layers"
      on.move={editor.change(it => value.apply(edit it.courts, court => court.id))}
    >
      view row(court) {
        <Layer
          item={:court(court)}
          size={editor.units.roughly_by(court.length.size, court.width.size)}
          lock_tip="A locked court can't be slid, turned or snapped"
        />
      }
    </Sortable>
    <p class="hint">
      if editor.plan.courts.is_empty() {
        "The floor is bare. Add a court to begin."
      } else {
        "Drag to rank them. The higher court's line stays whole at a crossing."
      }
    </p>
    if editor.plan.is_full_of_courts() {
      <p class="hint">"A floor can have up to {most_courts} courts."</p>
    }
  </section>
}
