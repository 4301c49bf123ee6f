// The fixtures, in the order that they were added.
import ../rules/fixture { ready_made }
import ../rules/item { Item }
import ../rules/plan { most_fixtures }
import ../state/editor
import ./item_list { AddMenu, Layer }

pub view FixtureList() {
  <section class="panel" aria-label="Fixtures">
    <header>
      <h2>"Fixtures"</h2>
      <AddMenu
        title="Add fixture"
        choices={ready_made.map(Item.fixture)}
        is_full={editor.plan.is_full_of_fixtures()}
      />
    </header>
    if not editor.plan.fixtures.is_empty() {
      <ul class="fixture-list">
        for fixture in editor.plan.fixtures {
          <li class.selected={editor.selected?.id() == fixture.id}>
            <Layer
              item={:fixture(fixture)}
              size={editor.units.by(fixture.across, fixture.down)}
              lock_tip="A locked fixture can't be slid or turned"
            />
          </li>
        }
      </ul>
    }
    if editor.plan.is_full_of_fixtures() {
      <p class="hint">"A floor can have up to {most_fixtures} fixtures."</p>
    }
  </section>
}
