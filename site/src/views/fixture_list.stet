// The fixtures, in the order that they were added.
import icons { Icon }
import widgets/menus
import ../rules/fixture { ready_made }
import ../rules/placing { centered }
import ../rules/plan { most_fixtures }
import ../state/editor
import ./court_list { Layer }
import ./fixtures { FixtureSwatch }

pub view FixtureList() {
  <section class="panel" aria-label="Fixtures">
    <header><h2>"Fixtures"</h2><AddMenu/></header>
    if not editor.plan.fixtures.is_empty() {
      <ul class="fixture-list">
        for fixture in editor.plan.fixtures {
          <li class.selected={editor.selected?.id() == fixture.id}>
            <Layer
              id={fixture.id}
              name={fixture.name}
              size={editor.units.by(fixture.across, fixture.down)}
              is_locked={fixture.is_locked}
              lock_tip="A locked fixture can't be slid or turned"
              on.lock={editor.change_fixture(fixture.id, it => it.is_locked = not it.is_locked)}
            >
              <FixtureSwatch state={fixture.state}/>
            </Layer>
          </li>
        }
      </ul>
    }
    if editor.plan.is_full_of_fixtures() {
      <p class="hint">"A floor can have up to {most_fixtures} fixtures."</p>
    }
  </section>
}

view AddMenu() {
  <menus.Menu class="small" disabled={editor.plan.is_full_of_fixtures()}>
    view label() { <Icon name={icons.plus}/>"Add fixture" }
    for fixture in ready_made key fixture.name {
      <menus.MenuItem on.click={editor.add(centered(editor.plan, :fixture(fixture)))}>
        <FixtureSwatch state={fixture.state}/>{fixture.name}
      </menus.MenuItem>
    }
  </menus.Menu>
}
