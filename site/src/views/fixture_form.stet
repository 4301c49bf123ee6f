// The selected fixture's details.
import ../rules/fixture { Fixture, State, thinnest_fixture }
import ../rules/geometry { length_limit }
import ../rules/item { Item }
import ../state/editor
import ./item_form { ItemHeader, NameField, PlaceFields }
import ./length_field { LengthField }

pub view FixtureForm(fixture: Fixture) {
  live item = Item.fixture(fixture)

  fn change(make_change: fn(edit Fixture)) { editor.change_fixture(fixture.id, make_change) }

  <section class="panel" aria-label="Selected fixture">
    <ItemHeader item={@item}/>
    <div class="fields">
      <NameField item={@item}/>
      <label class="field">
        <span>"Kind"</span>
        <select value={fixture.state} on.change={change(it => it.state = value)}>
          for state in State.all { <option value={state.name}>{state.label}</option> }
        </select>
      </label>
    </div>
    <div class="fields">
      <LengthField
        label="Size across"
        length={fixture.across}
        least={thinnest_fixture}
        most={length_limit}
        on.enter={change(it => it.across = value)}
      />
      <LengthField
        label="Size down"
        length={fixture.down}
        least={thinnest_fixture}
        most={length_limit}
        on.enter={change(it => it.down = value)}
      />
    </div>
    <PlaceFields item={@item}/>
    <p class="hint">"Its place is its top left corner's, and is negative past the wall."</p>
  </section>
}
