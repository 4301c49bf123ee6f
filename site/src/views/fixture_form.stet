// The selected fixture's details.
import icons { Icon }
import ../rules/fixture { Fixture, State, thinnest_fixture }
import ../rules/geometry { length_limit }
import ../state/editor
import ./length_field { LengthField }

pub view FixtureForm(fixture: Fixture) {
  fn change(make_change: fn(edit Fixture)) { editor.change_fixture(fixture.id, make_change) }

  <section class="panel" aria-label="Selected fixture">
    <header>
      <h2>{fixture.name}</h2>
      <button class="ghost small" on.click={editor.select(none)}>
        <Icon name={icons.settings_2}/>"Gym settings"
      </button>
    </header>
    <div class="fields">
      <label class="field">
        <span>"Name"</span>
        <input
          maxlength="40"
          value={fixture.name}
          on.change={editor.change(it => it.rename(fixture.id, value))}
        />
      </label>
      <label class="field">
        <span>"Kind"</span>
        <select value={fixture.state} on.change={change(it => it.state = value)}>
          for state in State.all { <option value={state.name}>{state.label}</option> }
        </select>
      </label>
    </div>
    <div class="fields">
      <LengthField
        label="Size across"
        length={fixture.across}
        least={thinnest_fixture}
        most={length_limit}
        on.enter={change(it => it.across = value)}
      />
      <LengthField
        label="Size down"
        length={fixture.down}
        least={thinnest_fixture}
        most={length_limit}
        on.enter={change(it => it.down = value)}
      />
    </div>
    <div class="fields">
      <LengthField
        label="From left wall"
        length={fixture.left}
        least={-length_limit}
        most={length_limit}
        disabled={fixture.is_locked}
        on.enter={change(it => it.left = value)}
      />
      <LengthField
        label="From top wall"
        length={fixture.top}
        least={-length_limit}
        most={length_limit}
        disabled={fixture.is_locked}
        on.enter={change(it => it.top = value)}
      />
    </div>
    <p class="hint">"Its place is its top left corner's, and is negative past the wall."</p>
  </section>
}
