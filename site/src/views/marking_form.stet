// The fields of one line or arc.
import ../rules/geometry { length_limit }
import ../rules/marking { Anchor, Arc, Marking, Offset, Shape, Spot, smallest_radius }
import ./length_field { LengthField }

// The words match the picture beside the form, which shows the court with no turns.
table Direction | near_edge: Str | far_edge: Str {
  along         | "left end"     | "right end"
  across        | "top side"     | "bottom side"
}

pub view MarkingForm(marking: Marking, on.enter: Marking) {
  fn reshape(shape: Shape) { on.enter(Marking { ..marking, shape }) }

  <label class="field">
    <span>"Marking name"</span>
    <input
      maxlength="40"
      value={marking.name}
      on.change={if not value.is_blank() { on.enter(Marking { ..marking, name: value.trim() }) }}
    />
  </label>
  match marking.shape {
    :line(from, to) => {
      <SpotFields name="Start" spot={from} on.enter={reshape(:line(value, to))}/>
      <SpotFields name="End" spot={to} on.enter={reshape(:line(from, value))}/>
    }
    :arc(arc) => <ArcFields arc={arc} on.enter={reshape(:arc(value))}/>
  }
  <div class="row" style.gap="20px">
    <label>
      <input
        type="checkbox"
        checked={marking.at_both_ends}
        on.change={on.enter(Marking { ..marking, at_both_ends: checked })}
      />
      "At both ends"
    </label>
    <label>
      <input
        type="checkbox"
        checked={marking.on_both_sides}
        on.change={on.enter(Marking { ..marking, on_both_sides: checked })}
      />
      "On both sides"
    </label>
  </div>
}

view ArcFields(arc: Arc, on.enter: Arc) {
  <SpotFields name="Center" spot={arc.center} on.enter={on.enter(Arc { ..arc, center: value })}/>
  <div class="fields">
    <LengthField
      label="Radius"
      length={arc.radius}
      least={smallest_radius}
      most={length_limit}
      on.enter={on.enter(Arc { ..arc, radius: value })}
    />
    <label class="field">
      <span>"Sweep (°)"</span>
      <input
        type="number"
        min="1"
        max="360"
        step="any"
        value={arc.sweep}
        on.change={on.enter(Arc { ..arc, sweep: value })}
      />
    </label>
    <label class="field">
      <span>"Facing (°)"</span>
      <input
        type="number"
        min="-360"
        max="360"
        step="any"
        value={arc.facing}
        on.change={on.enter(Arc { ..arc, facing: value })}
      />
    </label>
  </div>
  <p class="hint">"A sweep of 360° is a circle. An arc bulges right at 0°, and down at 90°."</p>
}

view SpotFields(name: Str, spot: Spot, on.enter: Spot) {
  <OffsetFields
    name={name}
    direction={:along}
    offset={spot.along}
    on.enter={on.enter(Spot { ..spot, along: value })}
  />
  <OffsetFields
    name={name}
    direction={:across}
    offset={spot.across}
    on.enter={on.enter(Spot { ..spot, across: value })}
  />
}

view OffsetFields(name: Str, direction: Direction, offset: Offset, on.enter: Offset) {
  <div class="fields">
    <LengthField
      label="{name}, {direction.name}"
      length={offset.distance}
      least={-length_limit}
      most={length_limit}
      on.enter={on.enter(Offset { ..offset, distance: value })}
    />
    <label class="field">
      <span>"from the"</span>
      <select
        aria-label="{name}, {direction.name}, from the"
        value={offset.anchor}
        on.change={on.enter(Offset { ..offset, anchor: value })}
      >
        <option value={Anchor.near.name}>{direction.near_edge}</option>
        <option value={Anchor.middle.name}>"middle"</option>
        <option value={Anchor.far.name}>{direction.far_edge}</option>
      </select>
    </label>
  </div>
}
