// The floor's size, and the settings that apply to every court.
import ../rules/court { shortest_side }
import ../rules/geometry { length_limit }
import ../rules/plan { Plan, shortest_piece_limit, widest_break_gap, widest_close_distance }
import ../rules/snap_moves { longest_reach }
import ../rules/units { Units }
import ../state/editor { change }
import ./length_field { LengthField }

pub view GymForm(plan: Plan) {
  <section class="panel" aria-label="Gym">
    <h2>"Gym"</h2>
    <div class="fields">
      <label class="field">
        <span>"Gym name"</span>
        <input
          maxlength="60"
          value={plan.name}
          on.change={if not value.is_blank() { change(it => it.name = value.trim()) }}
        />
      </label>
      <label class="field">
        <span>"Units"</span>
        <select value={plan.units} on.change={change(it => it.units = value)}>
          for choice in Units.all { <option value={choice.name}>{choice.label}</option> }
        </select>
      </label>
    </div>
    <div class="fields">
      <LengthField
        label="Floor length"
        length={plan.length}
        least={shortest_side}
        most={length_limit}
        on.enter={change(it => it.length = value)}
      />
      <LengthField
        label="Floor width"
        length={plan.width}
        least={shortest_side}
        most={length_limit}
        on.enter={change(it => it.width = value)}
      />
    </div>
  </section>
  <section class="panel" aria-label="Line rules">
    <h2>"Line rules"</h2>
    <LengthField
      label="Snap lines that are within"
      length={plan.snap_reach}
      least={0}
      most={longest_reach}
      is_fine
      on.enter={change(it => it.snap_reach = value)}
    />
    <LengthField
      label="Flag parallels closer than"
      length={plan.close_distance}
      least={0}
      most={widest_close_distance}
      is_fine
      on.enter={change(it => it.close_distance = value)}
    />
    <LengthField
      label="Bare floor on each side of a crossing"
      length={plan.break_gap}
      least={0}
      most={widest_break_gap}
      is_fine
      on.enter={change(it => it.break_gap = value)}
    />
    <LengthField
      label="Shortest piece to paint"
      length={plan.shortest_piece}
      least={0}
      most={shortest_piece_limit}
      is_fine
      on.enter={change(it => it.shortest_piece = value)}
    />
    <p class="hint">
      "Sizes and distances are to the center of a line. "
      "Select a court to edit its size, clear space and markings."
    </p>
  </section>
}
