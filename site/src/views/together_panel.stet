// The groups of courts that can be in use at the same time.
import ../rules/court { Court }
import ../rules/listing { largest_shown }
import ../rules/plan { Plan }
import ../rules/stroke { strokes_of }
import ../rules/ticks { in_mm }
import ../rules/words { in_words }
import ../state/editor
import ../state/findings
import ./drawing { Area }
import ./fixtures { Fixtures }
import ./paths

pub view TogetherPanel() {
  <section class="panel together" aria-label="Playable together">
    <header>
      <h2>"Playable together"</h2>
      <p class="hint wide-only">"In each group, no court enters another's clear space."</p>
    </header>
    <Switches/>
    <Groups/>
  </section>
}

view Switches() {
  live movable = editor.plan.fixtures.filter(it => it.state is not :permanent)

  if not @movable.is_empty() {
    // Here the arrow keys scroll the switches, and mustn't slide what's selected.
    <div
      class="switches"
      on.keydown={if event.key.starts_with("Arrow") { event.stop_propagation() }}
    >
      for fixture in @movable {
        <label>
          <input
            type="checkbox"
            role="switch"
            checked={fixture.is_standing()}
            on.change={editor.change_fixture(
              fixture.id,
              it => it.state = if checked { :out } else { :put_away },
            )}
          />
          "{fixture.name} out"
        </label>
      }
    </div>
  }
}

pub view Groups() {
  live blocked = about_blocked(editor.plan)

  // Here the arrow keys scroll the list, and mustn't slide the court.
  <ul
    class="groups"
    tabindex="0"
    aria-label="Groups of courts"
    on.keydown={if event.key.starts_with("Arrow") { event.stop_propagation() }}
  >
    if not @blocked.is_empty() {
      <li class="blocked"><strong>"Blocked "</strong>{@blocked.join(" ")}</li>
    }
    for group in findings.groups.shown key group {
      <GroupCard courts={group.filter_map(rank => editor.plan.courts.get(rank))}/>
    }
    if findings.groups.shown.is_empty() {
      <li class="hint">
        if editor.plan.courts.any(court => editor.plan.floor().contains(court.bounds())) {
          "Every court on the floor is blocked."
        } else {
          "No court is on the floor."
        }
      </li>
    }
    if findings.groups.more > 0 {
      // A group that's shown for the sake of one court may be smaller than those.
      <li class="hint more">
        "And {findings.groups.more} more"
        if findings.groups.shown.size == largest_shown { ", none of them larger." } else { "." }
      </li>
    }
  </ul>
}

// Each blocked court is named once, with all that blocks it. Those with the same cause go together.
fn about_blocked(plan: Plan) -> List<Text> {
  plan.courts
    .group_by(court => plan.fixtures.filter(it => it.blocks(court)).map(it => it.name))
    .map((causes, courts) => (causes, courts.map(it => it.name)))
    .filter(((causes, _)) => not causes.is_empty())
    .map(((causes, names)) => {
      verb = if causes.size == 1 { "blocks" } else { "block" }
      "{in_words(causes)} {verb} {in_words(names)}."
    })
}

view GroupCard(courts: [Court]) {
  <li class="group" class.alone={courts.size == 1}>
    <svg viewBox={paths.view_box(editor.plan.floor())} aria-hidden="true">
      <Area area={editor.plan.floor()} class="boards"/>
      for court in courts {
        <Area area={court.clear_space()} fill={court.color.css} fill-opacity="0.18"/>
      }
      for court in courts {
        <Area area={court.bounds()} fill={court.color.css} fill-opacity="0.85"/>
      }
      <Fixtures
        fixtures={editor.plan.fixtures.filter(it => it.is_standing())}
        pixel={max(F64(in_mm(editor.plan.length)) / 100.0, F64(in_mm(editor.plan.width)) / 80.0)}
      />
      <path class="outlines" d={paths.outline(strokes_of(courts))}/>
    </svg>
    <span>
      <strong>
        if courts.size == 1 { "On its own " } else { "{courts.size} at once " }
      </strong>
      for index, court in courts {
        <span class="unbroken">
          {court.name}if index + 1 < courts.size { "," }
        </span>" "
      }
    </span>
  </li>
}
