// The floor that the courts are arranged on.
import ../rules/item { Item }
import ../state/editor
import ../state/findings
import ../state/pointer
import ../state/typing
import ./drawing { Area, Boards, Paintwork, at_least }
import ./fixtures { Fixtures }
import ./guides { Borrowed, ClearSpace, Dimensions, TooClose }
import ./name_tags { NameTags }
import ./paths
import ./viewport { Viewport }

// However thin something is, it can be picked up in a band of this many pixels.
const least_grip = 10.0

// Items are stacked by their areas, divided by one of these. So what's selected stays above another
// item until it's half as large again.
const area_divisor = 2
const selected_area_divisor = 3

pub view Floor() {
  // A finger that was lifted while the sheet showed wasn't heard.
  task start_afresh { pointer.forget_fingers() }

  // The <svg> doesn't hear a finger lift once Zoomable has taken it.
  <Viewport on.pointerup={pointer.lift_finger(event)} on.pointercancel={pointer.lift_finger(event)}>
    <svg
      id="floor"
      viewBox={paths.view_box(viewport.scene)}
      role="img"
      aria-label="Courts on the floor"
      tabindex="-1"
      class.sliding={editor.slide is not none}
      on.pointerdown={await press(event)}
      on.pointermove={move(event)}
      on.pointerup={pointer.drop(event)}
      on.pointercancel={pointer.cancel_drag()}
    >
      <Boards floor={editor.plan.floor()}/>
      if editor.selected is some(:court(court)) and editor.plan.rank_of(court.id) is some(rank) {
        <ClearSpace court={court} pixel={viewport.pixel}/>
        <Borrowed court={court} rank={rank} lines={findings.lines} pixel={viewport.pixel}/>
      }
      if editor.selected is some(item) {
        <Dimensions plan={editor.plan} bounds={item.bounds()} pixel={viewport.pixel}/>
      }
      <Fixtures fixtures={editor.plan.fixtures} pixel={viewport.pixel}/>
      for item in grabbable() key item.id() {
        <Area
          area={at_least(item.bounds(), least_grip * viewport.pixel)}
          class="grip"
          on.pointerdown={pointer.aim_at(item.id())}
        />
      }
      <TooClose pairs={findings.close_pairs} pixel={viewport.pixel}/>
      <Paintwork courts={editor.plan.courts} lines={findings.lines} pixel={viewport.pixel}/>
      <NameTags
        plan={editor.plan}
        pixel={viewport.pixel}
        selected={editor.selected?.id()}
        on.press={pointer.aim_at(value)}
      />
    </svg>
  </Viewport>
  <div class="caption hint">
    <span>{advice()}</span>
    <span class="legend">
      <i class="hatch"></i>"Too close"<i class="halo"></i>"Shared line"
    </span>
  </div>
}

fn press(event: PointerEvent) {
  target = pointer.press(event) else return

  // The press may select something else, and take away a field that's half typed.
  await typing.finish()
  pointer.begin(target, event, viewport.point_under(event), viewport.is_zoomed)
}

fn move(event: PointerEvent) {
  pointer.follow_drag(event, viewport.point_under(event))
  if pointer.follow_pinch(event) is some(motion) { viewport.follow(motion) }
}

// What a press can pick up, with the smaller ones on top. Once the floor is zoomed in, that's only
// what's selected, so that a drag anywhere else moves the view.
fn grabbable() -> List<Item> {
  selected = editor.selected?.id()
  editor.plan.items()
    .filter(it => not it.is_locked() and (it.id() == selected or not viewport.is_zoomed))
    .sorted_by(it => {
      divisor = if it.id() == selected { selected_area_divisor } else { area_divisor }
      -it.bounds().area() / divisor
    })
}

fn advice() -> Text {
  if editor.slide is not none {
    if editor.selected is some(:fixture(_)) { return "Press Escape to put it back." }
    return "Hold Alt to slide freely, or press Escape to put it back."
  }

  if editor.selected is some(item) and item.is_locked() {
    return "{item.name()} is locked in place."
  }

  if viewport.is_zoomed {
    return "Drag to look around. Only what's selected slides while you're zoomed in."
  }

  "Drag a court to slide it, and zoom in to see its crossings."
}
