// The floor that the courts are arranged on.
import ../rules/item { Item }
import ../state/dragging
import ../state/editor
import ../state/findings
import ../state/fingers { Fingers }
import ../state/typing
import ./drawing { Area, Boards, Paintwork, at_least }
import ./fixtures { Fixtures }
import ./guides { Borrowed, ClearSpace, Dimensions, TooClose }
import ./name_tags { NameTags }
import ./paths
import ./viewport { Viewport }

pub view Floor() {
  // What's under a press tells the <svg>, which hears the press next and knows where it was.
  var pressed: Int? = none
  var fingers = Fingers.new()

  fn press(event: PointerEvent) {
    target = @pressed.take()
    if event.button != 0 { return }
    if event.touch { @fingers.press(event, target is not none) }
    began_on_item = if event.touch { @fingers.began_on_item } else { target is not none }
    if began_on_item { event.stop_propagation() }
    await typing.finish()
    if @fingers.are_pinching {
      dragging.cancel()
    } else if target is some(id) {
      dragging.grab(id, event, viewport.point_under(event))
    } else if not viewport.is_zoomed and editor.slide is none {
      editor.select(none)
    }
  }

  fn move(event: PointerEvent) {
    dragging.follow(event, viewport.point_under(event))
    if @fingers.move(event) is some(motion) { viewport.follow(motion) }
  }

  // The <svg> doesn't hear a finger lift once Zoomable has taken it.
  <Viewport on.pointerup={@fingers.lift(event)} on.pointercancel={@fingers.lift(event)}>
    <svg
      id="floor"
      viewBox={paths.view_box(viewport.scene)}
      role="img"
      aria-label="Courts on the floor"
      tabindex="-1"
      class.sliding={editor.slide is not none}
      on.pointerdown={await press(event)}
      on.pointermove={move(event)}
      on.pointerup={dragging.drop(event)}
      on.pointercancel={dragging.cancel()}
    >
      <Boards floor={editor.plan.floor()}/>
      if editor.selected is some(:court(court)) and editor.plan.rank_of(court.id) is some(rank) {
        <ClearSpace court={court} pixel={viewport.pixel}/>
        <Borrowed court={court} rank={rank} lines={findings.lines} pixel={viewport.pixel}/>
      }
      if editor.selected is some(item) {
        <Dimensions plan={editor.plan} bounds={item.bounds()} pixel={viewport.pixel}/>
      }
      <Fixtures fixtures={editor.plan.fixtures} pixel={viewport.pixel}/>
      for item in within_reach() key item.id() {
        <Area
          area={at_least(item.bounds(), 10.0 * viewport.pixel)}
          class="grip"
          on.pointerdown={@pressed = item.id()}
        />
      }
      <TooClose pairs={findings.close_pairs} pixel={viewport.pixel}/>
      <Paintwork courts={editor.plan.courts} lines={findings.lines} pixel={viewport.pixel}/>
      <NameTags
        plan={editor.plan}
        pixel={viewport.pixel}
        selected={editor.selected?.id()}
        on.press={@pressed = value}
      />
    </svg>
  </Viewport>
  <div class="caption hint">
    <span>{advice()}</span>
    <span class="legend">
      <i class="hatch"></i>"Too close"<i class="halo"></i>"Shared line"
    </span>
  </div>
}

fn advice() -> Text {
  if editor.slide is not none {
    if editor.selected is some(:fixture(_)) { return "Press Escape to put it back." }
    return "Hold Alt to slide freely, or press Escape to put it back."
  }

  if editor.selected is some(item) and item.is_locked() {
    return "{item.name()} is locked in place."
  }

  if viewport.is_zoomed {
    return "Drag to look around. Only what's selected slides while you're zoomed in."
  }

  "Drag a court to slide it, and zoom in to see its crossings."
}

// What a press can pick up, with the smaller ones on top. What's selected is above others of about
// its size. Once the floor is zoomed in, it's the only one, so that a drag anywhere else moves the
// view.
fn within_reach() -> List<Item> {
  selected = editor.selected?.id()
  editor.plan.items()
    .filter(it => not it.is_locked() and (it.id() == selected or not viewport.is_zoomed))
    .sorted_by(it => -it.bounds().area() / if it.id() == selected { 3 } else { 2 })
}
