// What the buttons and the keys do to the courts and the fixtures.
import widgets/shortcuts
import widgets/toasts
import ../rules/court { Court }
import ../rules/fixture { Fixture }
import ../rules/plan { Plan }
import ../rules/snap_plan { snap_all, snap_court }
import ../rules/snapping { Snap }
import ../rules/ticks { mm }
import ./dragging
import ./editor

pub type Command =
  | nudge(right: Int, down: Int)
  | turn
  | center
  | snap
  | snap_all
  | duplicate
  | remove
  | escape
  | undo
  | redo

pub const keys: List<shortcuts.Command<Command>> = [
  bind("left", :nudge(-1, 0), "Slide left a centimeter or an inch"),
  bind("right", :nudge(1, 0), "Slide right a centimeter or an inch"),
  bind("up", :nudge(0, -1), "Slide up a centimeter or an inch"),
  bind("down", :nudge(0, 1), "Slide down a centimeter or an inch"),
  bind("shift+left", :nudge(-10, 0), "Slide left ten times as far"),
  bind("shift+right", :nudge(10, 0), "Slide right ten times as far"),
  bind("shift+up", :nudge(0, -10), "Slide up ten times as far"),
  bind("shift+down", :nudge(0, 10), "Slide down ten times as far"),
  bind("r", :turn, "Turn a quarter"),
  bind("c", :center, "Center on the floor"),
  bind("s", :snap, "Snap to nearby lines"),
  bind("shift+s", :snap_all, "Snap all the courts"),
  bind("d", :duplicate, "Duplicate"),
  bind("delete", :remove, "Remove"),
  bind("escape", :escape, "Cancel a drag, or select nothing"),
  bind("mod+z", :undo, "Undo"),
  bind("mod+shift+z", :redo, "Redo"),
]

// With nothing to slide, the arrow keys are left to scroll the page.
pub live active_keys =
  keys.filter(key => editor.selected_piece is not none or key.id is not :nudge(_, _))

fn bind(chord: shortcuts.Keys, id: Command, label: Str) -> shortcuts.Command<Command> {
  shortcuts.Command { id, label, keys: chord }
}

pub fn run(command: Command) {
  match command {
    :nudge(right, down) => nudge(editor.units.steps(right), editor.units.steps(down))
    :turn => move_selected(court => court.turned(), fixture => fixture.turned())
    :center => move_selected(
      court => editor.plan.centered(court),
      fixture => editor.plan.centered_fixture(fixture),
    )
    :snap => snap_selected()
    :snap_all => snap_and_report(snap_all)
    :duplicate => if editor.selected is some(court) {
      duplicate(court)
    } else {
      duplicate_fixture(editor.selected_fixture else return)
    }
    :remove => remove(editor.selected_piece?.id else return)
    :escape => if editor.slide is none { editor.select(none) } else { dragging.cancel() }
    :undo => if editor.slide is none { editor.undo() } else { dragging.cancel() }
    :redo => if editor.slide is none { editor.redo() }
  }
}

fn nudge(right: Int, down: Int) {
  move_selected(
    court => editor.plan.slid(court, right, down),
    fixture => editor.plan.slid_fixture(fixture, right, down),
  )
}

fn move_selected(moved_court: fn(Court) -> Court, moved_fixture: fn(Fixture) -> Fixture) {
  piece = editor.selected_piece else return
  if piece.is_locked { return }
  if editor.selected is not none {
    editor.change_court(piece.id, it => it = moved_court(it))
  } else {
    editor.change_fixture(piece.id, it => it = moved_fixture(it))
  }
}

fn snap_selected() {
  court = editor.selected else return
  if court.is_locked { return }
  snap_and_report(plan => {
    snap = snap_court(plan, plan.court(court.id) else return [])
    plan.put(snap.court)
    [snap]
  })
}

// A snap is too small to see from afar, so the page says what it did, and what it held back from.
fn snap_and_report(snap: fn(edit Plan) -> List<Snap>) {
  before = copy editor.plan
  var snaps = List<Snap>()
  editor.change(it => snaps = snap(edit it))
  sentences =
    snaps.filter_map(it => describe_snap(before, it.court)) + snaps.filter_map(describe_obstacles)
  toasts.show(
    if sentences.is_empty() { "Snapping found nothing to improve." } else { sentences.join(" ") }
  )
}

fn describe_obstacles(snap: Snap) -> Text? {
  if snap.obstacles.is_empty() { return none }
  names =
    snap.obstacles.map(it => if it is :neighbor(name) | :fixture(name) { name } else { "a wall" })
  verb = if names.size == 1 { "was" } else { "were" }
  "A better move was passed up, because {names.join(" and ")} {verb} in {snap.court.name}'s way."
}

fn describe_snap(before: Plan, court: Court) -> Text? {
  was = try before.court(court.id)
  if was == court { return none }
  if was.length == court.length and was.width == court.width {
    return "{court.name} slid into line."
  }

  "{court.name} is now {before.units.by(court.length.size, court.width.size)}."
}

// The copy goes alongside, just far enough away that both can be in use, on a side that has room.
fn duplicate(court: Court) {
  pitch = court.width.size + court.clear_at_sides
  (right, down) = if court.lies_along(:x) { (0, pitch) } else { (pitch, 0) }
  places = [1, -1].map(side => court.moved_to(court.left + side * right, court.top + side * down))
  fitting = places.filter(it => editor.plan.floor().contains(it.bounds()))
  editor.add(fitting.first() else editor.plan.slid(court, mm(1000), mm(1000)))
}

// The copy goes a meter from the fixture's longer side, where there's room.
fn duplicate_fixture(fixture: Fixture) {
  pitch = min(fixture.across, fixture.down) + mm(1000)
  (right, down) = if fixture.across > fixture.down { (0, pitch) } else { (pitch, 0) }
  places =
    [1, -1].map(side => fixture.moved_to(fixture.left + side * right, fixture.top + side * down))
  fitting = places.filter(it => editor.plan.floor().contains(it.bounds()))
  editor.add_fixture(fitting.first() else editor.plan.slid_fixture(fixture, mm(1000), mm(1000)))
}

fn remove(id: Int) {
  editor.change(it => it.remove(id))
  editor.select(none)
}
