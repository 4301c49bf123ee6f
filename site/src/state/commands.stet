// What the buttons and the keys do to the courts and the fixtures.
import widgets/shortcuts
import widgets/toasts
import ../rules/court { Court }
import ../rules/item { Item }
import ../rules/placing { centered, copy_of, slid }
import ../rules/plan { Plan }
import ../rules/snap_plan { snap_all, snap_court }
import ../rules/snapping { Snap }
import ./editor
import ./pointer

pub type Command =
  | nudge(right: Int, down: Int)
  | turn
  | center
  | snap
  | snap_all
  | duplicate
  | remove
  | escape
  | undo
  | redo

pub const keys: List<shortcuts.Command<Command>> = [
  bind("left", :nudge(-1, 0), "Slide left a centimeter or an inch"),
  bind("right", :nudge(1, 0), "Slide right a centimeter or an inch"),
  bind("up", :nudge(0, -1), "Slide up a centimeter or an inch"),
  bind("down", :nudge(0, 1), "Slide down a centimeter or an inch"),
  bind("shift+left", :nudge(-10, 0), "Slide left ten times as far"),
  bind("shift+right", :nudge(10, 0), "Slide right ten times as far"),
  bind("shift+up", :nudge(0, -10), "Slide up ten times as far"),
  bind("shift+down", :nudge(0, 10), "Slide down ten times as far"),
  bind("r", :turn, "Turn a quarter"),
  bind("c", :center, "Center on the floor"),
  bind("s", :snap, "Snap to nearby lines"),
  bind("shift+s", :snap_all, "Snap all the courts"),
  bind("d", :duplicate, "Duplicate"),
  bind("delete", :remove, "Remove"),
  bind("escape", :escape, "Cancel a drag, or select nothing"),
  bind("mod+z", :undo, "Undo"),
  bind("mod+shift+z", :redo, "Redo"),
]

// With nothing to slide, the arrow keys are left to scroll the page.
pub live active_keys = keys.filter(key => editor.selected is not none or key.id is not :nudge(_, _))

fn bind(chord: shortcuts.Keys, id: Command, label: Str) -> shortcuts.Command<Command> {
  shortcuts.Command { id, label, keys: chord }
}

pub fn run(command: Command) {
  match command {
    :nudge(right, down) => nudge(editor.units.steps(right), editor.units.steps(down))
    :turn => move_selected(item => item.turned())
    :center => move_selected(item => centered(editor.plan, item))
    :snap => snap_selected()
    :snap_all => snap_and_report(snap_all)
    :duplicate => editor.add(copy_of(editor.plan, editor.selected else return))
    :remove => remove(editor.selected?.id() else return)
    :escape => if editor.slide is none { editor.select(none) } else { pointer.cancel_drag() }
    :undo => if editor.slide is none { editor.undo() } else { pointer.cancel_drag() }
    :redo => if editor.slide is none { editor.redo() }
  }
}

fn nudge(right: Int, down: Int) { move_selected(item => slid(editor.plan, item, right, down)) }

fn move_selected(moved: fn(Item) -> Item) {
  item = editor.selected else return
  if not item.is_locked() { editor.replace_item(item.id(), moved) }
}

fn snap_selected() {
  some(:court(court)) = editor.selected else return
  if court.is_locked { return }
  snap_and_report(plan => {
    snap = snap_court(plan, plan.court(court.id) else return [])
    plan.put(:court(snap.court))
    [snap]
  })
}

// A snap is too small to see from afar, so the page says what it did, and what it held back from.
fn snap_and_report(snap: fn(edit Plan) -> List<Snap>) {
  before = copy editor.plan
  var snaps = List<Snap>()
  editor.change(it => snaps = snap(edit it))
  sentences =
    snaps.filter_map(it => describe_snap(before, it.court)) + snaps.filter_map(describe_obstacles)
  toasts.show(
    if sentences.is_empty() { "Snapping found nothing to improve." } else { sentences.join(" ") }
  )
}

fn describe_obstacles(snap: Snap) -> Text? {
  if snap.obstacles.is_empty() { return none }
  names =
    snap.obstacles.map(it => if it is :neighbor(name) | :fixture(name) { name } else { "a wall" })
  verb = if names.size == 1 { "was" } else { "were" }
  "A better move was passed up, because {names.join(" and ")} {verb} in {snap.court.name}'s way."
}

fn describe_snap(before: Plan, court: Court) -> Text? {
  was = try before.court(court.id)
  if was == court { return none }
  if was.length == court.length and was.width == court.width {
    return "{court.name} slid into line."
  }

  "{court.name} is now {before.units.by(court.length.size, court.width.size)}."
}

fn remove(id: Int) {
  editor.change(it => it.remove(id))
  editor.select(none)
}
