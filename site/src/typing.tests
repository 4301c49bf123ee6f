// What's typed in a field is kept without Enter, wherever the person goes next.
import json
import test_tabs { BrowserTab, css, wait }
import ./pages { hall, open_with, pull, tag }
import ./rules/plan { Plan }

with test_tabs

type Exit =
  | click(control: Text)
  | tap(control: Text)
  | press(x: F64, y: F64)
  | touch(x: F64, y: F64)
  | print

fn leave(tab: BrowserTab, exit: Exit) {
  match exit {
    :click(control) => tab.click(control)
    :tap(control) => tab.tap(control)
    :press(x, y) => {
      pull(tab, (x, y), (x, y))
      tab.pointer_up()
    }
    :touch(x, y) => {
      tab.finger_down(css("#floor"), x, y)
      wait(100ms)
      tab.finger_up()
    }
    :print => {
      tab.set_printing(true)
      tab.set_printing(false)
    }
  }
}

// The places are on Hall, and on bare floor.
const exits: List<Exit> = [
  :click("Hall"),
  :tap("Hall"),
  :tap("Painter's sheet"),
  :press(4000.0, 4000.0),
  :press(30_000.0, 20_000.0),
  :touch(4000.0, 4000.0),
  :touch(30_000.0, 20_000.0),
  :print,
]

// What the plan has for one of Tag's fields, or else for the floor's length.
fn field_of(plan: Plan, label: Str) -> Text {
  match label {
    "Name" => plan.courts[1].name
    "Width" => plan.units.exact(plan.courts[1].width.size)
    else => plan.units.exact(plan.length)
  }
}

test "what's typed is saved, however the field is left" {
  set_time_limit(120s)
  tab = open_with([hall, tag])
  start = tab.stored(:local, "plan") else panic("nothing is saved")
  for (label, typed) in [("Name", "Dodgeball"), ("Width", "7 m"), ("Floor length", "35 m")] {
    for exit in exits {
      // Two presses in quick succession would zoom the floor.
      wait(1s)
      tab.store(:local, "plan", start)
      tab.click("Floor plan")
      if tab.is_visible("Gym settings") { tab.click("Gym settings") }
      if label != "Floor length" { tab.click("Tag") }
      tab.type(label, typed)
      leave(tab, exit)
      plan = json.decode<Plan>(tab.stored(:local, "plan") else panic("nothing is saved"))
      expect (exit, field_of(plan, label)) == (exit, "{typed}")
    }
  }
}
