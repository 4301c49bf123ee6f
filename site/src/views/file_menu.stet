// Keeps a plan in a file, opens one, or starts again.
import browser
import icons { Icon }
import json
import uploads
import widgets/menus
import widgets/toasts
import ../rules/example
import ../rules/plan { Plan }
import ../state/editor
import ./viewport

pub view FileMenu() {
  <uploads.FileButton
    class="ghost icon"
    aria-label="Open a plan"
    data-tip="Open a plan"
    accept=".json"
    multiple={false}
    on.files={for file in value { open(file) }}
  >
    <Icon name={icons.folder_open}/>
  </uploads.FileButton>
  <button
    class="ghost icon"
    aria-label="Download the plan"
    data-tip="Download the plan"
    on.click={download()}
  >
    <Icon name={icons.download}/>
  </button>
  <menus.Menu class="ghost icon" aria-label="New plan" data-tip="New plan">
    view label() { <Icon name={icons.file_plus}/> }
    <menus.MenuItem on.click={replace_plan(Plan { ..Plan.bare(), units: editor.units })}>
      "Start with a bare floor"
    </menus.MenuItem>
    <menus.MenuItem on.click={replace_plan(Plan { ..example.plan(), units: editor.units })}>
      "Start from the example"
    </menus.MenuItem>
  </menus.Menu>
}

fn download() {
  Files.download(File([json.encode(editor.plan)], "{editor.plan.name}.json"))
}

action open(file: File) {
  queue if running

  text = await Files.read_text(file)
  if text is some(saved) and json.try_decode<Plan>(saved) is some(opened) {
    replace_plan(opened)
  } else {
    toasts.show("That file isn't a plan from this page, so nothing was changed.", kind: :error)
  }
}

fn replace_plan(next: Plan) {
  if next == editor.plan { return toasts.show("That plan is already open.") }
  editor.change(it => it = next)
  editor.select(none)
  viewport.show_all()
  toasts.show("Opened {next.name}. Undo brings back the plan that you had.")
}
