// The row of tools above the floor.
import icons { Icon }
import widgets/dialog
import widgets/shortcuts
import ../state/commands { Command }
import ../state/editor
import ../state/pointer

pub view Tools() {
  var shows_keys = false
  live can_move = editor.selected?.is_locked() == false
  live can_snap = @can_move and editor.selected is some(:court(_))
  live can_duplicate = editor.selected is some(item) and editor.plan.has_room_for(item)

  <div class="tools row">
    <Tool command={:turn} label="Turn" disabled={not @can_move}>
      <Icon name={icons.rotate_cw}/>
    </Tool>
    <Tool command={:center} label="Center" disabled={not @can_move}>
      <Icon name={icons.focus}/>
    </Tool>
    <Tool command={:snap} label="Snap" disabled={not @can_snap}><Icon name={icons.magnet}/></Tool>
    <Tool command={:duplicate} label="Duplicate" disabled={not @can_duplicate}>
      <Icon name={icons.copy_plus}/>
    </Tool>
    <Tool command={:remove} label="Remove" disabled={editor.selected is none}>
      <Icon name={icons.trash}/>
    </Tool>
    <label class="end">
      <input
        type="checkbox"
        role="switch"
        checked={pointer.is_snapping}
        on.change={pointer.set_snapping(checked)}
      />
      "Snap on drag"
    </label>
    <button
      class="small"
      data-tip="Merge nearly matching lines, within each court's size range"
      on.click={commands.run(:snap_all)}
    >
      "Snap all"
    </button>
    <button
      class="ghost icon small wide-only"
      aria-label="Keys"
      data-tip="Keys"
      on.click={@shows_keys = true}
    >
      <Icon name={icons.keyboard}/>
    </button>
  </div>
  if @shows_keys {
    <dialog.Dialog aria-label="Keyboard shortcuts" on.close={@shows_keys = false}>
      <h2>"Keyboard shortcuts"</h2>
      <shortcuts.Sheet commands={commands.keys}/>
      <p class="hint">"Hold Alt while you drag to slide without snapping."</p>
      <footer><button on.click={@shows_keys = false}>"Close"</button></footer>
    </dialog.Dialog>
  }
}

view Tool(command: Command, label: Str, children: view(), ...button) {
  <button
    class="ghost small"
    aria-label={label}
    data-tip={label}
    on.click={commands.run(command)}
    ...
  >
    children()
    <span class="tool-label">{label}</span>
  </button>
}
