// The parts that a court's form and a fixture's have in common.
import icons { Icon }
import ../rules/geometry { length_limit }
import ../rules/item { Item }
import ../state/editor
import ./length_field { LengthField }

pub view ItemHeader(item: Item) {
  <header>
    <h2>{item.name()}</h2>
    <button class="ghost small" on.click={editor.select(none)}>
      <Icon name={icons.settings_2}/>"Gym settings"
    </button>
  </header>
}

pub view NameField(item: Item, is_wide: Bool = false) {
  <label class="field" class.double={is_wide}>
    <span>"Name"</span>
    <input
      maxlength="40"
      value={item.name()}
      on.change={editor.change(it => it.rename(item.id(), value))}
    />
  </label>
}

pub view PlaceFields(item: Item) {
  // A court's corner can only be typed on the floor, but a fixture's may be past a wall.
  (least, rightmost, lowest) = match item {
    :court(_) => (0, Int(editor.plan.length), Int(editor.plan.width))
    :fixture(_) => (-length_limit, length_limit, length_limit)
  }

  <div class="fields">
    <LengthField
      label="From left wall"
      length={item.place().x}
      least={least}
      most={rightmost}
      disabled={item.is_locked()}
      on.enter={editor.replace_item(item.id(), it => it.moved_to(value, it.place().y))}
    />
    <LengthField
      label="From top wall"
      length={item.place().y}
      least={least}
      most={lowest}
      disabled={item.is_locked()}
      on.enter={editor.replace_item(item.id(), it => it.moved_to(it.place().x, value))}
    />
  </div>
}
