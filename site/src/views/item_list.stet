// The parts that the list of courts and the list of fixtures have in common.
import icons { Icon }
import widgets/menus
import ../rules/item { Item }
import ../rules/placing { centered }
import ../state/editor
import ./fixtures { FixtureSwatch }
import ./swatch { Swatch }

// What's chosen is added in the middle of the floor.
pub view AddMenu(title: Str, choices: [Item], is_full: Bool) {
  <menus.Menu class="small" disabled={is_full}>
    view label() { <Icon name={icons.plus}/>{title} }
    for item in choices key item.name() {
      <menus.MenuItem on.click={editor.add(centered(editor.plan, item))}>
        <ItemSwatch item={item}/>{item.name()}
      </menus.MenuItem>
    }
  </menus.Menu>
}

// A row that selects or locks an item.
pub view Layer(item: Item, size: Str, lock_tip: Str) {
  live is_selected = editor.selected?.id() == item.id()

  <button
    class="plain layer"
    aria-label={item.name()}
    aria-pressed={@is_selected}
    on.click={editor.select(if @is_selected { none } else { item.id() })}
  >
    <ItemSwatch item={item}/>
    <span class="layer-name">{item.name()}</span>
    <small>{size}</small>
  </button>
  <button
    class="ghost icon small lock"
    aria-label="Lock {item.name()}"
    aria-pressed={item.is_locked()}
    data-tip={lock_tip}
    on.click={editor.replace_item(item.id(), it => it.with_lock(not it.is_locked()))}
  >
    <Icon name={if item.is_locked() { icons.lock } else { icons.lock_open }}/>
  </button>
}

view ItemSwatch(item: Item) {
  match item {
    :court(court) => <Swatch color={court.color}/>
    :fixture(fixture) => <FixtureSwatch state={fixture.state}/>
  }
}
