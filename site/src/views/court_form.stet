// The selected court's details.
import icons { Icon }
import ../rules/color { Color }
import ../rules/court { Court, Dimension, shortest_side, thinnest_line, widest_line }
import ../rules/geometry { length_limit }
import ../rules/item { Item }
import ../state/editor
import ./item_form { ItemHeader, NameField, PlaceFields }
import ./length_field { LengthField }
import ./markings_dialog { MarkingsDialog }

pub view CourtForm(court: Court) {
  var shows_markings = false
  live item = Item.court(court)

  fn change(make_change: fn(edit Court)) { editor.change_court(court.id, make_change) }

  <section class="panel" aria-label="Selected court">
    <ItemHeader item={@item}/>
    <div class="fields">
      <NameField item={@item} is_wide/>
      <LengthField
        label="Line width"
        length={court.line_width}
        least={thinnest_line}
        most={widest_line}
        is_fine
        on.enter={change(it => it.line_width = value)}
      />
    </div>
    <Colors chosen={court.color} on.choose={change(it => it.color = value)}/>
    <button on.click={@shows_markings = true}>
      <Icon name={icons.pencil_ruler}/>"Edit markings"
    </button>
    <Range name="Length" range={court.length} on.enter={change(it => it.length = value)}/>
    <Range name="Width" range={court.width} on.enter={change(it => it.width = value)}/>
    <p class="hint">"Snapping may resize the court between its min and max."</p>
    <div class="fields">
      <LengthField
        label="Clear space at ends"
        length={court.clear_at_ends}
        least={0}
        most={length_limit}
        on.enter={change(it => it.clear_at_ends = value)}
      />
      <LengthField
        label="Clear space at sides"
        length={court.clear_at_sides}
        least={0}
        most={length_limit}
        on.enter={change(it => it.clear_at_sides = value)}
      />
    </div>
    <PlaceFields item={@item}/>
  </section>
  if @shows_markings {
    <MarkingsDialog court={court} on.close={@shows_markings = false}/>
  }
}

view Colors(chosen: Color, on.choose: Color) {
  // Here the arrow keys choose a color, and mustn't slide the court.
  <div
    class="colors"
    role="radiogroup"
    aria-label="Color"
    on.keydown={if event.key.starts_with("Arrow") { event.stop_propagation() }}
  >
    for color in Color.all {
      <input
        type="radio"
        name="color"
        aria-label={color.label}
        data-tip={color.label}
        style.background-color={color.css}
        checked={color == chosen}
        on.change={on.choose(color)}
      />
    }
  </div>
}

view Range(name: Str, range: Dimension, on.enter: Dimension) {
  live is_fixed = range.least == range.most

  <div class="fields">
    // A court of a fixed size has no range to stay in, so a new size is its new fixed size.
    <LengthField
      label={name}
      length={range.size}
      least={if @is_fixed { shortest_side } else { range.least }}
      most={if @is_fixed { length_limit } else { range.most }}
      on.enter={on.enter(
        if @is_fixed { Dimension.exactly(value) } else { Dimension { ..range, size: value } }
      )}
    />
    <LengthField
      label="Min {name.lower_ascii()}"
      length={range.least}
      least={shortest_side}
      most={length_limit}
      on.enter={on.enter(range.with_least(value))}
    />
    <LengthField
      label="Max {name.lower_ascii()}"
      length={range.most}
      least={shortest_side}
      most={length_limit}
      on.enter={on.enter(range.with_most(value))}
    />
  </div>
}
