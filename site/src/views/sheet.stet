// The painter's sheet, which is what gets printed.
import fields
import extra/data_table
import ../rules/color { Color }
import ../rules/court { Court }
import ../rules/dabs { dab_count }
import ../rules/fixture { State }
import ../rules/geometry { Point }
import ../rules/layout
import ../rules/tally { Coat, painting_order }
import ../rules/words { in_words }
import ../state/editor
import ../state/findings
import ./court_sheet { CourtSheet }
import ./drawing { Paintwork }
import ./finished_floor { FinishedFloor }
import ./picture { Picture }
import ./swatch { Swatch }
import ./together_panel { Groups }

pub view Sheet() {
  <main class="sheet light">
    <hgroup>
      <h2>{editor.plan.name}</h2>
      <p>
        "Painter's sheet for a floor of {editor.units.by(editor.plan.length, editor.plan.width)}, "
        "with {editor.plan.courts.size.with_noun("court")}"
      </p>
    </hgroup>
    <FinishedFloor/>
    if not editor.plan.fixtures.is_empty() { <section><h3>"Fixtures"</h3><FixtureTable/></section> }
    <section><h3>"Length of each color"</h3><ColorTable/></section>
    <section><h3>"Painting order"</h3><PaintingOrder/></section>
    <section>
      <h3>"Playable together"</h3>
      if what_is_out() is some(words) { <p class="what-is-out">{words}</p> }
      <Groups/>
    </section>
    if not findings.warnings.is_empty() {
      <section>
        <h3>"Check before painting"</h3>
        <ul class="unresolved">
          for index, warning in findings.warnings key index {
            <li>"{warning.title}. {warning.detail}"</li>
          }
        </ul>
      </section>
    }
    for rank, court in editor.plan.courts { <CourtSheet court={court} rank={rank}/> }
  </main>
}

data FixtureRow { id: Int, name: Text, kind: Text, place: Text, size: Text }
FixtureRow is fields.Fields

view FixtureTable() {
  live rows = editor.plan.fixtures.map(it => FixtureRow {
    id: it.id,
    name: it.name,
    kind: if it.state is :permanent { "Permanent" } else { "Movable" },
    place: layout.place(editor.units, Point { x: it.left, y: it.top }),
    size: editor.units.by(it.across, it.down),
  })

  live columns = [
    data_table.column("name", "Fixture", sortable: false, cell_class: "wrap"),
    data_table.column("kind", "Kind", sortable: false),
    data_table.column("place", "Top left corner", sortable: false),
    data_table.column("size", "Across × down", sortable: false),
  ]

  live whole = data_table.Query { page_size: @rows.size }
  live table = data_table.table(@rows, row => "{row.id}", @columns, @whole)

  <data_table.Table table={@table} label="Fixtures" class="fixture-table" cards={false}/>
  <p class="hint">
    "A place is given as (from the left wall, from the top wall). "
    "Lines are painted and counted even under a fixture."
  </p>
}

// How the movable fixtures stand for the groups, if there are any.
fn what_is_out() -> Text? {
  parts = [(State.out, "out"), (State.put_away, "put away")].filter_map(((state, words)) => {
    named = editor.plan.fixtures.filter(it => it.state == state).map(it => it.name)
    if named.is_empty() { none } else { some("with {in_words(named)} {words}") }
  })

  if parts.is_empty() { none } else { "This is {parts.join(", and ")}." }
}

data ColorRow { color: Color, courts: Text, length: Int, area: Int }
ColorRow is fields.Fields

view ColorTable() {
  live rows = findings.totals.map(total => ColorRow {
    color: total.color,
    courts: names(editor.plan.courts.filter(court => court.color == total.color)),
    length: total.amount.length,
    area: total.amount.area,
  })

  live columns = [
    data_table.column("color", "Color"),
    data_table.column("courts", "Courts", cell_class: "wrap"),
    data_table.column("length", "Length"),
    data_table.column("area", "Area to cover"),
  ]

  live table = data_table.table(@rows, row => row.color.name, @columns)

  <data_table.Table
    table={@table}
    label="Length of each color"
    class="color-totals"
    empty="There's nothing to paint."
    cards={false}
  >
    view cell(row, field) {
      match field {
        "color" => { <Swatch color={row.color}/>" {row.color.label}" }
        "length" => "{editor.units.rough(row.length)}"
        "area" => "{editor.units.area(row.area)}"
        else => "{row.courts}"
      }
    }
  </data_table.Table>
  <p class="in-all">
    "That's {editor.units.rough(findings.painted_length)} in all. Shared lines are counted once, "
    "which saves {editor.units.rough(findings.shared_length)}."
  </p>
}

view PaintingOrder() {
  live dabs = dab_count(findings.lines)

  <p>
    "Chalk out every court first, and then paint in this order. Where a line meets one of a "
    "higher-ranked court, stop {editor.units.fine(editor.plan.break_gap)} short of its edge."
  </p>
  if @dabs > 0 {
    <p class="dabs">
      "Where a break leaves a piece that's shorter than "
      "{editor.units.fine(editor.plan.shortest_piece)}, don't paint it. That leaves out "
      "{@dabs.with_noun("dab")} in all, and a line's notes say if it has any."
    </p>
  }
  <ol class="coats">
    for index, coat in painting_order(editor.plan.courts, findings.lines) key index {
      <CoatStep number={index + 1} coat={coat}/>
    }
  </ol>
}

view CoatStep(number: Int, coat: Coat) {
  live lines = findings.lines.filter(line => coat.ranks.has(line.stroke.rank))

  <li>
    <Picture label="The lines of coat {number}">
      <Paintwork courts={editor.plan.courts} lines={@lines} pixel={picture.pixel * 3.0}/>
    </Picture>
    <strong>"{number}. {coat.color.label}, {editor.units.rough(coat.amount.length)} "</strong>
    <small>{names(editor.plan.courts.slice(coat.ranks.from, coat.ranks.to) else [])}</small>
  </li>
}

fn names(courts: [Court]) -> Text { courts.map(court => court.name).join(", ") }
