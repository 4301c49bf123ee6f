// One court's page of the painter's sheet: a numbered picture, and where each line goes.
import extra/data_table
import ../rules/court { Court }
import ../rules/layout { Row }
import ../rules/plan { Plan }
import ../state/editor
import ../state/findings
import ./drawing { Paintwork }
import ./fixtures { Fixtures }
import ./guides { Borrowed, Dimensions }
import ./name_tags { NameTags }
import ./paths
import ./picture { Picture }
import ./swatch { Swatch }

pub view CourtSheet(court: Court, rank: Int) {
  live rows = layout.rows(editor.plan, findings.lines, rank)
  live own_lines = findings.lines.filter(line => line.stroke.rank == rank)

  <section class="court-sheet" aria-label="Layout of {court.name}">
    <h3><Swatch color={court.color}/>" Layout of {court.name}"</h3>
    <dl>
      for (term, fact) in facts(court, rank) key term { <div><dt>{term}</dt><dd>{fact}</dd></div> }
    </dl>
    <Picture label="{court.name} on the floor">
      <Fixtures fixtures={editor.plan.fixtures} pixel={picture.pixel}/>
      <g opacity="0.15">
        <Paintwork courts={editor.plan.courts} lines={findings.lines} pixel={picture.pixel}/>
      </g>
      <Borrowed court={court} rank={rank} lines={@own_lines} pixel={picture.pixel / 2.0}/>
      <Paintwork courts={editor.plan.courts} lines={@own_lines} pixel={picture.pixel}/>
      <Dimensions plan={editor.plan} bounds={court.bounds()} pixel={picture.pixel}/>
      <NameTags plan={Plan { ..editor.plan, courts: [] }} pixel={picture.pixel}/>
      for row in @rows key row.number {
        <g
          class="line-number"
          transform="translate({paths.coordinates(row.label_at)}) scale({picture.pixel})"
        >
          <circle r="7"/>
          <text>"{row.number}"</text>
        </g>
      }
    </Picture>
    <p class="hint">
      "A place is given as (from the left wall, from the top wall), to the center of the line. "
      "A pale band is a line that another court paints."
    </p>
    <Measurements rows={@rows} label="Measurements of {court.name}"/>
  </section>
}

fn facts(court: Court, rank: Int) -> List<(Text, Text)> {
  units = editor.units
  [
    ("Rank", "{rank + 1}"),
    ("Lines", "{court.color.label}, {units.fine(court.line_width)}"),
    ("Size", units.by(court.length.size, court.width.size)),
    ("Each diagonal", units.exact(layout.diagonal(court))),
    (
      "Clear space",
      "{units.exact(court.clear_at_ends)} at ends, {units.exact(court.clear_at_sides)} at sides",
    ),
  ]
}

view Measurements(rows: List<Row>, label: Str) {
  live columns = [
    data_table.column("number", "No.", sortable: false, width: 48),
    data_table.column("marking", "Marking", sortable: false, width: 120, cell_class: "wrap"),
    data_table.column("course", "Where it runs", sortable: false, width: 260, cell_class: "wrap"),
    data_table.column("length", "To paint", sortable: false, width: 84, numeric: true),
    data_table.column("notes", "Notes", sortable: false, width: 170, cell_class: "wrap"),
  ]

  // It's one page that has every row, since a table with no pages draws only the rows in view.
  live whole = data_table.Query { page_size: rows.size }
  live table = data_table.table(rows, row => "{row.number}", @columns, @whole)

  <data_table.Table table={@table} label={label}>
    view cell(row, field) {
      if field == "course" { <Course text={row.course}/> } else { "{@table.cell_text(row, field)}" }
    }
  </data_table.Table>
}

// A place in parentheses is kept on one line, since half a measurement is easily misread.
view Course(text: Str) {
  <span>
    for index, part in text.split(')').list() key index {
      (words, place) = part.cut('(')
      {words}
      if place is some(distances) { <span class="unbroken">"({distances})"</span> }
    }
  </span>
}
