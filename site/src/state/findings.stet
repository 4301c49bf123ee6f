// What the rules make of the plan as it stands.
import ../rules/breaks { breaks_in }
import ../rules/dabs
import ../rules/listing { listing }
import ../rules/parallels
import ../rules/stroke { strokes_of }
import ../rules/tally
import ../rules/warnings { warnings_about }
import ./editor

pub live lines = dabs.paint_without_dabs(
  strokes_of(editor.plan.courts),
  editor.plan.break_gap,
  editor.plan.shortest_piece,
)

pub live totals = tally.color_totals(editor.plan.courts, @lines)
pub live painted_length = tally.amount_of(@lines).length
pub live shared_length = @lines.sum(line => line.shared_length())
pub live breaks = breaks_in(@lines)

pub live close_pairs =
  parallels.close_pairs(@lines.map(line => line.stroke), editor.plan.close_distance)

pub live warnings = warnings_about(editor.plan, @lines, @close_pairs)

pub live groups = listing(editor.plan.courts, editor.plan.floor(), editor.plan.fixtures)
