// What the rules make of the plan as it stands.
import ../rules/painting
import ../rules/stroke { strokes_of }
import ./editor

pub live lines = painting.paint(strokes_of(editor.plan.courts), editor.plan.break_gap)
