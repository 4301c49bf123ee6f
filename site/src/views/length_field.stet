// A field for a length, which takes any units and shows the plan's.
import ../state/editor

data Refusal { typed: Text, reason: Text }

// `on.enter` only hears of a length from `least` to `most`. Anything else stays in the field with
// the reason, and changes nothing. A field that `is_fine` is in millimeters or inches.
pub view LengthField(
  label: Str,
  length: Int,
  least: Int,
  most: Int,
  on.enter: Int,
  is_fine: Bool = false,
  ...input,
) {
  var refusal: Refusal? = none

  // Escape swaps the field for a new one, which drops whatever was half typed.
  var escapes = 0

  fn written(ticks: Int) -> Text {
    if is_fine { editor.units.fine(ticks) } else { editor.units.exact(ticks) }
  }

  task follow_plan {
    restart on length, least, most, editor.units

    @refusal = none
  }

  fn enter(typed: Str) {
    entered = editor.units.read(typed, is_fine) else {
      @refusal = Refusal { typed, reason: "Enter a length, such as {editor.units.example}." }
      return
    }

    // A limit that's shown in inches is rounded, and typing it back mustn't be refused.
    allowed = entered.clamp(least, most)
    if written(allowed) != written(entered) {
      @refusal = Refusal { typed, reason: "Enter from {written(least)} to {written(most)}." }
      return
    }

    @refusal = none
    on.enter(allowed)
  }

  <label class="field">
    <span>{label}</span>
    <input
      key={@escapes}
      autofocus={@escapes > 0}
      value={@refusal?.typed else written(length)}
      autocomplete="off"
      spellcheck="false"
      aria-invalid={@refusal is not none}
      on.change={enter(value)}
      on.keydown.escape={
        @refusal = none
        @escapes += 1
      }
      ...
    />
    if @refusal is some(refusal) {
      <small class="danger" role="alert">{refusal.reason}</small>
    }
  </label>
}
