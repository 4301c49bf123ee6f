// Lengths as people write them. The plan itself is always in ticks.
import ./ticks { in_mm, millimeter, mm, sixteenth }
import ./vector { nearest }

pub table Units | label: Str        | example: Str {
  metric        | "Meters"          | "13.4 m or 50 mm"
  imperial      | "Feet and inches" | "44 ft, 6' 6\" or 1 1/2 in"
}

const centimeter = F64(mm(10))
const meter = F64(mm(1000))
const inch = F64(16 * sixteenth)
const foot = 12.0 * inch

// What a court slides by: a centimeter or an inch, which is easy to find on a tape.
fn Units.step(self) -> F64 {
  if self is :metric { centimeter } else { inch }
}

pub fn Units.steps(self, count: Int) -> Int { nearest(F64(count) * @step()) }

pub fn Units.to_nearest_step(self, ticks: Int) -> Int { @steps(nearest(F64(ticks) / @step())) }

// A measurement to lay out: to the millimeter, or to the sixteenth of an inch.
pub fn Units.exact(self, ticks: Int) -> Text {
  if ticks < 0 { return "-{@exact(-ticks)}" }
  match self {
    :metric => "{F64(in_mm(ticks)) / 1000.0} m"
    :imperial => feet_and_inches(ticks)
  }
}

pub fn Units.by(self, length: Int, width: Int) -> Text {
  "{@exact(length).replace(" m", "")} × {@exact(width)}"
}

// A small measurement, such as a line's width.
pub fn Units.fine(self, ticks: Int) -> Text {
  if self is :metric { "{in_mm(ticks)} mm" } else { @exact(ticks) }
}

// An amount of line, for ordering paint and tape.
pub fn Units.rough(self, ticks: Int) -> Text {
  match self {
    :metric => "{(F64(ticks) / meter).to_fixed(1)} m"
    :imperial => "{(F64(ticks) / foot).to_fixed(1)} ft"
  }
}

pub fn Units.roughly_by(self, length: Int, width: Int) -> Text {
  "{@rough(length).cut(' ').0} × {@rough(width)}"
}

pub fn Units.area(self, square_ticks: Int) -> Text {
  match self {
    :metric => "{(F64(square_ticks) / (meter * meter)).to_fixed(2)} m²"
    :imperial => "{(F64(square_ticks) / (foot * foot)).to_fixed(1)} ft²"
  }
}

fn feet_and_inches(ticks: Int) -> Text {
  sixteenths = nearest(F64(ticks) * 16.0 / inch)
  (feet, inches, rest) = (sixteenths / 192, sixteenths % 192 / 16, sixteenths % 16)
  fraction = if rest == 0 { "" } else { " {rest / rest.gcd(16)}/{16 / rest.gcd(16)}" }
  if feet > 0 { return "{feet}' {inches}{fraction}\"" }
  if inches == 0 and rest > 0 { "{fraction.trim()}\"" } else { "{inches}{fraction}\"" }
}

// Reads a length in any units, as ticks. A bare number is in meters or feet, or if `is_fine`,
// in millimeters or inches.
pub fn Units.read(self, typed: Str, is_fine: Bool = false) -> Int? {
  text = typed.trim().lower_ascii()
  digits = text.strip_prefix("-") else text[..]
  amount = try read_amount(digits, bare_unit(self, is_fine))
  ticks = try amount.round().to_int()
  if text.starts_with("-") { -ticks } else { ticks }
}

table bare_unit(units: Units, is_fine: Bool) -> F64 {
  :metric   | false => meter
  :metric   | true  => F64(millimeter)
  :imperial | false => foot
  :imperial | true  => inch
}

// A phone's keyboard curls the marks for feet and inches, so those are read too.
fn read_amount(text: Str, bare: F64) -> F64? {
  for mark in ["ft", "'", "’"] {
    if text.cut_text(mark) is (feet, some(inches)) {
      return try read_number(feet) * foot
        + if inches.is_blank() { 0.0 } else { try read_one_unit(inches, inch) }
    }
  }

  read_one_unit(text, bare)
}

fn read_one_unit(text: Str, bare: F64) -> F64? {
  marks = [
    ("mm", F64(millimeter)),
    ("cm", centimeter),
    ("m", meter),
    ("in", inch),
    ("\"", inch),
    ("”", inch),
  ]
  for (mark, size) in marks {
    if text.strip_suffix(mark) is some(number) { return try read_number(number) * size }
  }

  try read_number(text) * bare
}

// Reads "2", "2.5", "1/2" or "2 1/2".
fn read_number(text: Str) -> F64? {
  match text.words().list() {
    [only] => if only.has('/') { read_fraction(only) } else { read_decimal(only) }
    [whole, fraction] => try read_decimal(whole) + try read_fraction(fraction)
    else => none
  }
}

// A comma is refused, since "1,500" is a different number in different countries.
fn read_decimal(text: Str) -> F64? {
  if text.bytes.all(byte => byte is '0'..='9' | '.') { text.to_float() } else { none }
}

fn read_fraction(text: Str) -> F64? {
  (above, some(below)) = text.cut('/') else return none
  divisor = try read_decimal(below)
  if divisor == 0.0 { none } else { try read_decimal(above) / divisor }
}
