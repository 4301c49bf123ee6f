// Every length in the plan and its rules is a whole number of ticks. A tick is the longest length
// that goes evenly into both a millimeter and a sixteenth of an inch, so sums are exact in either.

pub const millimeter = 80
pub const sixteenth = 127

expect 10 * 16 * sixteenth == mm(254)

pub fn mm(count: Int) -> Int { count * millimeter }

// The nearest whole number of millimeters. A half goes down.
pub fn in_mm(ticks: Int) -> Int { (ticks + millimeter / 2 - 1).floor_div(millimeter) }

// Nobody can chalk two lines that are less than a millimeter apart, so those are one line.
pub fn is_negligible(distance: Int) -> Bool { distance.abs() < millimeter }

// The half millimeter that's left by halving an odd number of them, or else 0. No field shows it,
// so a court isn't moved onto one. It isn't stray in a length such as 2 1/2", which is 63.5 mm.
pub fn stray_half(length: Int) -> Int {
  rest = length % millimeter
  if rest.abs() == millimeter / 2 and length % sixteenth != 0 { rest } else { 0 }
}

// Half of a length, for moving a court by.
pub fn half(length: Int) -> Int { length / 2 - stray_half(length / 2) }
