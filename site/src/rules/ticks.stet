// Every length in the plan and its rules is a whole number of ticks. A tick is the longest length
// that goes evenly into both a millimeter and a sixteenth of an inch, so sums are exact in either.

pub const millimeter = 80
pub const sixteenth = 127

expect 10 * 16 * sixteenth == mm(254)

pub fn mm(count: Int) -> Int { count * millimeter }

// The nearest whole number of millimeters. A half goes down.
pub fn in_mm(ticks: Int) -> Int { (ticks + millimeter / 2 - 1).floor_div(millimeter) }

// Nobody can chalk two lines that are less than a millimeter apart, so those are one line.
pub fn is_negligible(distance: Int) -> Bool { distance.abs() < millimeter }
