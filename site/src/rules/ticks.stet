// Every length in the plan and its rules is a whole number of ticks.

pub const millimeter = 1

pub fn mm(count: Int) -> Int { count * millimeter }

// The nearest whole number of millimeters.
pub fn in_mm(ticks: Int) -> Int { (ticks + millimeter / 2).floor_div(millimeter) }
