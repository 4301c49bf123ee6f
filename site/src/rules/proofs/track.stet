// The arithmetic of fractions, by which a straight track has just one spelling.
part of track

// Dividing two numbers by their greatest common divisor leaves them no common factor.
proof fn dividing_leaves_lowest_terms(run: Int, rise: Int, divisor: Int, a: Int, b: Int) {
  require divisor > 0
    and -Int.max_value() <= run <= Int.max_value()
    and -Int.max_value() <= rise <= Int.max_value()
  require run != 0 or rise != 0
  require every d: Int {
    if d > 0 and run % d == 0 and rise % d == 0 { divisor % d == 0 }
  }

  require (run == a * divisor and rise == b * divisor)
    or (run == -a * divisor and rise == -b * divisor)
  claim is_in_lowest_terms(a, b)

  prove every factor: Int {
    if factor > 1 and a % factor == 0 and b % factor == 0 { false }
  } by {
    // A factor that was left would make a common divisor larger than the greatest.
    larger = factor * divisor
    prove run % larger == 0 and rise % larger == 0
  }
}

// This is Euclid's algorithm, run on both fractions at once.
proof fn lowest_terms_are_unique(a: Int, b: Int, c: Int, d: Int) {
  require 0 <= a <= Int.max_value()
    and 0 <= b <= Int.max_value() + 1
    and 0 <= c <= Int.max_value()
    and 0 <= d <= Int.max_value() + 1
  require is_in_lowest_terms(a, b) and is_in_lowest_terms(c, d) and a * d == b * c
  claim a == c and b == d
  decreases a + b

  if a > 0 and b > 0 {
    if a >= b {
      lowest_terms_are_unique(a - b, b, c - d, d)
    } else {
      lowest_terms_are_unique(a, b - a, c, d - c)
    }
  }
}
