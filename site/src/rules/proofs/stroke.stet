part of stroke

// Rounding can't close up an arc of nearly half a degree, even on the smallest ring.
proof fn arcs_have_length(radius: Int, start: F64, end: F64) {
  require 7000 <= radius <= 17_000_000,
    0.0 <= start <= 360.0,
    0.0 <= end <= 360.0,
    end - start >= 0.4
  claim 0 <= arc_length(radius, start) < arc_length(radius, end)

  around = F64(radius) * full_turn
  part = end / 360.0 - start / 360.0
  prove 40_000.0 <= around <= 2e8
  prove 0.001 <= part <= 1.1
  prove around * part >= 39.0
  prove (around * (end / 360.0) - around * (start / 360.0) - around * part).abs() <= 1.0
  prove around * (end / 360.0) - around * (start / 360.0) >= 30.0
}
