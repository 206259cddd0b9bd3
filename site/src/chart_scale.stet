// Placing and sizing the parts of a chart.

// The whole is 0 if every answer is a silence, and the bars then have no height.
pub fn percent(part: Int, whole: Int) -> F64 {
  if whole == 0 { 0.0 } else { 100.0 * F64(part) / F64(whole) }
}

expect percent(1, 8) == 12.5 and percent(0, 0) == 0.0
