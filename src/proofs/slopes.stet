part of slopes

// Rounding can make two slopes equal, but it never reverses them.
proof fn lower_is_no_less_steep(level: F32, direction: Int, low: F32, high: F32) {
  require low <= high, high < level

  claim slope(level, direction, low) >= slope(level, direction, high)

  if level.is_finite() and low.is_finite() {
    prove slope(level, direction, low) >= slope(level, direction, high)
  } else {
    prove F64(level) - F64(low) == F64.infinity()
    prove slope(level, direction, low) == F64.infinity()
    prove not slope(level, direction, high).is_nan()
  }
}
