part of curves

proof fn sag_is_bounded(from: F64, to: F64, sag: F64, s: F64) {
  require 0.0 <= s <= 1.0, from.abs() <= 1e3, to.abs() <= 1e3, 0.0 <= sag <= 1e3
  claim lesser(from, to) - greater(sag - (to - from).abs(), 0.0) * 0.25
    <= from + (to - from) * s - s * (1.0 - s) * sag + 1e-11

  (weight, slope) = (s * (1.0 - s), (to - from).abs())
  prove 0.0 <= weight <= 0.25 + 1e-15
  prove lesser(from, to) + weight * slope <= from + (to - from) * s + 5e-12
}
