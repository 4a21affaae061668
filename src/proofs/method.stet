// Why rounding keeps stresses, means and corrected ranges in order.
part of method

// So Goodman's rule has an answer for every cycle of a record that isn't refused.
pub proof fn mean_is_under_ultimate(method: Method, first: Strain, second: Strain) {
  require first != second
  require not method.reaches_ultimate(first) and not method.reaches_ultimate(second)

  claim if method.ultimate is some(ultimate) {
    method.stress_change(first + second) / 2.0 + method.offset < ultimate
  }

  spec highest = max(first, second)
  mean_is_under_peak(method, min(first, second), highest)
  prove method.stress_change(first + second) / 2.0 + method.offset <= method.stress(highest)
}

// Strains are whole numbers, and half of one is more than rounding can make up.
proof fn mean_is_under_peak(method: Method, valley: Strain, peak: Strain) {
  require valley < peak
  claim method.stress_change(valley + peak) / 2.0 <= method.stress_change(peak)
}

pub proof fn stress_rises(method: Method, lower: Strain, higher: Strain) {
  require lower <= higher
  claim method.stress(lower) <= method.stress(higher)

  prove method.stress_change(lower) <= method.stress_change(higher)
}

pub proof fn higher_mean_corrects_more(range: F64, lower: F64, higher: F64, ultimate: F64) {
  spec wide = 1.0 - max(lower, 0.0) / ultimate
  spec narrow = 1.0 - max(higher, 0.0) / ultimate

  require 0.0 <= range <= 1e7 and 1.0 <= ultimate <= 1e7
  require -1e7 <= lower <= higher <= 0.999999 * ultimate

  claim range / wide <= range / narrow

  prove max(lower, 0.0) / ultimate <= max(higher, 0.0) / ultimate
  prove 1e-7 <= narrow <= wide <= 1.0
}
