// From a design's real coefficients to whole numbers.
import ./design { Design, Taps, mirrored }
import ./digits { Coefficient, max_coefficient }
import ./response { Filter, ScaleBits, max_scale_bits }

// The half of the coefficients that starts in the middle, or none if one would be too large.
pub fn rounded_half(ideal: Design, scale_bits: ScaleBits) -> List<Coefficient>? {
  var half = List<Coefficient>()
  for real in ideal.half {
    half.push(try (real * F64(1 << scale_bits)).round().to_int(-max_coefficient, max_coefficient))
  }

  half
}

// The design rounded at every scale that it fits, coarsest first.
pub fn roundings(ideal: Design) -> List<Filter> {
  claim if ideal.half.size == (ideal.taps + 1) / 2 {
    every filter in result { 1 <= filter.coefficients.size <= ideal.taps }
  }

  var filters = List<Filter>()
  for scale_bits in 0..=max_scale_bits {
    half = rounded_half(ideal, scale_bits) else break
    filters.push(filter_of(half, ideal.taps, scale_bits))
  }

  filters
}

// Drops what would only cost delay or width: zeros at both ends, and a factor of two in every tap.
pub fn filter_of(half: [Coefficient], taps: Taps, scale_bits: ScaleBits) -> Filter {
  claim if half.size == (taps + 1) / 2 { 1 <= result.coefficients.size <= taps }

  last = half.find_last_where(coefficient => coefficient != 0)
    else return Filter { coefficients: [0], scale_bits: 0 }
  var filter = Filter { coefficients: mirrored(half[..last + 1], taps), scale_bits }
  while filter.scale_bits > 0 and filter.coefficients.all(coefficient => coefficient % 2 == 0) {
    for edit coefficient in filter.coefficients { coefficient /= 2 }
    filter.scale_bits -= 1
  }

  filter
}
