// Worst-case ranges, and the two's-complement widths that hold them.
import ./program { convolution }

// Both ends are included. A weighted sum of 32-bit samples may not fit in an Int.
pub data Range { low: i128, high: i128 }
pub data InputRange { low: i32, high: i32 } where low < high

pub spec fn InputRange.allows(self, samples: [i32]) -> Bool {
  every sample in samples { @low <= sample <= @high }
}

pub spec fn fits(number: Int, bits: Int) -> Bool {
  bits >= 1 and -(1 << (bits - 1)) <= number < 1 << (bits - 1)
}

// The range of a weighted sum of the latest samples. Each sample is free to be at either end of the
// input range, so this is exact, unlike adding up the ranges of an instruction's operands.
pub fn worst_case(weights: [Int], input: InputRange) -> Range {
  claim every samples: List<i32> {
    if input.allows(samples) { result.low <= convolution(weights, samples) <= result.high }
  } by {
    if input.allows(samples) { extremes_are_bounds(weights, input, samples) }
  }

  var low = i128(0), high = i128(0)
  for age, weight in reverse weights {
    invariant low == lowest(weights[age..], input) and high == highest(weights[age..], input)

    at_low = i128(weight) * input.low
    at_high = i128(weight) * input.high

    // Just after a reset, the older samples haven't arrived, and add 0 whatever the input range is.
    low = min(0, low + min(at_low, at_high))
    high = max(0, high + max(at_low, at_high))
  }

  Range { low, high }
}

// The fewest bits that hold all of the range, including the sign.
pub fn Range.width(self) -> Int {
  claim fits(@low, result) and fits(@high, result)
  claim not (fits(@low, result - 1) and fits(@high, result - 1))

  var bits = 1, half = i128(1)
  while min(@low, @high) < -half or max(@low, @high) >= half {
    invariant bits >= 1 and half == 1 << (bits - 1)
    invariant not (fits(@low, bits - 1) and fits(@high, bits - 1))

    bits += 1
    half *= 2
  }

  bits
}

spec fn lowest(weights: [Int], input: InputRange) -> Int {
  if weights.size == 0 { return 0 }
  min(0, lowest(weights[1..], input) + min(weights[0] * input.low, weights[0] * input.high))
}

spec fn highest(weights: [Int], input: InputRange) -> Int {
  if weights.size == 0 { return 0 }
  max(0, highest(weights[1..], input) + max(weights[0] * input.low, weights[0] * input.high))
}

proof fn extremes_are_bounds(weights: [Int], input: InputRange, samples: [i32]) {
  require input.allows(samples)
  claim lowest(weights, input) <= convolution(weights, samples) <= highest(weights, input)

  if weights.size > 0 and samples.size > 0 {
    extremes_are_bounds(weights[1..], input, samples[..samples.size - 1])
  }
}
