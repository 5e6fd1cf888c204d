// Worst-case ranges, and the two's-complement widths that hold them.
import ./program { convolution }

// Both ends are included. A weighted sum of 32-bit samples may not fit in an Int.
pub data Range { low: i128, high: i128 }
pub data InputRange { low: i32, high: i32 } where low < high

pub spec fn InputRange.allows(self, samples: [i32]) -> Bool {
  every sample in samples { @low <= sample <= @high }
}

pub spec fn fits(number: Int, bits: Int) -> Bool {
  bits >= 1 and -(1 << (bits - 1)) <= number < 1 << (bits - 1)
}

// The range of a weighted sum of the latest samples. Each sample is free to be at either end of the
// input range, so this is exact, unlike adding up the ranges of an instruction's operands.
pub fn worst_case(weights: [Int], input: InputRange) -> Range {
  claim every samples: List<i32> {
    if input.allows(samples) { result.low <= convolution(weights, samples) <= result.high }
  }

  var low = i128(0), high = i128(0)
  for weight in reverse weights {
    at_low = i128(weight) * input.low
    at_high = i128(weight) * input.high

    // Just after a reset, the older samples haven't arrived, and add 0 whatever the input range is.
    low = min(0, low + min(at_low, at_high))
    high = max(0, high + max(at_low, at_high))
  }

  Range { low, high }
}

// The fewest bits that hold all of the range, including the sign.
pub fn Range.width(self) -> Int {
  claim fits(@low, result) and fits(@high, result)
  claim not (fits(@low, result - 1) and fits(@high, result - 1))

  var bits = 1, half = i128(1)
  while min(@low, @high) < -half or max(@low, @high) >= half {
    invariant bits >= 1 and half == 1 << (bits - 1)

    bits += 1
    half *= 2
  }

  bits
}
