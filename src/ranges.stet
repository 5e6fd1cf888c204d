// Worst-case ranges, and the two's-complement widths that hold them.
import ./program { convolution }

// Both ends are included. A weighted sum of 32-bit samples may not fit in an Int.
pub data Range { low: i128, high: i128 }
pub data InputRange { low: i32, high: i32 } where low < high

pub spec fn InputRange.allows(self, samples: [i32]) -> Bool {
  every sample in samples { @low <= sample <= @high }
}

pub spec fn fits(number: Int, bits: Int) -> Bool {
  bits >= 1 and -(1 << (bits - 1)) <= number < 1 << (bits - 1)
}

pub spec fn is_reached(weights: [Int], input: InputRange, sum: Int) -> Bool {
  any samples: List<i32> {
    input.allows(samples) and convolution(weights, samples) == sum
  }
}

// The range of a weighted sum of the latest samples. Each sample is free to be at either end of the
// input range, so this is exact, unlike adding up the ranges of an instruction's operands.
pub fn worst_case(weights: [Int], input: InputRange) -> Range {
  claim every samples: List<i32> {
    if input.allows(samples) { result.low <= convolution(weights, samples) <= result.high }
  }

  // It's no wider than it has to be.
  claim is_reached(weights, input, result.low) and is_reached(weights, input, result.high)

  var low = i128(0), high = i128(0)
  spec var for_low = List<i32>()
  spec var for_high = List<i32>()
  for age, weight in reverse weights {
    invariant every samples: List<i32> {
      if input.allows(samples) { low <= convolution(weights[age..], samples) <= high }
    }

    invariant input.allows(for_low) and convolution(weights[age..], for_low) == low
    invariant input.allows(for_high) and convolution(weights[age..], for_high) == high

    at_low = i128(weight) * input.low
    at_high = i128(weight) * input.high

    // Just after a reset, the older samples haven't arrived, and add 0 whatever the input range is.
    low = min(0, low + min(at_low, at_high))
    high = max(0, high + max(at_low, at_high))
    spec for_low = if low == 0 {
      []
    } else {
      for_low + [if at_low < at_high { input.low } else { input.high }]
    }

    spec for_high = if high == 0 {
      []
    } else {
      for_high + [if at_low < at_high { input.high } else { input.low }]
    }
  }

  Range { low, high }
}

// The fewest bits that hold all of the range, including the sign.
pub fn Range.width(self) -> Int {
  claim fits(@low, result) and fits(@high, result)
  claim not (fits(@low, result - 1) and fits(@high, result - 1))

  var bits = 1, half = i128(1)
  while min(@low, @high) < -half or max(@low, @high) >= half {
    invariant bits >= 1 and half == 1 << (bits - 1)

    bits += 1
    half *= 2
  }

  bits
}
