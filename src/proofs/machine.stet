// Why a run from a reset gives the sums of a history that starts with zeros.
part of machine

// Samples that are older than the last coefficient don't count, and nor do zeros.
proof fn old_samples_are_forgotten(coefficients: [Int], older: [i32], newer: [i32]) {
  require newer.size >= coefficients.size or every sample in older { sample == 0 }
  claim program.convolution(coefficients, older + newer) == program.convolution(coefficients, newer)
  decreases coefficients.size

  if coefficients.size > 0 and newer.size > 0 {
    old_samples_are_forgotten(coefficients[1..], older, newer[..newer.size - 1])
  } else if coefficients.size > 0 and older.size > 0 {
    old_samples_are_forgotten(coefficients[1..], older[..older.size - 1], newer)
  }
}

proof fn windows_are_enough(coefficients: [Int], history: [i32], at: Int, count: Int) {
  spec taps = coefficients.size

  require 1 <= taps, 0 <= at, 0 <= count, taps - 1 + at + count <= history.size
  require every place in 0..taps - 1 { history[place] == 0 }

  claim every i in 0..count {
    program.convolution(coefficients, history[taps - 1..][..at + i + 1])
      == program.convolution(coefficients, history[at..][..taps - 1 + count][i..][..taps])
  } by {
    heard = history[taps - 1..][..at + i + 1]
    old_samples_are_forgotten(coefficients, history[..taps - 1], heard)
  }
}
