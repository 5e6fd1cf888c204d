// Why a run from a reset gives the sums of a history that starts with zeros.
part of machine

// Samples that are older than the last coefficient don't count, and nor do zeros.
pub proof fn old_samples_are_forgotten(coefficients: [Int], older: [i32], newer: [i32]) {
  require newer.size >= coefficients.size or every sample in older { sample == 0 }
  claim program.convolution(coefficients, older + newer) == program.convolution(coefficients, newer)
  decreases coefficients.size

  if coefficients.size > 0 and newer.size > 0 {
    old_samples_are_forgotten(coefficients[1..], older, newer[..newer.size - 1])
  } else if coefficients.size > 0 and older.size > 0 {
    old_samples_are_forgotten(coefficients[1..], older[..older.size - 1], newer)
  }
}

proof fn outputs_are_sums(built: Firmware, history: [i32], at: Int, outputs: [i32]) {
  spec taps = built.coefficients.size
  spec samples = history[taps - 1..]

  require 1 <= taps, 0 <= at, taps - 1 + at + outputs.size <= history.size <= 1 << 48
  require every place in 0..taps - 1 { history[place] == 0 }
  require simulator.are_outputs(outputs, built.code, samples[..at], samples[at..][..outputs.size])

  claim every i, output in outputs {
    output == program.convolution(built.coefficients, samples[..at + i + 1])
      and output == program.convolution(
        built.coefficients,
        history[at..][..taps - 1 + outputs.size][i..][..taps],
      )
  } by {
    heard = samples[..at + i + 1]
    window = history[at..][..taps - 1 + outputs.size][i..][..taps]
    old_samples_are_forgotten(built.coefficients, history[..taps - 1], heard)
    old_samples_are_forgotten(built.coefficients, history[..at + i], window)
  }
}
