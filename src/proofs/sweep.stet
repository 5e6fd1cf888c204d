// Why legs that each start from a reset add up to one unbroken run.
part of sweep

spec fn is_running(running: Simulator, built: Firmware, heard: [i32]) -> Bool {
  running.is_ready()
    and running.heard == heard
    and running.plan.code == built.code
    and running.plan.widths == built.widths
}

// It has given these of its samples, each with the sum for all that it had recorded by then.
spec fn Leg.has_given(self, built: Firmware, from: Int, to: Int) -> Bool {
  0 <= from <= to <= @recorded.size
    and @inputs == @recorded[from..to]
    and @outputs.size == to - from
    and every at, output in @outputs {
      output == program.convolution(built.coefficients, @recorded[..from + at + 1])
    }
}

// Samples that are older than the last coefficient don't count, and nor do zeros.
proof fn old_samples_are_forgotten(coefficients: [Int], older: [i32], newer: [i32]) {
  require newer.size >= coefficients.size or every sample in older { sample == 0 }
  claim program.convolution(coefficients, older + newer) == program.convolution(coefficients, newer)
  decreases coefficients.size

  if coefficients.size > 0 and newer.size > 0 {
    old_samples_are_forgotten(coefficients[1..], older, newer[..newer.size - 1])
  } else if coefficients.size > 0 and older.size > 0 {
    old_samples_are_forgotten(coefficients[1..], older[..older.size - 1], newer)
  }
}

proof fn outputs_are_sums(built: Firmware, history: [i32], at: Int, outputs: [i32]) {
  spec taps = built.coefficients.size
  spec samples = history[taps - 1..]

  require 1 <= taps, 0 <= at, taps - 1 + at + outputs.size <= history.size <= 1 << 48
  require every place in 0..taps - 1 { history[place] == 0 }
  require simulator.are_outputs(outputs, built.code, samples[..at], samples[at..][..outputs.size])

  claim every i, output in outputs {
    output == program.convolution(built.coefficients, samples[..at + i + 1])
      and output == program.convolution(
        built.coefficients,
        history[at..][..taps - 1 + outputs.size][i..][..taps],
      )
  } by {
    heard = samples[..at + i + 1]
    window = history[at..][..taps - 1 + outputs.size][i..][..taps]
    old_samples_are_forgotten(built.coefficients, history[..taps - 1], heard)
    old_samples_are_forgotten(built.coefficients, history[..at + i], window)
  }
}

proof fn leg_is_part_of_run(course: Course, leg: Size, ran: Leg, skipped: Int, whole: [i32]) {
  spec first = leg * course.leg_passes * pass_size

  require first < course.samples, whole.size == course.samples
  require ran.recorded == whole[first..course.first_given(leg + 1)]
  require skipped == if leg > 0 { min(course.run_up, ran.recorded.size) } else { 0 }
  require ran.has_given(course.built, skipped, ran.recorded.size)

  claim course.is_part_of_run(leg, ran, whole)
}
