// Why legs that each start from a reset add up to one unbroken run.
part of course

// It has given these of its samples, each with the sum for all that it had recorded by then.
spec fn Leg.has_given(self, built: Firmware, from: Int, to: Int) -> Bool {
  0 <= from <= to <= @recorded.size
    and @inputs == @recorded[from..to]
    and @outputs.size == to - from
    and every at, output in @outputs {
      output == program.convolution(built.coefficients, @recorded[..from + at + 1])
    }
}

proof fn leg_is_part_of_run(course: Course, leg: Size, ran: Leg, skipped: Int, whole: [i32]) {
  spec first = leg * course.leg_passes * pass_size

  require first < course.samples, whole.size == course.samples
  require ran.recorded == whole[first..course.first_given(leg + 1)]
  require skipped == if leg > 0 { min(course.run_up, ran.recorded.size) } else { 0 }
  require ran.has_given(course.built, skipped, ran.recorded.size)

  claim course.is_part_of_run(leg, ran, whole)
}
