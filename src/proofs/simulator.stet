// Why running a plan, a block at a time, does what the instructions mean.
part of simulator

// What a register holds after this many of the samples. Before the first, that's 0.
spec fn value_at(code: [Instruction], register: Int, input: [i32], time: Int) -> Int {
  if 0 < time <= input.size { value(code, register, input[..time]) } else { 0 }
}

// It hasn't trapped, and it remembers what the next block needs.
pub spec fn Simulator.is_ready(self) -> Bool {
  @has_room() and every number in 0..@plan.steps.size { @has_reached(number, @heard.size) }
}

spec fn Simulator.has_room(self) -> Bool {
  @slots.size == @plan.slots
    and @latest.size == @plan.steps.size
    and @slots.size > 0
    and every at in 0..max_lag + block_size { @slots[0][at] == 0 }
}

// The step has run this many samples, and every result fitted.
spec fn Simulator.has_reached(self, number: Int, time: Int) -> Bool {
  0 <= number < min(@plan.steps.size, @latest.size)
    and fits_until(@plan.code, @plan.steps[number], @heard, time)
    and are_values(@latest[number], @plan.code, @plan.steps[number].register, @heard, time)
}

spec fn fits_until(code: [Instruction], step: Step, input: [i32], end: Int) -> Bool {
  every time in 1..end + 1 { fits(value_at(code, step.register, input, time), step.width) }
}

// These are the register's values, and the last is the one at the end.
spec fn are_values(
  numbers: [i32],
  code: [Instruction],
  register: Int,
  input: [i32],
  end: Int,
) -> Bool {
  every at, number in numbers {
    number == value_at(code, register, input, end - numbers.size + at + 1)
  }
}

// The source's slot has its values for the last `size` samples, and the few before them.
spec fn Simulator.holds(self, source: Int, size: Int) -> Bool {
  0 <= size <= block_size
    and 0 <= source < @plan.slot_of.size
    and @plan.slot_of[source] < @slots.size
    and are_values(
      @slots[@plan.slot_of[source]][..max_lag + size],
      @plan.code,
      plan.register_of(@plan.steps, source),
      @heard,
      @heard.size,
    )
}

// The steps before this one have run the last `size` samples, and the rest haven't.
spec fn Simulator.is_before_step(self, next: Int, size: Int) -> Bool {
  @has_room()
    and 0 <= size <= @heard.size
    and (every number in 0..next { @has_reached(number, @heard.size) })
    and (every number in next..@plan.steps.size { @has_reached(number, @heard.size - size) })
    and every source in 1..next + 1 {
      if plan.is_kept(@plan.slot_of, source, next) { @holds(source, size) }
    }
}

spec fn seen_through(view: View, slot_of: [Size], slots: [Slot], size: Int) -> [i32] {
  if view.source < slot_of.size and slot_of[view.source] < slots.size and 0 <= size <= block_size {
    slots[slot_of[view.source]][max_lag - view.lag..][..size]
  } else {
    []
  }
}

spec fn left_of(step: Step, slot_of: [Size], slots: [Slot], samples: [i32]) -> [i32] {
  if step.operation is :input {
    samples
  } else {
    seen_through(step.left, slot_of, slots, samples.size)
  }
}

// The width that a plan checks an origin against. The zeros fit in one bit.
spec fn width_of(widths: [Int], origin: Int) -> Int {
  if 0 <= origin < widths.size { widths[origin] } else { 1 }
}

proof fn shifted_fits(number: Int, bits: Int, count: Int, wider: Int) {
  require fits(number, bits), count >= 0, bits + count <= wider <= 32
  claim fits(number * (1 << count), wider) by { cases count }
}

// A shift or a delay that has no step is what its view says, and can't be the first to overflow.
proof fn view_is_right(
  code: [Instruction],
  widths: [Int],
  register: Int,
  origin: Int,
  lag: Int,
  shift: Int,
  input: [i32],
  time: Int,
) {
  require plan.is_runnable(code, widths), time <= input.size
  require plan.comes_from(code, widths, register, origin, lag, shift)
  claim value_at(code, register, input, time)
    == value_at(code, origin, input, time - lag) * (1 << shift)
  claim width_of(widths, origin) + shift <= widths[register]
  decreases register

  if register != origin {
    match code[register] {
      :shift(a, count) => {
        view_is_right(code, widths, a, origin, lag, shift - count, input, time)
        prove (1 << shift) == (1 << (shift - count)) * (1 << count)
      }
      :delay(a) => view_is_right(code, widths, a, origin, lag - 1, shift, input, time - 1)
      else => {}
    }
  }
}

// The number is what the view's source held at the time, and it fits the source's width.
spec fn is_operand(planned: Plan, view: View, input: [i32], time: Int, number: Int) -> Bool {
  origin = plan.register_of(planned.steps, view.source)
  number == value_at(planned.code, origin, input, time - view.lag)
    and fits(number, width_of(planned.widths, origin))
}

proof fn operand_is_register(
  planned: Plan,
  view: View,
  lag: Int,
  register: Int,
  input: [i32],
  time: Int,
  number: Int,
) {
  require is_operand(planned, view, input, time, number), time <= input.size, lag <= view.lag
  require plan.comes_from(
    planned.code,
    planned.widths,
    register,
    plan.register_of(planned.steps, view.source),
    lag,
    view.shift,
  )
  claim number * (1 << view.shift) == value_at(planned.code, register, input, time - view.lag + lag)
  claim fits(number * (1 << view.shift), planned.widths[register])
  claim fits(number * (1 << view.shift), 32)

  origin = plan.register_of(planned.steps, view.source)
  view_is_right(
    planned.code,
    planned.widths,
    register,
    origin,
    lag,
    view.shift,
    input,
    time - view.lag + lag,
  )
  shifted_fits(number, width_of(planned.widths, origin), view.shift, planned.widths[register])
}

spec fn gives_value(
  planned: Plan,
  step: Step,
  input: [i32],
  time: Int,
  left: Int,
  right: Int,
) -> Bool {
  can_take(step, left, right)
    and exact_result(step, left, right) == value_at(planned.code, step.register, input, time)
}

proof fn step_gives_value(
  planned: Plan,
  number: Int,
  input: [i32],
  time: Int,
  left: i32,
  right: i32,
) {
  require 0 <= number < planned.steps.size, 1 <= time <= input.size
  require if planned.steps[number].operation is :input {
    left == input[time - 1]
  } else {
    is_operand(planned, planned.steps[number].left, input, time, left)
  }

  require is_operand(planned, planned.steps[number].right, input, time, right)
  claim gives_value(planned, planned.steps[number], input, time, left, right)

  step = planned.steps[number]
  prove plan.is_step_for(planned.code, planned.widths, planned.steps[..number], step)
  match planned.code[step.register] {
    :input | :zero => {}
    :shift(a, _) => operand_is_register(planned, step.left, step.left.lag, a, input, time, left)
    :delay(a) => operand_is_register(planned, step.left, step.left.lag - 1, a, input, time, left)
    :add(a, b) | :subtract(a, b) => {
      operand_is_register(planned, step.left, step.left.lag, a, input, time, left)
      operand_is_register(planned, step.right, step.right.lag, b, input, time, right)
    }
  }
}

proof fn slot_has_operand(state: Simulator, number: Int, view: View, size: Int, at: Int) {
  require 0 <= number < state.plan.steps.size,
    state.is_before_step(number, size),
    0 <= at < size <= block_size
  require view.source <= number, plan.is_kept(state.plan.slot_of, view.source, number + 1)
  claim seen_through(view, state.plan.slot_of, state.slots, size).size == size
  claim is_operand(
    state.plan,
    view,
    state.heard,
    state.heard.size - size + at + 1,
    seen_through(view, state.plan.slot_of, state.slots, size)[at],
  )

  if view.source > 0 {
    prove plan.is_kept(state.plan.slot_of, view.source, number)
    prove state.holds(view.source, size) and state.has_reached(view.source - 1, state.heard.size)
    prove plan.is_step_for(
      state.plan.code,
      state.plan.widths,
      state.plan.steps[..view.source - 1],
      state.plan.steps[view.source - 1],
    )
    prove state.slots[state.plan.slot_of[view.source]][..max_lag + size][max_lag - view.lag + at]
      == value_at(
        state.plan.code,
        state.plan.steps[view.source - 1].register,
        state.heard,
        state.heard.size - size + at + 1 - view.lag,
      )
  }
}

spec fn Simulator.has_operands(self, number: Int, samples: [i32]) -> Bool {
  require 0 <= number < @plan.steps.size

  step = @plan.steps[number]
  left = left_of(step, @plan.slot_of, @slots, samples)
  right = seen_through(step.right, @plan.slot_of, @slots, samples.size)
  left.size == samples.size and right.size == samples.size and every at in 0..samples.size {
    gives_value(@plan, step, @heard, @heard.size - samples.size + at + 1, left[at], right[at])
  }
}

proof fn operands_are_right(state: Simulator, number: Int, samples: [i32]) {
  require 0 <= number < state.plan.steps.size, 1 <= samples.size <= block_size
  require state.is_before_step(number, samples.size),
    samples == state.heard[state.heard.size - samples.size..]
  claim state.has_operands(number, samples)

  step = state.plan.steps[number]
  left = left_of(step, state.plan.slot_of, state.slots, samples)
  right = seen_through(step.right, state.plan.slot_of, state.slots, samples.size)
  prove plan.is_step_for(state.plan.code, state.plan.widths, state.plan.steps[..number], step)
  prove left.size == samples.size and right.size == samples.size
  prove every at in 0..samples.size {
    gives_value(
      state.plan,
      step,
      state.heard,
      state.heard.size - samples.size + at + 1,
      left[at],
      right[at],
    )
  } by {
    slot_has_operand(state, number, step.left, samples.size, at)
    slot_has_operand(state, number, step.right, samples.size, at)
    step_gives_value(
      state.plan,
      number,
      state.heard,
      state.heard.size - samples.size + at + 1,
      left[at],
      right[at],
    )
  }
}

// Only the step's own slot and latest results have changed, to what it computed.
spec fn is_after_step(
  before: Simulator,
  after: Simulator,
  number: Int,
  samples: [i32],
  all_fit: Bool,
) -> Bool {
  require 0 <= number < before.plan.steps.size, samples.size <= block_size, before.has_room()

  (step, slot_of) = (before.plan.steps[number], before.plan.slot_of)
  slot = slot_of[number + 1]
  identical(after.plan, before.plan)
    and after.heard == before.heard
    and after.slots.size == before.slots.size
    and after.latest.size == before.latest.size
    and (every other in 0..after.slots.size {
      other == slot or after.slots[other] == before.slots[other]
    })
    and (every other in 0..after.latest.size {
      other == number or after.latest[other] == before.latest[other]
    })
    and (every at in 0..max_lag { after.slots[slot][at] == before.latest[number][at] })
    and (every at in 0..max_lag {
      after.latest[number][at] == after.slots[slot][samples.size + at]
    })
    and is_computed(
      step,
      left_of(step, slot_of, before.slots, samples),
      seen_through(step.right, slot_of, before.slots, samples.size),
      after.slots[slot][max_lag..][..samples.size],
      all_fit,
    )
}

proof fn step_is_done(
  before: Simulator,
  after: Simulator,
  number: Int,
  samples: [i32],
  all_fit: Bool,
) {
  require 0 <= number < before.plan.steps.size, 1 <= samples.size <= block_size
  require before.is_before_step(number, samples.size), before.has_operands(number, samples)
  require is_after_step(before, after, number, samples, all_fit)
  claim if all_fit { after.is_before_step(number + 1, samples.size) }
  claim if not all_fit {
    not never_overflows(after.plan.code, after.plan.widths, after.heard)
  }

  (step, slot_of, size) = (before.plan.steps[number], before.plan.slot_of, samples.size)
  (code, input, start) = (before.plan.code, before.heard, before.heard.size - size)
  left = left_of(step, slot_of, before.slots, samples)
  right = seen_through(step.right, slot_of, before.slots, size)
  results = after.slots[slot_of[number + 1]][max_lag..][..size]
  prove plan.is_step_for(code, before.plan.widths, before.plan.steps[..number], step)
  prove every at in 0..size { can_take(step, left[at], right[at]) }
  prove every at in 0..size {
    exact_result(step, left[at], right[at]) == value_at(code, step.register, input, start + at + 1)
  }

  if all_fit {
    prove before.has_reached(number, start)
    prove every time in start + 1..input.size + 1 {
      fits(value_at(code, step.register, input, time), step.width)
    } by {
      prove fits(exact_result(step, left[time - start - 1], right[time - start - 1]), step.width)
    }

    prove every at in 0..max_lag + size {
      after.slots[slot_of[number + 1]][at]
        == value_at(code, step.register, input, start - max_lag + at + 1)
    } by {
      if at >= max_lag {
        prove results[at - max_lag] == exact_result(step, left[at - max_lag], right[at - max_lag])
      }
    }

    prove after.holds(number + 1, size)
    prove after.has_reached(number, input.size)
    prove every other in 0..number { after.has_reached(other, input.size) } by {
      prove before.has_reached(other, input.size)
    }

    prove every other in number + 1..before.plan.steps.size { after.has_reached(other, start) } by {
      prove before.has_reached(other, start)
    }

    prove every source in 1..number + 1 {
      if plan.is_kept(slot_of, source, number + 1) { after.holds(source, size) }
    } by {
      prove plan.is_kept(slot_of, source, number) and slot_of[source] != slot_of[number + 1]
      prove before.holds(source, size)
    }
  }
}

proof fn past_stays(code: [Instruction], heard: [i32], samples: [i32]) {
  claim every register in 0..code.size {
    every time in -max_lag..heard.size + 1 {
      value_at(code, register, heard + samples, time) == value_at(code, register, heard, time)
    }
  }
}

proof fn overflow_stays(code: [Instruction], widths: [Int], some_samples: [i32], samples: [i32]) {
  require some_samples.is_prefix_of(samples)
  claim if never_overflows(code, widths, samples) { never_overflows(code, widths, some_samples) }

  prove every time in 0..some_samples.size + 1 { some_samples[..time] == samples[..time] }
}

proof fn outputs_join(outputs: [i32], code: [Instruction], heard: [i32], samples: [i32], cut: Int) {
  require 0 <= cut <= samples.size, outputs.size == samples.size
  require are_outputs(outputs[..cut], code, heard, samples[..cut])
  require are_outputs(outputs[cut..], code, heard + samples[..cut], samples[cut..])
  claim are_outputs(outputs, code, heard, samples)

  prove every at in 0..outputs.size {
    outputs[at] == value(code, code.size - 1, heard + samples[..at + 1])
  } by {
    if at < cut {
      prove outputs[..cut][at] == value(code, code.size - 1, heard + samples[..cut][..at + 1])
    } else {
      prove outputs[cut..][at - cut]
        == value(code, code.size - 1, heard + samples[..cut] + samples[cut..][..at - cut + 1])
      prove heard + samples[..cut] + samples[cut..][..at - cut + 1] == heard + samples[..at + 1]
    }
  }
}

// If no step's result overflows, then nor does any register that has no step.
proof fn steps_cover_all(planned: Plan, input: [i32]) {
  require every step in planned.steps { fits_until(planned.code, step, input, input.size) }
  claim never_overflows(planned.code, planned.widths, input)

  prove every register in 0..planned.code.size {
    every time in 0..input.size + 1 {
      fits(value(planned.code, register, input[..time]), planned.widths[register])
    }
  } by {
    prove plan.has_view(planned.code, planned.widths, planned.steps, register)
    prove every view: View {
      if plan.shows(planned.code, planned.widths, planned.steps, view, register) {
        fits(value(planned.code, register, input[..time]), planned.widths[register])
      }
    } by {
      origin = plan.register_of(planned.steps, view.source)
      if view.source > 0 {
        prove plan.is_step_for(
          planned.code,
          planned.widths,
          planned.steps[..view.source - 1],
          planned.steps[view.source - 1],
        )
        prove fits_until(planned.code, planned.steps[view.source - 1], input, input.size)
      }

      operand_is_register(
        planned,
        view,
        view.lag,
        register,
        input,
        time,
        value_at(planned.code, origin, input, time - view.lag),
      )
    }
  }
}
