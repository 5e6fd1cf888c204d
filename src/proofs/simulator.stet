// Why running a plan, a block at a time, does what the instructions mean.
part of simulator

// What a register holds after this many of the samples. Before the first, that's 0.
spec fn value_at(code: [Instruction], register: Int, input: [i32], time: Int) -> Int {
  if 0 < time <= input.size { value(code, register, input[..time]) } else { 0 }
}

// It hasn't trapped, and it remembers what the next block needs.
pub spec fn Simulator.is_ready(self) -> Bool {
  @has_room() and every number in 0..@plan.steps.size { @has_reached(number, @heard.size) }
}

spec fn Simulator.has_room(self) -> Bool {
  @slots.size == @plan.slots
    and @latest.size == @plan.steps.size
    and @slots.size > 0
    and every at in 0..max_lag + block_size { @slots[0][at] == 0 }
}

// The step has run this many samples, and every result fitted.
spec fn Simulator.has_reached(self, number: Int, time: Int) -> Bool {
  0 <= number < min(@plan.steps.size, @latest.size)
    and fits_until(@plan.code, @plan.steps[number], @heard, time)
    and are_values(@latest[number], @plan.code, @plan.steps[number].register, @heard, time)
}

spec fn fits_until(code: [Instruction], step: Step, input: [i32], end: Int) -> Bool {
  every time in 1..end + 1 { fits(value_at(code, step.register, input, time), step.width) }
}

// These are the register's values, and the last is the one at the end.
spec fn are_values(
  numbers: [i32],
  code: [Instruction],
  register: Int,
  input: [i32],
  end: Int,
) -> Bool {
  every at, number in numbers {
    number == value_at(code, register, input, end - numbers.size + at + 1)
  }
}

// The source's slot has its values for the last `size` samples, and the few before them.
spec fn Simulator.holds(self, source: Int, size: Int) -> Bool {
  0 <= size <= block_size
    and 0 <= source < @plan.slot_of.size
    and @plan.slot_of[source] < @slots.size
    and are_values(
      @slots[@plan.slot_of[source]][..max_lag + size],
      @plan.code,
      plan.register_of(@plan.steps, source),
      @heard,
      @heard.size,
    )
}

// The steps before this one have run the last `size` samples, and the rest haven't.
spec fn Simulator.is_before_step(self, next: Int, size: Int) -> Bool {
  @has_room()
    and 0 <= size <= @heard.size
    and (every number in 0..next { @has_reached(number, @heard.size) })
    and (every number in next..@plan.steps.size { @has_reached(number, @heard.size - size) })
    and every source in 1..next + 1 {
      if plan.is_kept(@plan.slot_of, source, next) { @holds(source, size) }
    }
}

spec fn seen_through(view: View, slot_of: [Size], slots: [Slot], size: Int) -> [i32] {
  if view.source < slot_of.size and slot_of[view.source] < slots.size and 0 <= size <= block_size {
    slots[slot_of[view.source]][max_lag - view.lag..][..size]
  } else {
    []
  }
}

spec fn left_of(step: Step, slot_of: [Size], slots: [Slot], samples: [i32]) -> [i32] {
  if step.operation is :input {
    samples
  } else {
    seen_through(step.left, slot_of, slots, samples.size)
  }
}

// The width that a plan checks an origin against. The zeros fit in one bit.
spec fn width_of(widths: [Int], origin: Int) -> Int {
  if 0 <= origin < widths.size { widths[origin] } else { 1 }
}

proof fn shifted_fits(number: Int, bits: Int, count: Int, wider: Int) {
  require fits(number, bits), count >= 0, bits + count <= wider <= 32
  claim fits(number * (1 << count), wider)
}

// A shift or a delay that has no step is what its view says, and can't be the first to overflow.
proof fn view_is_right(
  code: [Instruction],
  widths: [Int],
  register: Int,
  origin: Int,
  lag: Int,
  shift: Int,
  input: [i32],
  time: Int,
) {
  require plan.is_runnable(code, widths), time <= input.size
  require plan.comes_from(code, widths, register, origin, lag, shift)
  claim value_at(code, register, input, time)
    == value_at(code, origin, input, time - lag) * (1 << shift)
  claim width_of(widths, origin) + shift <= widths[register]
  decreases register

  if register != origin {
    match code[register] {
      :shift(a, count) => {
        view_is_right(code, widths, a, origin, lag, shift - count, input, time)
      }
      :delay(a) => view_is_right(code, widths, a, origin, lag - 1, shift, input, time - 1)
      else => {}
    }
  }
}

// The number is what the view's source held at the time, and it fits the source's width.
spec fn is_operand(planned: Plan, view: View, input: [i32], time: Int, number: Int) -> Bool {
  origin = plan.register_of(planned.steps, view.source)
  number == value_at(planned.code, origin, input, time - view.lag)
    and fits(number, width_of(planned.widths, origin))
}

proof fn operand_is_register(
  planned: Plan,
  view: View,
  lag: Int,
  register: Int,
  input: [i32],
  time: Int,
  number: Int,
) {
  require is_operand(planned, view, input, time, number), time <= input.size, lag <= view.lag
  require plan.comes_from(
    planned.code,
    planned.widths,
    register,
    plan.register_of(planned.steps, view.source),
    lag,
    view.shift,
  )
  claim number * (1 << view.shift) == value_at(planned.code, register, input, time - view.lag + lag)
  claim fits(number * (1 << view.shift), planned.widths[register])
  claim fits(number * (1 << view.shift), 32)

  origin = plan.register_of(planned.steps, view.source)
  view_is_right(
    planned.code,
    planned.widths,
    register,
    origin,
    lag,
    view.shift,
    input,
    time - view.lag + lag,
  )
  shifted_fits(number, width_of(planned.widths, origin), view.shift, planned.widths[register])
}

spec fn gives_value(
  planned: Plan,
  step: Step,
  input: [i32],
  time: Int,
  left: Int,
  right: Int,
) -> Bool {
  can_take(step, left, right)
    and exact_result(step, left, right) == value_at(planned.code, step.register, input, time)
}

proof fn step_gives_value(
  planned: Plan,
  number: Int,
  input: [i32],
  time: Int,
  left: i32,
  right: i32,
) {
  require 0 <= number < planned.steps.size, 1 <= time <= input.size
  require if planned.steps[number].operation is :input {
    left == input[time - 1]
  } else {
    is_operand(planned, planned.steps[number].left, input, time, left)
  }

  require is_operand(planned, planned.steps[number].right, input, time, right)
  claim gives_value(planned, planned.steps[number], input, time, left, right)

  step = planned.steps[number]
  prove plan.is_step_for(planned.code, planned.widths, planned.steps[..number], step)
  match planned.code[step.register] {
    :input | :zero => {}
    :shift(a, _) => operand_is_register(planned, step.left, step.left.lag, a, input, time, left)
    :delay(a) => operand_is_register(planned, step.left, step.left.lag - 1, a, input, time, left)
    :add(a, b) | :subtract(a, b) => {
      operand_is_register(planned, step.left, step.left.lag, a, input, time, left)
      operand_is_register(planned, step.right, step.right.lag, b, input, time, right)
    }
  }
}

spec fn Simulator.has_operands(self, number: Int, samples: [i32]) -> Bool {
  require 0 <= number < @plan.steps.size

  step = @plan.steps[number]
  left = left_of(step, @plan.slot_of, @slots, samples)
  right = seen_through(step.right, @plan.slot_of, @slots, samples.size)
  left.size == samples.size and right.size == samples.size and every at in 0..samples.size {
    gives_value(@plan, step, @heard, @heard.size - samples.size + at + 1, left[at], right[at])
  }
}

proof fn operands_are_right(state: Simulator, number: Int, samples: [i32]) {
  require 0 <= number < state.plan.steps.size, 1 <= samples.size <= block_size
  require state.is_before_step(number, samples.size),
    samples == state.heard[state.heard.size - samples.size..]
  claim state.has_operands(number, samples)

  step = state.plan.steps[number]
  left = left_of(step, state.plan.slot_of, state.slots, samples)
  right = seen_through(step.right, state.plan.slot_of, state.slots, samples.size)
  prove every at in 0..samples.size {
    gives_value(
      state.plan,
      step,
      state.heard,
      state.heard.size - samples.size + at + 1,
      left[at],
      right[at],
    )
  } by {
    step_gives_value(
      state.plan,
      number,
      state.heard,
      state.heard.size - samples.size + at + 1,
      left[at],
      right[at],
    )
  }
}

// If no step's result overflows, then nor does any register that has no step.
proof fn steps_cover_all(planned: Plan, input: [i32]) {
  require every step in planned.steps { fits_until(planned.code, step, input, input.size) }
  claim never_overflows(planned.code, planned.widths, input)

  prove every register in 0..planned.code.size {
    every time in 0..input.size + 1 {
      fits(value(planned.code, register, input[..time]), planned.widths[register])
    }
  } by {
    prove every view: View {
      if plan.shows(planned.code, planned.widths, planned.steps, view, register) {
        fits(value(planned.code, register, input[..time]), planned.widths[register])
      }
    } by {
      origin = plan.register_of(planned.steps, view.source)

      operand_is_register(
        planned,
        view,
        view.lag,
        register,
        input,
        time,
        value_at(planned.code, origin, input, time - view.lag),
      )
    }
  }
}
