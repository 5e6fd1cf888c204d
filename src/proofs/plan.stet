// What makes a plan right, in terms of the instructions alone. The simulator's proof shows that
// this is enough.
part of plan

pub spec fn are_steps_for(code: [Instruction], widths: [Int], steps: [Step]) -> Bool {
  steps.size > 0
    and steps[steps.size - 1].register == code.size - 1
    and (every number in 0..steps.size {
      is_step_for(code, widths, steps[..number], steps[number])
    })
    and every register in 0..code.size { has_view(code, widths, steps, register) }
}

pub spec fn is_step_for(code: [Instruction], widths: [Int], before: [Step], step: Step) -> Bool {
  (left, right, operation) = (step.left, step.right, step.operation)
  widths.size == code.size
    and step.register < code.size
    and step.width == widths[step.register]
    and left.source <= before.size
    and right.source <= before.size
    and match code[step.register] {
      :input => operation is :input and left == zeros and right == zeros
      :zero => operation is :add and left == zeros and right == zeros
      :shift(a, count) =>
        operation == :shift(count) and shows(code, widths, before, left, a) and right == zeros
      :delay(a) => operation is :add
        and right == zeros
        and comes_from(code, widths, a, register_of(before, left.source), left.lag - 1, left.shift)
      :add(a, b) => shows(code, widths, before, left, a)
        and shows(code, widths, before, right, b)
        and (operation is :wide_add or (operation is :add and are_narrow(widths, a, b)))
      :subtract(a, b) => shows(code, widths, before, left, a)
        and shows(code, widths, before, right, b)
        and (operation is :wide_subtract or (operation is :subtract and are_narrow(widths, a, b)))
    }
}

spec fn are_narrow(widths: [Int], a: Size, b: Size) -> Bool {
  a < widths.size and b < widths.size and widths[a] < 32 and widths[b] < 32
}

pub spec fn has_view(code: [Instruction], widths: [Int], steps: [Step], register: Int) -> Bool {
  any view: View { shows(code, widths, steps, view, register) }
}

spec fn are_views_of(code: [Instruction], widths: [Int], steps: [Step], views: [View]) -> Bool {
  every register, view in views { shows(code, widths, steps, view, register) }
}

pub spec fn shows(
  code: [Instruction],
  widths: [Int],
  steps: [Step],
  view: View,
  register: Int,
) -> Bool {
  view.source <= steps.size
    and comes_from(code, widths, register, register_of(steps, view.source), view.lag, view.shift)
}

// The zeros are register -1, whose value is always 0.
pub spec fn register_of(steps: [Step], source: Int) -> Int {
  if 1 <= source <= steps.size { steps[source - 1].register } else { -1 }
}

// Only shifts and delays lead from the origin to the register, and each is wide enough for whatever
// fits its operand.
pub spec fn comes_from(
  code: [Instruction],
  widths: [Int],
  register: Int,
  origin: Int,
  lag: Int,
  shift: Int,
) -> Bool {
  claim if result { origin <= register }
  decreases register

  if not 0 <= register < min(code.size, widths.size) or lag < 0 or shift < 0 { return false }
  if register == origin { return lag == 0 and shift == 0 }
  match code[register] {
    :zero => origin == -1 and lag == 0 and shift == 0
    :shift(a, count) if a < register => widths[a] + count <= widths[register]
      and comes_from(code, widths, a, origin, lag, shift - count)
    :delay(a) if a < register =>
      widths[a] <= widths[register] and comes_from(code, widths, a, origin, lag - 1, shift)
    else => false
  }
}

pub spec fn are_slots_for(steps: [Step], slot_of: [Size], slots: Int) -> Bool {
  slot_of.size == steps.size + 1 and are_in_range(slot_of, slots) and every number, step in steps {
    is_kept(slot_of, step.left.source, number + 1)
      and is_kept(slot_of, step.right.source, number + 1)
  }
}

spec fn are_in_range(slot_of: [Size], slots: Int) -> Bool {
  every source, slot in slot_of { slot < slots and (slot == 0) == (source == 0) }
}

// No later source, up to and including the last, is put in this one's slot.
pub spec fn is_kept(slot_of: [Size], source: Int, last: Int) -> Bool {
  0 <= source < slot_of.size
    and last < slot_of.size
    and every later in source + 1..last + 1 { slot_of[later] != slot_of[source] }
}
