// Prepares a program for the simulator.
//
// A shift or a delay needs no work of its own, since whatever reads it can read its operand shifted
// or late. Nor can it overflow, if it's wide enough for all that its operand's width lets through.
// That leaves the sums, which take turns in as few slots of memory as they can.
import ./program { Instruction, Register, ShiftCount, is_well_formed, max_word_bits }

part proofs/plan

pub const max_lag = 16

pub type Lag = Int where 0 <= it <= max_lag
pub type Width = Int where 1 <= it <= max_word_bits

// Source 0 is always 0, and source n + 1 is the result of step n.
pub type Source = Size

// What a source was `lag` samples ago, shifted left.
pub data View { source: Source, lag: Lag = 0, shift: Int where 0 <= it < max_word_bits = 0 }

const zeros = View { source: 0 }

// A plain addition or subtraction has operands that are too narrow for it to wrap.
pub type Operation = input | add | subtract | wide_add | wide_subtract | shift(ShiftCount)

pub data Step { register: Register, width: Width, operation: Operation, left: View, right: View }

pub type Plan {
  pub readonly steps: List<Step>,
  pub readonly slot_of: List<Size>,  // for each source
  pub readonly slots: Size,
  pub readonly code: ProofOnly<List<Instruction>>,
  pub readonly widths: ProofOnly<List<Int>>,
}
  claim is_runnable(@code, @widths)
  // The steps do what the instructions say, and the last one gives the output.
  claim are_steps_for(@code, @widths, @steps)
  // No step writes over the zeros, or over a result that's still to be read.
  claim are_slots_for(@steps, @slot_of, @slots)

pub spec fn is_runnable(code: [Instruction], widths: [Int]) -> Bool {
  is_well_formed(code)
    and widths.size == code.size
    and every width in widths { 1 <= width <= max_word_bits }
}

pub fn Plan.new(code: [Instruction], widths: [Int]) -> Plan {
  require widths.size == code.size, code.size > 0
  proved require is_runnable(code, widths)
  claim result.code == code and result.widths == widths

  steps = steps_for(code, widths)
  (slot_of, slots) = share_slots(steps)
  Plan { steps, slot_of, slots, code: proof_only(code), widths: proof_only(widths) }
}

fn steps_for(code: [Instruction], widths: [Int]) -> List<Step> {
  proved require is_runnable(code, widths)
  claim are_steps_for(code, widths, result)

  var steps = List<Step>(), views = List<View>()
  for register, instruction in code {
    invariant views.size == register and are_views_of(code, widths, steps, views)
    invariant every number in 0..steps.size {
      is_step_for(code, widths, steps[..number], steps[number])
    }

    invariant register < code.size
      or (steps.size > 0 and steps[steps.size - 1].register == code.size - 1)

    width = widths[register]
    is_output = register == code.size - 1
    if not is_output and view_for(instruction, views, widths, width) is some(view) {
      views.push(view)
      continue
    }

    (operation, left, right) = operation_for(instruction, views, widths)
    step = Step { register, width, operation, left, right }
    steps.push(step)
    views.push(View { source: steps.size })
  }

  steps
}

// It's none if the instruction needs a step. A view's lag always leaves room for one more delay.
fn view_for(instruction: Instruction, views: [View], widths: [Int], width: Int) -> View? {
  match instruction {
    :zero => zeros
    :shift(a, count) if widths[a] + count <= width => View {
      ..views[a],
      shift: views[a].shift + count,
    }
    :delay(a) if widths[a] <= width and views[a].lag + 1 < max_lag => View {
      ..views[a],
      lag: views[a].lag + 1,
    }
    else => none
  }
}

fn operation_for(
  instruction: Instruction,
  views: [View],
  widths: [Int],
) -> (Operation, View, View) {
  match instruction {
    :input => (:input, zeros, zeros)
    :zero => (:add, zeros, zeros)
    :shift(a, count) => (:shift(count), views[a], zeros)
    :delay(a) => (:add, View { ..views[a], lag: views[a].lag + 1 }, zeros)
    :add(a, b) if max(widths[a], widths[b]) < max_word_bits => (:add, views[a], views[b])
    :add(a, b) => (:wide_add, views[a], views[b])
    :subtract(a, b) if max(widths[a], widths[b]) < max_word_bits => (:subtract, views[a], views[b])
    :subtract(a, b) => (:wide_subtract, views[a], views[b])
  }
}

// Returns each source's slot, and how many there are. A slot is reused once nothing more will read
// it.
fn share_slots(steps: [Step]) -> (List<Size>, Size) {
  proved require every number, step in steps {
    step.left.source <= number and step.right.source <= number
  }

  claim are_slots_for(steps, result.0, result.1)

  last_readers = last_readers_of(steps)
  var slot_of: List<Size> = [0], free = List<Size>(), slots: Size = 1
  for number, step in steps {
    invariant slot_of.size == number + 1 and are_in_range(slot_of, slots)
    invariant free.all_distinct(slot => slot) and every slot in free { 0 < slot < slots }
    invariant every source in 1..number + 1 {
      if last_readers[source] >= number { not free.has(slot_of[source]) }
    }

    invariant every source in 1..number + 1 {
      is_kept(slot_of, source, min(last_readers[source] + 1, number))
    }

    slot_of.push(free.pop() else replace(edit slots, slots + 1))
    (left, right) = (step.left.source, step.right.source)
    if left != 0 and last_readers[left] == number { free.push(slot_of[left]) }
    if right != 0 and right != left and last_readers[right] == number { free.push(slot_of[right]) }
  }

  (slot_of, slots)
}

// For each source, the last step that reads it, or 0 if none does.
fn last_readers_of(steps: [Step]) -> List<Size> {
  claim result.size == steps.size + 1
  claim every number, step in steps {
    step.left.source < result.size
      and result[step.left.source] >= number
      and step.right.source < result.size
      and result[step.right.source] >= number
  }

  var last_readers = List<Size>.filled(steps.size + 1, 0)
  for number, step in steps {
    last_readers[step.left.source] = number
    last_readers[step.right.source] = number
  }

  last_readers
}
