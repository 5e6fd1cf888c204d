// Prepares a program for the simulator.
//
// A shift or a delay needs no work of its own, since whatever reads it can read its operand shifted
// or late. Nor can it overflow, if it's wide enough for all that its operand's width lets through.
// That leaves the additions, which take turns in as few slots of memory as they can.
import ./program { Instruction, Register, ShiftCount, max_word_bits }

pub const max_lag = 16

pub type Lag = Int where 0 <= it <= max_lag
pub type Width = Int where 1 <= it <= max_word_bits

// What a slot held `lag` samples ago, shifted left.
pub data View { slot: Size, lag: Lag = 0, shift: Int where 0 <= it < max_word_bits = 0 }

// No step writes to this slot.
const zeros = View { slot: 0 }

// A plain addition or subtraction has operands that are too narrow for it to wrap.
pub type Operation = input | add | subtract | wide_add | wide_subtract | shift(ShiftCount)

pub data Step {
  register: Register,
  width: Width,
  operation: Operation,
  left: View,
  right: View,
  slot: Size,
}

pub data Plan { steps: List<Step>, slots: Size, output_slot: Size }

pub fn Plan.new(code: [Instruction], widths: [Int]) -> Plan {
  require widths.size == code.size, code.size > 0

  var steps = List<Step>(), views = List<View>()
  for register, instruction in code {
    width = widths[register]
    is_output = register == code.size - 1
    if not is_output and view_for(instruction, views, widths, width) is some(view) {
      views.push(view)
      continue
    }

    (operation, left, right) = operation_for(instruction, views, widths)
    steps.push(Step { register, width, operation, left, right, slot: steps.size + 1 })
    views.push(View { slot: steps.size })
  }

  with_shared_slots(steps)
}

// It's none if the instruction needs a step. A view's lag always leaves room for one more delay.
fn view_for(instruction: Instruction, views: [View], widths: [Int], width: Int) -> View? {
  match instruction {
    :zero => zeros
    :shift(a, count) if widths[a] + count <= width => View {
      ..views[a],
      shift: views[a].shift + count,
    }
    :delay(a) if widths[a] <= width and views[a].lag + 1 < max_lag => View {
      ..views[a],
      lag: views[a].lag + 1,
    }
    else => none
  }
}

fn operation_for(
  instruction: Instruction,
  views: [View],
  widths: [Int],
) -> (Operation, View, View) {
  match instruction {
    :input => (:input, zeros, zeros)
    :zero => (:add, zeros, zeros)
    :shift(a, count) => (:shift(count), views[a], zeros)
    :delay(a) => (:add, View { ..views[a], lag: views[a].lag + 1 }, zeros)
    :add(a, b) if max(widths[a], widths[b]) < max_word_bits => (:add, views[a], views[b])
    :add(a, b) => (:wide_add, views[a], views[b])
    :subtract(a, b) if max(widths[a], widths[b]) < max_word_bits => (:subtract, views[a], views[b])
    :subtract(a, b) => (:wide_subtract, views[a], views[b])
  }
}

// Takes steps that each have a slot of their own, and reuses a slot once nothing more will read it.
fn with_shared_slots(take steps: List<Step>) -> Plan {
  var last_readers = List.filled(steps.size + 1, 0)
  for number, step in steps {
    last_readers[step.left.slot] = number
    last_readers[step.right.slot] = number
  }

  var shared = List<Size>.filled(steps.size + 1, zeros.slot), free = List<Size>(), slots = 1
  for number, edit step in steps {
    shared[step.slot] = free.pop() else replace(edit slots, slots + 1)
    for read in [step.left.slot, step.right.slot] {
      if read != zeros.slot and last_readers[read] == number { free.push_unique(shared[read]) }
    }

    step.slot = shared[step.slot]
    step.left.slot = shared[step.left.slot]
    step.right.slot = shared[step.right.slot]
  }

  Plan { output_slot: shared[steps.size], steps, slots }
}
