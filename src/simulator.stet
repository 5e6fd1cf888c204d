// Runs a program on the simulated processor, and traps if a register overflows its width.
//
// A program has no feedback, so each instruction can run on a whole block of samples before the
// next one starts. That gives the answers of running it a sample at a time, in vector instructions.
import ./firmware { Firmware }
import ./plan { Operation, Plan, Step, View, Width, max_lag }
import ./program { Register }
import ./ranges { fits }

part proofs/simulator

// The blocks that a hundred-tap filter needs at one time all fit in a level 1 cache.
const block_size = 512

const lanes = 16

// A step's results for a block, after the last few for the block before.
type Slot = [i32; max_lag + block_size]

pub type Overflow { pub readonly register: Register }

pub type Simulator {
  plan: Plan,
  slots: List<Slot>,
  latest: List<[i32; max_lag]>,  // each step's last few results
}

pub fn Simulator.new(firmware: Firmware) -> Simulator {
  Simulator.of(Plan(firmware.code, firmware.widths))
}

fn Simulator.of(take plan: Plan) -> Simulator {
  Simulator {
    slots: List.filled(plan.slots, [i32(0); max_lag + block_size]),
    latest: List.filled(plan.steps.size, [i32(0); max_lag]),
    plan,
  }
}

// Gives an output for each sample. The next call carries on where this one ends.
pub simd fn Simulator.run(edit self, samples: [i32], edit outputs: [i32]) {
  require outputs.size == samples.size

  for at in 0..samples.size by block_size {
    size = min(samples.size - at, block_size)
    for number, step in @plan.steps {
      slot = @plan.slot_of[number + 1]
      @slots[slot][..max_lag].copy_from(@latest[number])
      all_fit = execute(
        step,
        @plan.slot_of,
        samples[at..][..size],
        @slots[..slot],
        edit @slots[slot],
        @slots[slot + 1..],
      )
      if not all_fit { fail Overflow { register: step.register } }
      @latest[number].copy_from(@slots[slot][size..][..max_lag])
    }

    outputs[at..][..size].copy_from(@slots[@plan.slot_of[@plan.steps.size]][max_lag..][..size])
  }
}

inline fn execute(
  step: Step,
  slot_of: [Size],
  samples: [i32],
  below: [Slot],
  edit slot: Slot,
  above: [Slot],
) -> Bool {
  require 1 <= samples.size <= block_size

  left = if step.operation is :input {
    samples
  } else {
    read(step.left, slot_of, below, above)[..samples.size]
  }

  right = read(step.right, slot_of, below, above)[..samples.size]
  compute(step, left, right, edit slot[max_lag..][..samples.size])
}

// Returns whether every result fits its width. The arithmetic wraps as the hardware's does, and
// that's looked for wherever the operands are wide enough for it to happen.
inline fn compute(step: Step, left: [i32], right: [i32], edit results: [i32]) -> Bool {
  require left.size == results.size, right.size == results.size
  claim if every i in 0..results.size { can_take(step, left[i], right[i]) } {
    (result
        == every i in 0..results.size { fits(exact_result(step, left[i], right[i]), step.width) })
      and if result {
        every i in 0..results.size { results[i] == exact_result(step, left[i], right[i]) }
      }
  }

  (a, b, width) = (step.left.shift, step.right.shift, step.width)
  prove every i in 0..results.size {
    if can_take(step, left[i], right[i]) {
      is_right(step, left[i], right[i], outcome(step.operation, left[i] <<% a, right[i] <<% b))
    }
  } by {
    outcome_is_right(step, left[i], right[i])
  }

  // Each arm gets a loop of its own. The left operand is seldom shifted, and it saves an
  // instruction to know that.
  match step.operation {
    :input | :add if a == 0 => fill(edit results, :add, left, 0, right, b, width)
    :input | :add => fill(edit results, :add, left, a, right, b, width)
    :subtract if a == 0 => fill(edit results, :subtract, left, 0, right, b, width)
    :subtract => fill(edit results, :subtract, left, a, right, b, width)
    :wide_add => fill(edit results, :wide_add, left, a, right, b, width)
    :wide_subtract => fill(edit results, :wide_subtract, left, a, right, b, width)
    :shift(count) => fill(edit results, :shift(count), left, a, right, b, width)
  }
}

// A result in 32 bits, and a number that's negative if it wrapped.
inline fn outcome(operation: Operation, x: i32, y: i32) -> (i32, i32) {
  match operation {
    :input | :add => (x +% y, 0)
    :subtract => (x -% y, 0)
    :wide_add => (x +% y, (x ^ (x +% y)) & (y ^ (x +% y)))
    :wide_subtract => (x -% y, (x ^ y) & (x ^ (x -% y)))
    :shift(count) => (x <<% count, if (x <<% count) >> count == x { 0 } else { -1 })
  }
}

// A view's samples, before they're shifted. They're in a slot below or above the one being written.
inline fn read(view: View, slot_of: [Size], below: [Slot], above: [Slot]) -> [i32] {
  slot = slot_of[view.source]
  if slot < below.size { return below[slot][max_lag - view.lag..] }
  above[slot - below.size - 1][max_lag - view.lag..]
}

inline fn fill(
  edit results: [i32],
  operation: Operation,
  left: [i32],
  left_shift: Int,
  right: [i32],
  right_shift: Int,
  width: Width,
) -> Bool {
  require left.size == results.size, right.size == results.size
  require 0 <= left_shift < 32, 0 <= right_shift < 32
  claim every i in 0..results.size {
    results[i] == outcome(operation, left[i] <<% left_shift, right[i] <<% right_shift).0
  }

  claim result == every i in 0..results.size {
    passes(outcome(operation, left[i] <<% left_shift, right[i] <<% right_shift), width)
  }

  spec wanted = range_list(0, results.size)
    .map(i => outcome(operation, left[i] <<% left_shift, right[i] <<% right_shift))

  // A number fits in a width just if adding this leaves nothing above the width.
  half = u32(1) << (width - 1)
  var seen = [u32(0); lanes], wraps = [i32(0); lanes], bits = u32(0), wrapped = i32(0)
  rows = results.size / (2 * lanes)
  for row in 0..rows {
    invariant are_written(results, wanted, 0, row * 2 * lanes)
    invariant are_clear(seen, wraps, width) == all_pass(wanted, 0, row * 2 * lanes, width)

    at = row * 2 * lanes
    for k in 0..lanes {
      invariant are_written(results, wanted, 0, at + k)
        and are_written(results, wanted, at + lanes, at + lanes + k)
      invariant are_clear(seen, wraps, width)
        == (all_pass(wanted, 0, at + k, width)
          and all_pass(wanted, at + lanes, at + lanes + k, width))

      (i, j) = (at + k, at + lanes + k)
      (first, first_wrap) = outcome(operation, left[i] <<% left_shift, right[i] <<% right_shift)
      (second, second_wrap) = outcome(operation, left[j] <<% left_shift, right[j] <<% right_shift)
      prove wanted[i] == (first, first_wrap) and wanted[j] == (second, second_wrap)
      proof lane_gathers(seen, wraps, k, wanted[i], wanted[j], width)
      (results[i], results[j]) = (first, second)
      seen[k] |= (u32.wrap(first) +% half) | (u32.wrap(second) +% half)
      wraps[k] |= first_wrap | second_wrap
    }
  }

  for i in rows * 2 * lanes..results.size {
    invariant are_written(results, wanted, 0, i)
    invariant is_clear(bits, wrapped, width) == all_pass(wanted, rows * 2 * lanes, i, width)

    (result, wrap) = outcome(operation, left[i] <<% left_shift, right[i] <<% right_shift)
    prove wanted[i] == (result, wrap)
    proof marks_pass(wanted[i], width)
    proof marks_join(bits, wrapped, u32.wrap(result) +% half, wrap, width)
    results[i] = result
    bits |= u32.wrap(result) +% half
    wrapped |= wrap
  }

  spec rest_pass = is_clear(bits, wrapped, width)
  for k in 0..lanes {
    invariant is_clear(bits, wrapped, width)
      == (rest_pass and every done in 0..k { is_clear(seen[done], wraps[done], width) })

    proof marks_join(bits, wrapped, seen[k], wraps[k], width)
    bits |= seen[k]
    wrapped |= wraps[k]
  }

  u64(bits) >> width == 0 and wrapped >= 0
}
