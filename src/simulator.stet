// Runs a program whose values each take one register, and traps if a register overflows its width.
//
// A program has no feedback, so each instruction can run on a whole block of samples before the
// next one starts. That gives the answers of running it a sample at a time, in vector instructions.
import ./firmware { Firmware }
import ./plan { Operation, Plan, Step, View, Width, max_lag }
import ./program { Instruction, Register, value }
import ./ranges { fits }

part proofs/arithmetic, proofs/simulator

// The blocks that a hundred-tap filter needs at one time all fit in a level 1 cache.
const block_size = 512

const lanes = 16

// A step's results for a block, after the last few for the block before.
type Slot = [i32; max_lag + block_size]

pub type Overflow { pub readonly register: Register }

pub type Simulator {
  pub readonly plan: Plan,
  slots: List<Slot>,
  latest: List<[i32; max_lag]>,                               // each step's last few results
  pub readonly heard: ProofOnly<List<i32>> = proof_only([]),  // every sample since the reset
}

pub fn Simulator.new(firmware: Firmware) -> Simulator {
  proved require firmware.processor.words == 1
  claim result.plan.code == firmware.code and result.plan.widths == firmware.widths
  claim result.is_ready() and result.heard.is_empty()

  Simulator.of(Plan(firmware.code, firmware.widths))
}

fn Simulator.of(take plan: Plan) -> Simulator {
  Simulator {
    slots: List.filled(plan.slots, [i32(0); max_lag + block_size]),
    latest: List.filled(plan.steps.size, [i32(0); max_lag]),
    plan,
  }
}

// Every register fits its width after every sample, whether or not the simulator gives it a step.
pub spec fn never_overflows(code: [Instruction], widths: [Int], samples: [i32]) -> Bool {
  every register, width in widths {
    every time in 0..samples.size + 1 { fits(value(code, register, samples[..time]), width) }
  }
}

// These are the program's outputs for the samples, if it has already heard some.
pub spec fn are_outputs(outputs: [i32], code: [Instruction], heard: [i32], samples: [i32]) -> Bool {
  outputs.size == samples.size and every at, output in outputs {
    output == value(code, code.size - 1, heard + samples[..at + 1])
  }
}

// Gives an output for each sample. The next call carries on where this one ends, unless it traps.
pub simd fn Simulator.run(edit self, samples: [i32], edit outputs: [i32]) {
  require outputs.size == samples.size
  proved require @is_ready()
  claim identical(@plan, old @plan)
  claim succeeds == never_overflows(@plan.code, @plan.widths, old @heard + samples)
  claim if succeeds { are_outputs(outputs, @plan.code, old @heard, samples) }
  claim if succeeds { @is_ready() and @heard == old @heard + samples }

  spec earlier = @heard
  var at: Size = 0
  while at < samples.size {
    invariant @is_ready() and @heard == earlier + samples[..at]

    end = min(at + block_size, samples.size)
    if end - at == block_size {
      // Knowing the size saves most of each step's bounds checks.
      @run_block(samples[at..][..block_size], edit outputs[at..][..block_size])
    } else {
      @run_block(samples[at..end], edit outputs[at..end])
    }

    at = end
  }

  proof steps_cover_all(@plan, @heard)
}

inline fn Simulator.run_block(edit self, samples: [i32], edit outputs: [i32]) {
  require 1 <= samples.size <= block_size, outputs.size == samples.size
  proved require @is_ready()
  claim identical(@plan, old @plan) and @heard == old @heard + samples
  claim if fails { not never_overflows(@plan.code, @plan.widths, @heard) }
  claim if succeeds {
    @is_ready() and are_outputs(outputs, @plan.code, old @heard, samples)
  }

  @heard = proof_only(@heard + samples)
  for number in 0..@plan.steps.size {
    // Each earlier step's results for the block are in its slot, unless that's been reused.
    invariant @is_before_step(number, samples.size)

    if not @run_step(number, samples) { fail Overflow { register: @plan.steps[number].register } }
  }

  outputs.copy_from(@slots[@plan.slot_of[@plan.steps.size]][max_lag..][..samples.size])
}

// Returns whether every result fits its width.
inline fn Simulator.run_step(edit self, number: Size, samples: [i32]) -> Bool {
  require 1 <= samples.size <= block_size, number < @plan.steps.size
  proved require @is_before_step(number, samples.size)
    and samples == @heard[@heard.size - samples.size..]
  claim identical(@plan, old @plan) and @heard == old @heard
  claim if result {
    @is_before_step(number + 1, samples.size)
  } else {
    not never_overflows(@plan.code, @plan.widths, @heard)
  }

  spec before = self
  proof operands_are_right(before, number, samples)
  slot = @plan.slot_of[number + 1]
  @slots[slot][..max_lag].copy_from(@latest[number])
  all_fit = execute(
    @plan.steps[number],
    @plan.slot_of,
    samples,
    @slots[..slot],
    edit @slots[slot],
    @slots[slot + 1..],
    proof_only(before.slots),
  )
  @latest[number].copy_from(@slots[slot][samples.size..][..max_lag])
  all_fit
}

inline fn execute(
  step: Step,
  slot_of: [Size],
  samples: [i32],
  below: [Slot],
  edit slot: Slot,
  above: [Slot],
  slots: ProofOnly<List<Slot>>,  // all of them, as they were
) -> Bool {
  require 1 <= samples.size <= block_size
  proved require slots.size == below.size + 1 + above.size
    and slots[..below.size] == below
    and slots[below.size + 1..] == above
  claim every at in 0..max_lag { slot[at] == (old slot)[at] }
  claim is_computed(
    step,
    left_of(step, slot_of, slots, samples),
    seen_through(step.right, slot_of, slots, samples.size),
    slot[max_lag..][..samples.size],
    result,
  )

  left = if step.operation is :input {
    samples
  } else {
    read(step.left, slot_of, below, above)[..samples.size]
  }

  right = read(step.right, slot_of, below, above)[..samples.size]
  compute(step, left, right, edit slot[max_lag..][..samples.size])
}

// Returns whether every result fits its width. The arithmetic wraps as the hardware's does, and
// that's looked for wherever the operands are wide enough for it to happen.
inline fn compute(step: Step, left: [i32], right: [i32], edit results: [i32]) -> Bool {
  require left.size == results.size, right.size == results.size
  claim is_computed(step, left, right, results, result)

  (a, b, width) = (step.left.shift, step.right.shift, step.width)
  prove every i in 0..results.size {
    if can_take(step, left[i], right[i]) {
      is_right(step, left[i], right[i], outcome(step.operation, left[i] <<% a, right[i] <<% b))
    }
  } by {
    outcome_is_right(step, left[i], right[i])
  }

  // Each arm gets a loop of its own. The left operand is seldom shifted, and it saves an
  // instruction to know that.
  match step.operation {
    :input | :add if a == 0 => fill(edit results, :add, left, 0, right, b, width)
    :input | :add => fill(edit results, :add, left, a, right, b, width)
    :subtract if a == 0 => fill(edit results, :subtract, left, 0, right, b, width)
    :subtract => fill(edit results, :subtract, left, a, right, b, width)
    :wide_add => fill(edit results, :wide_add, left, a, right, b, width)
    :wide_subtract => fill(edit results, :wide_subtract, left, a, right, b, width)
    :shift(count) => fill(edit results, :shift(count), left, a, right, b, width)
  }
}

// A result in 32 bits, and a number that's negative if it wrapped.
inline fn outcome(operation: Operation, x: i32, y: i32) -> (i32, i32) {
  match operation {
    :input | :add => (x +% y, 0)
    :subtract => (x -% y, 0)
    :wide_add => (x +% y, (x ^ (x +% y)) & (y ^ (x +% y)))
    :wide_subtract => (x -% y, (x ^ y) & (x ^ (x -% y)))
    :shift(count) => (x <<% count, if (x <<% count) >> count == x { 0 } else { -1 })
  }
}

// A view's samples, before they're shifted. They're in a slot below or above the one being written.
inline fn read(view: View, slot_of: [Size], below: [Slot], above: [Slot]) -> [i32] {
  slot = slot_of[view.source]
  if slot < below.size { return below[slot][max_lag - view.lag..] }
  above[slot - below.size - 1][max_lag - view.lag..]
}

inline fn fill(
  edit results: [i32],
  operation: Operation,
  left: [i32],
  left_shift: Int,
  right: [i32],
  right_shift: Int,
  width: Width,
) -> Bool {
  require left.size == results.size, right.size == results.size
  require 0 <= left_shift < 32, 0 <= right_shift < 32
  claim every i in 0..results.size {
    results[i] == outcome(operation, left[i] <<% left_shift, right[i] <<% right_shift).0
  }

  claim result == every i in 0..results.size {
    passes(outcome(operation, left[i] <<% left_shift, right[i] <<% right_shift), width)
  }

  spec wanted = range_list(0, results.size)
    .map(i => outcome(operation, left[i] <<% left_shift, right[i] <<% right_shift))

  // A number fits in a width just if adding this leaves nothing above the width.
  half = u32(1) << (width - 1)
  var seen = [u32(0); lanes], wraps = [i32(0); lanes], bits = u32(0), wrapped = i32(0)
  var at: Size = 0
  while at + 2 * lanes <= results.size {
    invariant at <= results.size
    invariant are_written(results, wanted, 0, at)
    invariant are_clear(seen, wraps, width) == all_pass(wanted, 0, at, width)

    for k in 0..lanes {
      invariant are_written(results, wanted, 0, at + k)
        and are_written(results, wanted, at + lanes, at + lanes + k)
      invariant are_clear(seen, wraps, width)
        == (all_pass(wanted, 0, at + k, width)
          and all_pass(wanted, at + lanes, at + lanes + k, width))

      (i, j) = (at + k, at + lanes + k)
      (first, first_wrap) = outcome(operation, left[i] <<% left_shift, right[i] <<% right_shift)
      (second, second_wrap) = outcome(operation, left[j] <<% left_shift, right[j] <<% right_shift)
      prove wanted[i] == (first, first_wrap) and wanted[j] == (second, second_wrap)
      proof lane_gathers(seen, wraps, k, wanted[i], wanted[j], width)
      (results[i], results[j]) = (first, second)
      seen[k] |= (u32.wrap(first) +% half) | (u32.wrap(second) +% half)
      wraps[k] |= first_wrap | second_wrap
    }

    at += 2 * lanes
  }

  for i in at..results.size {
    invariant are_written(results, wanted, 0, i)
    invariant is_clear(bits, wrapped, width) == all_pass(wanted, at, i, width)

    (result, wrap) = outcome(operation, left[i] <<% left_shift, right[i] <<% right_shift)
    proof marks_pass(wanted[i], width)
    results[i] = result
    bits |= u32.wrap(result) +% half
    wrapped |= wrap
  }

  spec rest_pass = is_clear(bits, wrapped, width)
  for k in 0..lanes {
    invariant is_clear(bits, wrapped, width)
      == (rest_pass and every done in 0..k { is_clear(seen[done], wraps[done], width) })

    proof marks_join(bits, wrapped, seen[k], wraps[k], width)
    bits |= seen[k]
    wrapped |= wraps[k]
  }

  u64(bits) >> width == 0 and wrapped >= 0
}
