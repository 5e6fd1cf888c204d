// Runs a program on the simulated processor, and traps if a register overflows its width.
//
// A program has no feedback, so each instruction can run on a whole block of samples before the
// next one starts. That gives the answers of running it a sample at a time, in vector instructions.
import ./firmware { Firmware }
import ./plan { Plan, Step, View, max_lag }
import ./program { Register }

// The blocks that a hundred-tap filter needs at one time all fit in a level 1 cache.
const block_size = 512

const lanes = 16

// A step's results for a block, after the last few for the block before.
type Slot = [i32; max_lag + block_size]

pub type Overflow { pub readonly register: Register }

pub type Simulator {
  plan: Plan,
  slots: List<Slot>,
  latest: List<[i32; max_lag]>,  // each step's last few results
}

pub fn Simulator.new(firmware: Firmware) -> Simulator {
  Simulator.of(Plan(firmware.code, firmware.widths))
}

fn Simulator.of(take plan: Plan) -> Simulator {
  Simulator {
    slots: List.filled(plan.slots, [i32(0); max_lag + block_size]),
    latest: List.filled(plan.steps.size, [i32(0); max_lag]),
    plan,
  }
}

// Gives an output for each sample. The next call carries on where this one ends.
pub simd fn Simulator.run(edit self, samples: [i32], edit outputs: [i32]) {
  require outputs.size == samples.size

  for at in 0..samples.size by block_size {
    size = min(samples.size - at, block_size)
    for number, step in @plan.steps {
      @slots[step.slot][..max_lag].copy_from(@latest[number])
      all_fit = execute(step, samples[at..][..size], edit @slots)
      if not all_fit { fail Overflow { register: step.register } }
      @latest[number].copy_from(@slots[step.slot][size..][..max_lag])
    }

    outputs[at..][..size].copy_from(@slots[@plan.output_slot][max_lag..][..size])
  }
}

// Returns whether every result fits its width. The arithmetic wraps as the hardware's does, and
// that's looked for wherever the operands are wide enough for it to happen.
inline fn execute(step: Step, samples: [i32], edit slots: [Slot]) -> Bool {
  require 1 <= samples.size <= block_size

  // The left operand is seldom shifted, and this saves an instruction when it isn't.
  (size, a) = (samples.size, step.left.shift)
  match step.operation {
    :input => fill(edit slots, step, size, 0, (at, _, _) => (samples[at], 0))
    :add if a == 0 => fill(edit slots, step, size, 0, (_, x, y) => (x +% y, 0))
    :add => fill(edit slots, step, size, a, (_, x, y) => (x +% y, 0))
    :subtract if a == 0 => fill(edit slots, step, size, 0, (_, x, y) => (x -% y, 0))
    :subtract => fill(edit slots, step, size, a, (_, x, y) => (x -% y, 0))
    :wide_add =>
      fill(edit slots, step, size, a, (_, x, y) => { (x +% y, (x ^ (x +% y)) & (y ^ (x +% y))) })
    :wide_subtract =>
      fill(edit slots, step, size, a, (_, x, y) => { (x -% y, (x ^ y) & (x ^ (x -% y))) })
    :shift(count) => fill(edit slots, step, size, a, (_, x, _) => {
      (x <<% count, if (x <<% count) >> count == x { 0 } else { -1 })
    })
  }
}

// `result_of` takes a place in the block and two operands. It returns a result, and a number that's
// negative if that wrapped.
inline fn fill(
  edit slots: [Slot],
  step: Step,
  size: Size,
  left_shift: Int,
  result_of: fn(Size, i32, i32) -> (i32, i32),
) -> Bool {
  require size <= block_size, 0 <= left_shift < 32

  // A number fits in a width just if adding this leaves nothing above the width.
  half = u32(1) << (step.width - 1)
  (a, b) = (step.left, step.right)
  var seen = [u32(0); lanes], wraps = [i32(0); lanes], bits = u32(0), wrapped = i32(0)
  for row in 0..size / lanes {
    at = max_lag + row * lanes
    var results = [i32(0); lanes]
    for k in 0..lanes {
      x = slots[a.slot][at + k - a.lag] <<% left_shift
      y = slots[b.slot][at + k - b.lag] <<% b.shift
      (result, wrap) = result_of(row * lanes + k, x, y)
      results[k] = result
      seen[k] |= u32.wrap(result) +% half
      wraps[k] |= wrap
    }

    for k in 0..lanes { slots[step.slot][at + k] = results[k] }
  }

  for at in max_lag + size / lanes * lanes..max_lag + size {
    x = slots[a.slot][at - a.lag] <<% left_shift
    y = slots[b.slot][at - b.lag] <<% b.shift
    (result, wrap) = result_of(at - max_lag, x, y)
    slots[step.slot][at] = result
    bits |= u32.wrap(result) +% half
    wrapped |= wrap
  }

  for k in 0..lanes { bits |= seen[k] }
  for k in 0..lanes { wrapped |= wraps[k] }
  u64(bits) >> step.width == 0 and wrapped >= 0
}
