// Why a step's arithmetic in 32 bits is exact, or else traps.
part of simulator

spec fn is_computed(step: Step, left: [i32], right: [i32], results: [i32], all_fit: Bool) -> Bool {
  left.size == results.size
    and right.size == results.size
    and if every i in 0..results.size { can_take(step, left[i], right[i]) } {
      (all_fit
          == every i in 0..results.size { fits(exact_result(step, left[i], right[i]), step.width) })
        and if all_fit {
          every i in 0..results.size { results[i] == exact_result(step, left[i], right[i]) }
        }
    }
}

// What a step gives for these two values of its sources, if nothing wraps.
spec fn exact_result(step: Step, left: Int, right: Int) -> Int {
  (x, y) = (left * (1 << step.left.shift), right * (1 << step.right.shift))
  match step.operation {
    :input | :add | :wide_add => x + y
    :subtract | :wide_subtract => x - y
    :shift(count) => x * (1 << count)
  }
}

// Nothing wraps where the simulator doesn't look for it.
spec fn can_take(step: Step, left: Int, right: Int) -> Bool {
  fits(left * (1 << step.left.shift), 32)
    and fits(right * (1 << step.right.shift), 32)
    and if step.operation is :input | :add | :subtract { fits(exact_result(step, left, right), 32) }
}

spec fn passes(found: (i32, i32), width: Width) -> Bool { fits(found.0, width) and found.1 >= 0 }

spec fn is_right(step: Step, left: i32, right: i32, found: (i32, i32)) -> Bool {
  passes(found, step.width) == fits(exact_result(step, left, right), step.width)
    and if passes(found, step.width) { found.0 == exact_result(step, left, right) }
}

proof fn outcome_is_right(step: Step, left: i32, right: i32) {
  require can_take(step, left, right)
  claim is_right(
    step,
    left,
    right,
    outcome(step.operation, left <<% step.left.shift, right <<% step.right.shift),
  )

  (x, y) = (left <<% step.left.shift, right <<% step.right.shift)
  shift_is_exact(left, step.left.shift)
  wraps_are_seen(x, y)
  if step.operation is :shift(count) { shift_is_exact(x, count) }
}

proof fn shift_is_exact(x: i32, count: Int) {
  require 0 <= count < 32
  claim if fits(x * (1 << count), 32) { (x <<% count) == x * (1 << count) }
  claim ((x <<% count) >> count == x) == fits(x * (1 << count), 32)
}

proof fn wraps_are_seen(x: i32, y: i32) {
  claim ((x ^ (x +% y)) & (y ^ (x +% y)) >= 0) == fits(x + y, 32)
  claim ((x ^ y) & (x ^ (x -% y)) >= 0) == fits(x - y, 32)
}

spec fn are_written(results: [i32], wanted: [(i32, i32)], from: Int, to: Int) -> Bool {
  0 <= from
    and to <= min(results.size, wanted.size)
    and every i in from..to { results[i] == wanted[i].0 }
}

spec fn all_pass(wanted: [(i32, i32)], from: Int, to: Int, width: Width) -> Bool {
  0 <= from and to <= wanted.size and every i in from..to { passes(wanted[i], width) }
}

// Whether the bits gathered from some results show that all of them pass.
spec fn is_clear(bits: u32, wrapped: i32, width: Width) -> Bool {
  u64(bits) >> width == 0 and wrapped >= 0
}

spec fn are_clear(seen: [u32], wraps: [i32], width: Width) -> Bool {
  seen.size == wraps.size and every k in 0..seen.size { is_clear(seen[k], wraps[k], width) }
}

spec fn mark(number: i32, width: Width) -> u32 { u32.wrap(number) +% (u32(1) <<% (width - 1)) }

proof fn marks_pass(found: (i32, i32), width: Width) {
  claim is_clear(mark(found.0, width), found.1, width) == passes(found, width)
}

proof fn marks_join(bits: u32, wrapped: i32, more_bits: u32, more_wrapped: i32, width: Width) {
  claim is_clear(bits | more_bits, wrapped | more_wrapped, width)
    == (is_clear(bits, wrapped, width) and is_clear(more_bits, more_wrapped, width))
}

proof fn lane_gathers(
  seen: [u32],
  wraps: [i32],
  k: Int,
  a: (i32, i32),
  b: (i32, i32),
  width: Width,
) {
  require 0 <= k < seen.size, wraps.size == seen.size
  claim is_clear(seen[k] | (mark(a.0, width) | mark(b.0, width)), wraps[k] | (a.1 | b.1), width)
    == (is_clear(seen[k], wraps[k], width) and passes(a, width) and passes(b, width))
}
