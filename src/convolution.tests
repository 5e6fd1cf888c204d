import random

test "the comparison notices one wrong output" {
  convolution = Convolution([2, -1])
  expect convolution.gives([5, 1, 3], [-3, 5])
  expect not convolution.gives([5, 1, 3], [-3, 6])
  expect not convolution.gives([0, 1, 3], [-3, 5])
}

test "it accepts the plain sums, and no other output anywhere" (seed: u16) {
  var rng = random.new(seed)
  taps = List.filled_by(1 + rng.below(9), _ => rng.between(-3, 3))
  size = 1 + rng.below(3 * span)
  history = List.filled_by(size + taps.size - 1, _ => i32(rng.between(-70_000_000, 70_000_000)))
  var outputs = List.filled_by(size, at => {
    var sum = 0
    for age, tap in taps { sum += tap * history[at + taps.size - 1 - age] }
    i32(sum)
  })

  expect Convolution(taps).gives(history, outputs)
  outputs[rng.below(size)] ^= i32(1) <<% rng.below(32)
  expect not Convolution(taps).gives(history, outputs)
}

test "the wide comparison notices a wrong bit in any word" {
  wrong_by = i128(1 << each(0, 32, 62)) * each(1, 256)
  expect gives_wide([1 << 40, -1], [5, 1, 3], [(1 << 40) - 5, (3 << 40) - 1])
  expect not gives_wide([1 << 40, -1], [5, 1, 3], [(1 << 40) - 5, wrong_by + (3 << 40) - 1])
}
