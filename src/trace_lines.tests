import random

fn expect_plain_lines(inputs: [i32], outputs: [i32]) {
  var text = List<u8>(), plain = ""
  add_lines(edit text, inputs, outputs)
  for at, sample in inputs { plain += "{sample},{outputs[at]}\n" }
  expect text == plain.bytes
}

test "lines are what printing the numbers gives" (seed: u16) {
  var rng = random.new(seed)
  (size, bits) = (rng.below(3 * batch_size), 1 + rng.below(31))
  numbers = List.filled_by(
    2 * size,
    _ => i32(rng.between(-(1 << bits), (1 << bits) - 1)) >> rng.below(bits),
  )
  expect_plain_lines(numbers[..size], numbers[size..])
}

test "numbers at the edge of each length" {
  for power in 0..10 {
    for edge in [10.pow(power) - 1, 10.pow(power), i32.max_value()] {
      expect_plain_lines([i32(edge); batch_size], [i32(-edge); batch_size])
      expect_plain_lines([i32(-edge - 1); batch_size], [7; batch_size])
    }
  }

  expect_plain_lines([1 - eight_digits; batch_size], [1 - eight_digits; batch_size])
}

test "every four digits" {
  for number in 0..10_000 {
    expect (four_digits(u32(number)) | 0x3030_3030).le_bytes() == number.zero_pad(4).bytes
  }
}

test "a wide output is one number" {
  var text = List<u8>()
  add_wide_lines(edit text, [1, -2], [0, i128(Int.min_value()) * 4])
  expect text == "1,0\n-2,-36893488147419103232\n".bytes
}
