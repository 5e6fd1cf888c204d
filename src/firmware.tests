const byte_input = InputRange { low: -128, high: 127 }
const roomy = Processor { input: byte_input, word_bits: 32 }

// Multiplies by 8 - 1, and subtracts the sample before.
const seven_less_one: List<Instruction> = [
  :input,
  :shift(0, 3),
  :subtract(1, 0),
  :delay(0),
  :subtract(2, 3),
]

test "a right program gets a range and a width for each register" {
  firmware = verify(seven_less_one, [7, -1], roomy)
  expect firmware.widths == [8, 11, 11, 8, 11]
  expect firmware.additions() == 2

  // Subtracting the operands' ranges would give -1,151 to 1,144.
  expect firmware.ranges[2] == Range { low: -896, high: 889 }
}

test "a program for other coefficients is refused" {
  expect verify(seven_less_one, [7, 1], roomy) fails :wrong_program
  expect verify(seven_less_one, [7], roomy) fails :wrong_program
  expect verify(seven_less_one, [7, -1, 1], roomy) fails :wrong_program
}

test "a malformed program is refused" {
  expect verify([], [], roomy) fails :wrong_program
  expect verify([:input, :add(0, 1)], [1], roomy) fails :wrong_program
  expect verify([:delay(1), :input], [1], roomy) fails :wrong_program
}

test "a program is refused when it's one bit too wide, and not before" {
  expect verify(seven_less_one, [7, -1], Processor { ..roomy, word_bits: 11 }) succeeds
  expect verify(seven_less_one, [7, -1], Processor { ..roomy, word_bits: 10 }) fails :too_wide(11)
}

test "an intermediate can be too wide when the output isn't" {
  code: List<Instruction> = [:input, :shift(0, 8), :add(1, 0), :subtract(2, 1)]
  expect verify(code, [1], Processor { ..roomy, word_bits: 16 }) fails :too_wide(17)
}

test "a value takes the fewest words that hold it, and a sum costs one addition for each" {
  halves = Processor { ..roomy, word_bits: 4, words: 3 }
  firmware = verify(seven_less_one, [7, -1], halves)
  expect firmware.sums() == 2 and firmware.additions() == 6
  expect verify(seven_less_one, [7, -1], Processor { ..halves, words: 8 }).additions() == 6
  expect verify(seven_less_one, [7, -1], Processor { ..halves, words: 2 }) fails :too_wide(11)
}

test "a difference that's narrower than its operands costs only its own words" {
  code: List<Instruction> = [:input, :shift(0, 8), :add(1, 0), :subtract(2, 1)]
  expect verify(code, [1], Processor { ..roomy, word_bits: 8, words: 3 }).additions() == 3 + 1
}

test "a program's memory is the words of its delays, and nothing else" {
  (word_bits, words, memory) = each((32, 1, 1), (8, 2, 1), (7, 2, 2), (3, 8, 3))
  expect verify(seven_less_one, [7, -1], Processor { ..roomy, word_bits, words }).memory() == memory
  expect verify(seven_less_one[..3], [7], Processor { ..roomy, word_bits, words }).memory() == 0
}

test "a program is refused when it needs one word of memory too many, and not before" {
  halves = Processor { ..roomy, word_bits: 4, words: 3 }
  expect verify(seven_less_one, [7, -1], Processor { ..halves, memory: 2 }) succeeds
  expect verify(seven_less_one, [7, -1], Processor { ..halves, memory: 1 }) fails :too_big(2)
  expect verify(seven_less_one[..3], [7], Processor { ..halves, memory: 0 }) succeeds
}

test "a program that's too wide is refused for that, whatever memory it needs" {
  tiny = Processor { ..roomy, word_bits: 10, memory: each(0, 1) }
  expect verify(seven_less_one, [7, -1], tiny) fails :too_wide(11)
}
