import ./firmware { Processor }
import ./helpers { firmware_for }
import ./ranges { InputRange }

const bytes = Processor { input: InputRange { low: -128, high: 127 }, word_bits: 8, words: 8 }

test "a narrow operand's sign is made before the carries start, and only once" {
  lowered = lower(firmware_for([7], bytes))
  expect lowered.code == [
    :input(0),
    :sign(0),
    :shift(0, 3),
    :shift_double(1, 0, 3),
    :subtract(2, 0),
    :subtract_with_borrow(3, 1),
  ]
  expect lowered.values == [[0], [2, 3], [4, 5]]
}

test "a shift by whole words only needs a zero" {
  lowered = lower(firmware_for([65_536], bytes))
  expect lowered.code == [:input(0), :zero] and lowered.values == [[0], [1, 1, 0]]
}

test "a difference that's narrower than its operands leaves out their high words" {
  code: List<Instruction> = [:input, :shift(0, 8), :add(1, 0), :subtract(2, 1)]
  expect lower(firmware.verify(code, [1], bytes)).code == [
    :input(0),
    :zero,
    :sign(0),
    :add(1, 0),
    :add_with_carry(0, 2),
    :add_with_carry(2, 2),
    :subtract(3, 1),
  ]
}
