// Turns a checked program on values into one on the processor's words.
//
// Only the words that a result needs are worked out. That's exact even if an operand has more,
// since a result's low words depend only on its operands' low words, and it's known to fit.
import ./firmware { Firmware, WordBits }
import ./program { Instruction, Register, ShiftCount }
import ./places { word_at }
import ./ranges
import ./words { WordInstruction, held }

part proofs/lowering

// The registers that hold a value, lowest word first. Values may share some, as after a shift by a
// whole word.
pub type Registers = List<Register>

pub type WordProgram {
  pub readonly firmware: Firmware,
  pub readonly code: List<WordInstruction>,
  pub readonly values: List<Registers>,  // for each of the firmware's. The last is the output.
}
  // No shift is by a word or more, and no carry or borrow is taken from the wrong instruction.
  claim words.is_well_formed(@code, @firmware.processor.word_bits)
  claim @values.size == @firmware.code.size and every value in @values { is_value(@code, value) }
  // Each value takes the fewest words that hold its width, and no more than it may.
  claim every at, value in @values {
    value.size == @firmware.widths[at].ceil_div(@firmware.processor.word_bits)
      and value.size <= @firmware.processor.words
  }
  claim words.additions_in(@code) == @firmware.additions_before(@firmware.code.size)
  claim words.delays_in(@code) == @firmware.words_kept()
  // For any input in the declared range, each value's registers hold exactly that value.
  claim every at, value in @values { is_exact(@firmware, @code, value, at) }
  // So the output is exactly that of multiplying and summing.
  claim every samples: List<i32> {
    if @firmware.processor.input.allows(samples) {
      words.number_in(@code, @firmware.processor.word_bits, @values[@values.size - 1], samples)
        == program.convolution(@firmware.coefficients, samples)
    }
  }

spec fn is_exact(built: Firmware, code: [WordInstruction], value: [Register], at: Int) -> Bool {
  every samples: List<i32> {
    if built.processor.input.allows(samples) {
      words.number_in(code, built.processor.word_bits, value, samples)
        == program.value(built.code, at, samples)
    }
  }
}

pub fn lower(built: Firmware) -> WordProgram {
  claim identical(result.firmware, built)

  var code = List<WordInstruction>(), values = List<Registers>()
  for at, instruction in built.code {
    invariant values.size == at and are_lowered(built, code, values)
    invariant words.additions_in(code) == built.additions_before(at)
    invariant words.delays_in(code)
      == firmware.memory_before(built.code, built.widths, built.processor.word_bits, at)

    size = built.processor.words_for(built.widths[at])
    values.push(lower_one(edit code, built.processor.word_bits, values, instruction, size))
  }

  proof lowering_is_exact(built, code, values)
  WordProgram { firmware: built, code, values }
}

// `size` is how many words the result takes.
fn lower_one(
  edit code: List<WordInstruction>,
  bits: WordBits,
  values: [Registers],
  instruction: Instruction,
  size: Size,
) -> Registers {
  proved require instruction.reads_only_before(values.size) and words.is_well_formed(code, bits)
  proved require every value in values { is_value(code, value) }
  claim words.is_well_formed(code, bits) and result.size == size
  claim extends(code, old code, if instruction is :add(_, _) | :subtract(_, _) { size } else { 0 })
  claim adds_delays(code, old code, if instruction is :delay(_) { size } else { 0 })
  claim every place in 0..size { makes_word(code, bits, values, instruction, result, place) }

  match instruction {
    :input => append(edit code, List.filled_by(size, place => WordInstruction.input(place)))
    :zero => zeros(edit code, size)
    :shift(a, count) => {
      // A shift by whole words takes no instructions, but for the zeros that come in.
      whole_words = min(count / bits, size)
      low = zeros(edit code, whole_words)
      operand = resized(edit code, values[a], size - whole_words)
      low + shifted(edit code, operand, count % bits)
    }
    :add(a, b) | :subtract(a, b) => {
      // Any signs are made first, since nothing may come between a carry and the word that takes
      // it.
      left = resized(edit code, values[a], size)
      right = resized(edit code, values[b], size)
      append(edit code, List.filled_by(size, place => {
        sum_word(instruction is :subtract(_, _), place, left[place], right[place])
      }))
    }
    :delay(a) => {
      operand = resized(edit code, values[a], size)
      append(edit code, operand.map(register => WordInstruction.delay(register)))
    }
  }
}

fn sum_word(is_difference: Bool, place: Int, a: Register, b: Register) -> WordInstruction {
  match (is_difference, place == 0) {
    (false, true) => :add(a, b)
    (false, false) => :add_with_carry(a, b)
    (true, true) => :subtract(a, b)
    (true, false) => :subtract_with_borrow(a, b)
  }
}

// A value in this many words: its lowest ones, and then its sign if it has too few.
fn resized(edit code: List<WordInstruction>, value: [Register], size: Size) -> Registers {
  proved require is_value(code, value)
  claim extends(code, old code, 0) and stays_well_formed(code, old code)
  claim adds_delays(code, old code, 0)
  claim result.size == size
    and every place, register in result { is_word(code, value, place, register) }

  if size <= value.size { return copy value[..size] }
  sign = find_or_push(edit code, :sign(value[value.size - 1]))
  value + List.filled(size - value.size, sign)
}

// Shifts by less than a word.
fn shifted(edit code: List<WordInstruction>, value: [Register], count: Int) -> Registers {
  if count == 0 { return copy value }
  append(edit code, List.filled_by(value.size, place => {
    if place == 0 {
      WordInstruction.shift(value[0], count)
    } else {
      WordInstruction.shift_double(value[place], value[place - 1], count)
    }
  }))
}

fn zeros(edit code: List<WordInstruction>, size: Size) -> Registers {
  claim extends(code, old code, 0) and stays_well_formed(code, old code)
  claim adds_delays(code, old code, 0)
  claim result.size == size and every register in result { code.get(register) is some(:zero) }

  if size == 0 { [] } else { List.filled(size, find_or_push(edit code, :zero)) }
}

fn append(edit code: List<WordInstruction>, instructions: [WordInstruction]) -> Registers {
  first = code.size
  code.extend(instructions)
  List.filled_by(instructions.size, place => Register(first + place))
}

// One zero, or one sign of a word, serves everything that needs it.
fn find_or_push(edit code: List<WordInstruction>, instruction: WordInstruction) -> Register {
  if code.find(instruction) is some(register) { return register }
  code.push(instruction)
  code.size - 1
}
