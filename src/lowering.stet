// Turns a checked program on values into one on the processor's words.
//
// Only the words that a result needs are worked out. That's exact even if an operand has more,
// since a result's low words depend only on its operands' low words, and it's known to fit.
import ./firmware { Firmware, WordBits }
import ./program { Instruction, Register, ShiftCount }
import ./words { WordInstruction }

// The registers that hold a value, lowest word first. Values may share some, as after a shift by a
// whole word.
pub type Registers = List<Register>

pub type WordProgram {
  pub readonly firmware: Firmware,
  pub readonly code: List<WordInstruction>,
  pub readonly values: List<Registers>,  // for each of the firmware's. The last is the output.
}

pub fn lower(built: Firmware) -> WordProgram {
  var code = List<WordInstruction>(), values = List<Registers>()
  for at, instruction in built.code {
    size = built.processor.words_for(built.widths[at])
    values.push(lower_one(edit code, built.processor.word_bits, values, instruction, size))
  }

  WordProgram { firmware: built, code, values }
}

// `size` is how many words the result takes.
fn lower_one(
  edit code: List<WordInstruction>,
  bits: WordBits,
  values: [Registers],
  instruction: Instruction,
  size: Size,
) -> Registers {
  match instruction {
    :input => append(edit code, List.filled_by(size, place => WordInstruction.input(place)))
    :zero => zeros(edit code, size)
    :shift(a, count) => {
      // A shift by whole words takes no instructions, but for the zeros that come in.
      whole_words = min(count / bits, size)
      low = zeros(edit code, whole_words)
      operand = resized(edit code, values[a], size - whole_words)
      low + shifted(edit code, operand, count % bits)
    }
    :add(a, b) | :subtract(a, b) => {
      // Any signs are made first, since nothing may come between a carry and the word that takes
      // it.
      left = resized(edit code, values[a], size)
      right = resized(edit code, values[b], size)
      append(edit code, List.filled_by(size, place => {
        sum_word(instruction is :subtract(_, _), place, left[place], right[place])
      }))
    }
    :delay(a) => {
      operand = resized(edit code, values[a], size)
      append(edit code, operand.map(register => WordInstruction.delay(register)))
    }
  }
}

fn sum_word(is_difference: Bool, place: Int, a: Register, b: Register) -> WordInstruction {
  match (is_difference, place == 0) {
    (false, true) => :add(a, b)
    (false, false) => :add_with_carry(a, b)
    (true, true) => :subtract(a, b)
    (true, false) => :subtract_with_borrow(a, b)
  }
}

// A value in this many words: its lowest ones, and then its sign if it has too few.
fn resized(edit code: List<WordInstruction>, value: [Register], size: Size) -> Registers {
  if size <= value.size { return copy value[..size] }
  sign = find_or_push(edit code, :sign(value[value.size - 1]))
  value + List.filled(size - value.size, sign)
}

// Shifts by less than a word.
fn shifted(edit code: List<WordInstruction>, value: [Register], count: Int) -> Registers {
  if count == 0 { return copy value }
  append(edit code, List.filled_by(value.size, place => {
    if place == 0 {
      WordInstruction.shift(value[0], count)
    } else {
      WordInstruction.shift_double(value[place], value[place - 1], count)
    }
  }))
}

fn zeros(edit code: List<WordInstruction>, size: Size) -> Registers {
  if size == 0 { [] } else { List.filled(size, find_or_push(edit code, :zero)) }
}

fn append(edit code: List<WordInstruction>, instructions: [WordInstruction]) -> Registers {
  first = code.size
  code.extend(instructions)
  List.filled_by(instructions.size, place => Register(first + place))
}

// One zero, or one sign of a word, serves everything that needs it.
fn find_or_push(edit code: List<WordInstruction>, instruction: WordInstruction) -> Register {
  if code.find(instruction) is some(register) { return register }
  code.push(instruction)
  code.size - 1
}
