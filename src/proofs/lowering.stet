// What makes a lowering right, in terms of the instructions alone, and why that's enough.
part of lowering

spec fn are_lowered(built: Firmware, code: [WordInstruction], values: [Registers]) -> Bool {
  bits = built.processor.word_bits
  values.size <= built.code.size
    and words.is_well_formed(code, bits)
    and (every value in values { is_value(code, value) })
    and (every at, value in values { value.size == built.widths[at].ceil_div(bits) })
    and every at, value in values {
      every place in 0..value.size { makes_word(code, bits, values, built.code[at], value, place) }
    }
}

spec fn is_value(code: [WordInstruction], registers: [Register]) -> Bool {
  registers.size >= 1 and are_in(code, registers)
}

spec fn are_in(code: [WordInstruction], registers: [Register]) -> Bool {
  every register in registers { register < code.size }
}

// The longer program starts with the shorter, and has this many more additions.
spec fn extends(longer: [WordInstruction], shorter: [WordInstruction], additions: Int) -> Bool {
  shorter.is_prefix_of(longer)
    and words.additions_in(longer) == words.additions_in(shorter) + additions
}

spec fn adds_delays(longer: [WordInstruction], shorter: [WordInstruction], delays: Int) -> Bool {
  words.delays_in(longer) == words.delays_in(shorter) + delays
}

spec fn stays_well_formed(longer: [WordInstruction], shorter: [WordInstruction]) -> Bool {
  every bits: WordBits {
    if words.is_well_formed(shorter, bits) { words.is_well_formed(longer, bits) }
  }
}

spec fn makes_word(
  code: [WordInstruction],
  bits: WordBits,
  values: [Registers],
  instruction: Instruction,
  made: [Register],
  place: Int,
) -> Bool {
  0 <= place < made.size and made[place] < code.size and match instruction {
    :input => code[made[place]] is :input(word) and word == place
    :zero => code[made[place]] is :zero
    :shift(a, count) => a < values.size
      and is_shifted(code, values[a], count % bits, place - count / bits, made[place])
    :add(a, b) | :subtract(a, b) => a < values.size
      and b < values.size
      and made[place] == made[0] + place
      and sum_operands(code[made[place]], instruction is :subtract(_, _), place)
        is some((left, right))
      and is_word(code, values[a], place, left)
      and is_word(code, values[b], place, right)
    :delay(a) => a < values.size
      and code[made[place]] is :delay(word)
      and is_word(code, values[a], place, word)
  }
}

// It's none unless the instruction is the right kind for this place of a sum or a difference.
spec fn sum_operands(
  instruction: WordInstruction,
  is_difference: Bool,
  place: Int,
) -> (Register, Register)? {
  match instruction {
    :add(a, b) if not is_difference and place == 0 => (a, b)
    :add_with_carry(a, b) if not is_difference and place > 0 => (a, b)
    :subtract(a, b) if is_difference and place == 0 => (a, b)
    :subtract_with_borrow(a, b) if is_difference and place > 0 => (a, b)
    else => none
  }
}

// The register is one of the value's own, or above those, its sign.
spec fn is_word(
  code: [WordInstruction],
  value: [Register],
  place: Int,
  register: Register,
) -> Bool {
  if place < 0 or value.size == 0 or register >= code.size { return false }
  if place < value.size { return register == value[place] }
  code[register] is :sign(top) and top == value[value.size - 1]
}

spec fn is_shifted(
  code: [WordInstruction],
  value: [Register],
  count: Int,
  place: Int,
  register: Register,
) -> Bool {
  if register >= code.size { return false }
  if place < 0 { return code[register] is :zero }
  if count == 0 { return is_word(code, value, place, register) }
  match code[register] {
    :shift(word, by) => place == 0 and by == count and is_word(code, value, place, word)
    :shift_double(word, below, by) =>
      by == count and is_word(code, value, place, word) and is_word(code, value, place - 1, below)
    else => false
  }
}

// Each of the value's registers holds its word of the number, and together they have room for all
// of it.
spec fn holds(
  code: [WordInstruction],
  bits: WordBits,
  value: [Register],
  samples: [i32],
  number: Int,
) -> Bool {
  value.size >= 1 and ranges.fits(number, value.size * bits) and every place, register in value {
    held(code, bits, register, samples) == word_at(number, bits, place)
  }
}

proof fn operand_is_right(
  code: [WordInstruction],
  bits: WordBits,
  samples: [i32],
  value: [Register],
  number: Int,
  place: Int,
  register: Register,
) {
  require words.is_well_formed(code, bits), holds(code, bits, value, samples, number)
  require is_word(code, value, place, register)
  claim held(code, bits, register, samples) == word_at(number, bits, place)

  if place >= value.size {
    places.sign_extends(number, bits, value.size, place)
    prove words.is_allowed(code, bits, register)
  }
}

proof fn shift_is_right(
  code: [WordInstruction],
  bits: WordBits,
  samples: [i32],
  value: [Register],
  number: Int,
  count: Int,
  place: Int,
  register: Register,
) {
  require words.is_well_formed(code, bits), holds(code, bits, value, samples, number)
  require samples.size > 0, 0 <= count < bits, is_shifted(code, value, count, place, register)
  claim held(code, bits, register, samples) == places.shifted_word(number, bits, count, place)

  if place >= 0 and count > 0 and code[register] is :shift_double(word, below, _) {
    operand_is_right(code, bits, samples, value, number, place, word)
    operand_is_right(code, bits, samples, value, number, place - 1, below)
  }
}

// From the first register on, these instructions add or subtract the words of x and y.
spec fn is_chain(
  code: [WordInstruction],
  bits: WordBits,
  samples: [i32],
  is_difference: Bool,
  x: Int,
  y: Int,
  first: Register,
  place: Int,
) -> Bool {
  words.is_allowed(code, bits, first + place)
    and sum_operands(code[first + place], is_difference, place) is some((left, right))
    and held(code, bits, left, samples) == word_at(x, bits, place)
    and held(code, bits, right, samples) == word_at(y, bits, place)
}

// Each word takes in the right carry or borrow.
proof fn chain_is_right(
  code: [WordInstruction],
  bits: WordBits,
  samples: [i32],
  is_difference: Bool,
  x: Int,
  y: Int,
  first: Register,
  place: Int,
) {
  require samples.size > 0, place >= 0
  require every lower in 0..place + 1 {
    is_chain(code, bits, samples, is_difference, x, y, first, lower)
  }

  claim words.unwrapped(code, bits, first + place, samples)
    == if is_difference {
      word_at(x, bits, place) - word_at(y, bits, place) - places.borrow(x, y, bits, place)
    } else {
      word_at(x, bits, place) + word_at(y, bits, place) + places.carry(x, y, bits, place)
    }

  decreases place

  if place > 0 {
    chain_is_right(code, bits, samples, is_difference, x, y, first, place - 1)
    if is_difference {
      places.subtracts(x, y, bits, place - 1)
    } else {
      places.adds(x, y, bits, place - 1)
    }
  }
}

spec fn is_run(
  built: Firmware,
  code: [WordInstruction],
  values: [Registers],
  samples: [i32],
) -> Bool {
  values.size == built.code.size
    and are_lowered(built, code, values)
    and built.processor.input.allows(samples)
    and samples.size <= 1 << 48
}

spec fn is_right(
  built: Firmware,
  code: [WordInstruction],
  values: [Registers],
  samples: [i32],
  at: Int,
) -> Bool {
  0 <= at < values.size
    and holds(
      code,
      built.processor.word_bits,
      values[at],
      samples,
      program.value(built.code, at, samples),
    )
}

proof fn word_is_right(
  built: Firmware,
  code: [WordInstruction],
  values: [Registers],
  samples: [i32],
  at: Int,
  place: Int,
) {
  spec bits = built.processor.word_bits

  require values.size == built.code.size, 0 <= at < values.size, words.is_well_formed(code, bits)
  require samples.size > 0, 0 <= place < values[at].size
  require every word in 0..values[at].size {
    makes_word(code, bits, values, built.code[at], values[at], word)
  }

  require every earlier in 0..at {
    is_right(built, code, values, samples, earlier)
      and is_right(built, code, values, samples[..samples.size - 1], earlier)
  }

  claim held(code, bits, values[at][place], samples)
    == word_at(program.value(built.code, at, samples), bits, place)

  register = values[at][place]
  prove words.is_allowed(code, bits, register)
  match built.code[at] {
    :input => places.place_is_quotient(samples[samples.size - 1], bits, place)
    :zero => places.zero_has_no_bits(bits, place)
    :shift(a, count) => {
      x = program.value(built.code, a, samples)
      shift_is_right(
        code,
        bits,
        samples,
        values[a],
        x,
        count % bits,
        place - count / bits,
        register,
      )
      places.shifts(x, bits, count, place)
    }
    :add(a, b) | :subtract(a, b) => {
      (x, y) = (program.value(built.code, a, samples), program.value(built.code, b, samples))
      sum_is_right(code, bits, samples, values, built.code[at], a, b, x, y, values[at], place)
    }
    :delay(a) => if code[register] is :delay(word) {
      older = samples[..samples.size - 1]
      operand_is_right(
        code,
        bits,
        older,
        values[a],
        program.value(built.code, a, older),
        place,
        word,
      )
    }
  }
}

proof fn sum_is_right(
  code: [WordInstruction],
  bits: WordBits,
  samples: [i32],
  values: [Registers],
  instruction: Instruction,
  a: Register,
  b: Register,
  x: Int,
  y: Int,
  made: [Register],
  place: Int,
) {
  spec is_difference = instruction is :subtract(_, _)

  require instruction == :add(a, b) or instruction == :subtract(a, b)
  require words.is_well_formed(code, bits), samples.size > 0, 0 <= place < made.size
  require a < values.size, holds(code, bits, values[a], samples, x)
  require b < values.size, holds(code, bits, values[b], samples, y)
  require every word in 0..made.size { makes_word(code, bits, values, instruction, made, word) }

  claim held(code, bits, made[place], samples)
    == word_at(if is_difference { x - y } else { x + y }, bits, place)

  prove every lower in 0..place + 1 {
    is_chain(code, bits, samples, is_difference, x, y, made[0], lower)
  } by {
    if sum_operands(code[made[lower]], is_difference, lower) is some((left, right)) {
      operand_is_right(code, bits, samples, values[a], x, lower, left)
      operand_is_right(code, bits, samples, values[b], y, lower, right)
    }
  }

  chain_is_right(code, bits, samples, is_difference, x, y, made[0], place)
  if is_difference { places.subtracts(x, y, bits, place) } else { places.adds(x, y, bits, place) }
}

// An instruction reads only earlier values, so the proof goes down the program.
proof fn value_is_right(
  built: Firmware,
  code: [WordInstruction],
  values: [Registers],
  samples: [i32],
  at: Int,
) {
  require is_run(built, code, values, samples), 0 <= at < values.size
  claim is_right(built, code, values, samples, at)
  decreases at

  (bits, number) = (built.processor.word_bits, program.value(built.code, at, samples))
  prove every place, register in values[at] {
    held(code, bits, register, samples) == word_at(number, bits, place)
  } by {
    if samples.size == 0 {
      places.zero_has_no_bits(bits, place)
    } else {
      older = samples[..samples.size - 1]
      prove every earlier in 0..at {
        is_right(built, code, values, samples, earlier)
          and is_right(built, code, values, older, earlier)
      } by {
        value_is_right(built, code, values, samples, earlier)
        value_is_right(built, code, values, older, earlier)
      }

      word_is_right(built, code, values, samples, at, place)
    }
  }
}

proof fn words_make_number(
  code: [WordInstruction],
  bits: WordBits,
  samples: [i32],
  value: [Register],
  number: Int,
  place: Int,
) {
  require holds(code, bits, value, samples, number), 0 <= place < value.size
  claim words.number_in(code, bits, value[place..], samples)
    == places.from_place(number, bits, place)
  decreases value.size - place

  if place + 1 < value.size {
    words_make_number(code, bits, samples, value, number, place + 1)
  } else {
    places.sign_extends(number, bits, value.size, value.size)
  }
}

proof fn lowering_is_exact(built: Firmware, code: [WordInstruction], values: [Registers]) {
  require values.size == built.code.size, are_lowered(built, code, values)
  claim every at, value in values { is_exact(built, code, value, at) } by {
    prove every samples: List<i32> {
      if built.processor.input.allows(samples) {
        words.number_in(code, built.processor.word_bits, value, samples)
          == program.value(built.code, at, samples)
      }
    } by {
      value_is_right(built, code, values, samples, at)
      words_make_number(
        code,
        built.processor.word_bits,
        samples,
        value,
        program.value(built.code, at, samples),
        0,
      )
    }
  }
}
