// The instruction set for values that may span several words, and what a program in it means.
//
// As in src/program.stet, instruction n writes register n, and reads only the registers above it.
// But here a register is one word, a pattern of bits, which is given as a number from 0 up.
import ./program { Register, ShiftCount }

pub type WordInstruction =
  | input(Size)  // this word of the newest sample in two's complement, 0 being the lowest
  | zero
  | shift(Register, ShiftCount)                   // to the left, dropping what falls out
  | shift_double(Register, Register, ShiftCount)  // the same, filling with the second's top bits
  | add(Register, Register)
  | add_with_carry(Register, Register)  // that of the instruction just before
  | subtract(Register, Register)
  | subtract_with_borrow(Register, Register)
  | sign(Register)   // every bit is the register's top bit
  | delay(Register)  // what the register held one sample ago, or 0 at the first

pub spec fn is_well_formed(code: [WordInstruction], bits: Int) -> Bool {
  every register in 0..code.size { is_allowed(code, bits, register) }
}

pub spec fn is_allowed(code: [WordInstruction], bits: Int, register: Int) -> Bool {
  bits >= 1 and 0 <= register < code.size and match code[register] {
    :input(_) | :zero => true
    :sign(a) | :delay(a) => a < register
    :shift(a, count) => a < register and count < bits
    :shift_double(a, b, count) => a < register and b < register and count < bits
    :add(a, b) | :subtract(a, b) => a < register and b < register
    :add_with_carry(a, b) =>
      a < register and b < register and code[register - 1] is :add(_, _) | :add_with_carry(_, _)
    :subtract_with_borrow(a, b) => a < register
      and b < register
      and code[register - 1] is :subtract(_, _) | :subtract_with_borrow(_, _)
  }
}

pub spec fn additions_in(code: [WordInstruction]) -> Int {
  code.sum(instruction => cost(instruction))
}

pub spec fn cost(instruction: WordInstruction) -> Int {
  match instruction {
    :add(_, _) | :add_with_carry(_, _) | :subtract(_, _) | :subtract_with_borrow(_, _) => 1
    :input(_) | :zero | :shift(_, _) | :shift_double(_, _, _) | :sign(_) | :delay(_) => 0
  }
}

pub spec fn delays_in(code: [WordInstruction]) -> Int {
  code.sum(instruction => Int(instruction is :delay(_)))
}

// What a register of this many bits holds after these samples, oldest first.
pub spec fn held(code: [WordInstruction], bits: Int, register: Int, samples: [i32]) -> Int {
  require bits >= 1
  decreases max(2 * register + 1, 0)

  if register < 0 {
    0
  } else {
    unwrapped(code, bits, register, samples).floor_mod(1 << bits)
  }
}

// An instruction's result before it's cut to a word. A sum that's too large for a word leaves a
// carry, and a difference below 0 leaves a borrow.
pub spec fn unwrapped(code: [WordInstruction], bits: Int, register: Int, samples: [i32]) -> Int {
  decreases max(2 * register, 0)

  if samples.size == 0 or not is_allowed(code, bits, register) { return 0 }
  match code[register] {
    :input(place) => Int(samples[samples.size - 1]).floor_div(1 << (place * bits))
    :zero => 0
    :shift(a, count) => held(code, bits, a, samples) * (1 << count)
    :shift_double(a, b, count) => held(code, bits, a, samples) * (1 << count)
      + held(code, bits, b, samples).floor_div(1 << (bits - count))
    :add(a, b) => held(code, bits, a, samples) + held(code, bits, b, samples)
    :add_with_carry(a, b) => held(code, bits, a, samples)
      + held(code, bits, b, samples)
      + Int(unwrapped(code, bits, register - 1, samples) >= 1 << bits)
    :subtract(a, b) => held(code, bits, a, samples) - held(code, bits, b, samples)
    :subtract_with_borrow(a, b) => held(code, bits, a, samples)
      - held(code, bits, b, samples)
      - Int(unwrapped(code, bits, register - 1, samples) < 0)
    :sign(a) => if held(code, bits, a, samples) >= 1 << (bits - 1) { -1 } else { 0 }
    :delay(a) => held(code, bits, a, samples[..samples.size - 1])
  }
}

// The number that some registers hold together in two's complement, lowest word first.
pub spec fn number_in(
  code: [WordInstruction],
  bits: Int,
  registers: [Register],
  samples: [i32],
) -> Int {
  require bits >= 1

  if registers.size == 0 { return 0 }
  lowest = held(code, bits, registers[0], samples)
  if registers.size > 1 {
    return lowest + (1 << bits) * number_in(code, bits, registers[1..], samples)
  }

  if lowest >= 1 << (bits - 1) { lowest - (1 << bits) } else { lowest }
}
