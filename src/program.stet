// The detector's instruction set, and what a program in it means.
//
// A program runs from top to bottom once for each sample. Instruction n writes register n, and
// reads only the registers above it. The last register is the output.
//
// Here a register holds a whole value. If that may take several words, src/lowering.stet turns the
// program into the instructions of src/words.stet.

pub const max_word_bits = 32

pub type Register = Size
pub type ShiftCount = Int where 1 <= it < max_word_bits

pub type Instruction =
  | input  // the newest sample
  | zero
  | shift(Register, ShiftCount)  // to the left
  | add(Register, Register)
  | subtract(Register, Register)
  | delay(Register)  // what the register held one sample ago, or 0 at the first

pub fn Instruction.reads_only_before(self, register: Int) -> Bool {
  match self {
    :input | :zero => true
    :shift(a, _) | :delay(a) => a < register
    :add(a, b) | :subtract(a, b) => a < register and b < register
  }
}

pub spec fn is_well_formed(code: [Instruction]) -> Bool {
  code.size > 0 and every register, instruction in code {
    match instruction {
      :input | :zero => true
      :shift(a, _) | :delay(a) => a < register
      :add(a, b) | :subtract(a, b) => a < register and b < register
    }
  }
}

// A sum is an `add` or a `subtract` of whole values. It costs the processor one addition for each
// word of its result, which is what `Firmware.additions` counts.
pub fn count_sums(code: [Instruction]) -> Size {
  claim result == sums_in(code)

  code.count(instruction => instruction is :add(_, _) | :subtract(_, _))
}

pub spec fn sums_in(code: [Instruction]) -> Int {
  code.sum(instruction => match instruction {
    :add(_, _) | :subtract(_, _) => 1
    :input | :zero | :shift(_, _) | :delay(_) => 0
  })
}

pub spec fn delays_in(code: [Instruction]) -> Int {
  code.sum(instruction => Int(instruction is :delay(_)))
}

// What a register holds after these samples, oldest first, if no arithmetic ever overflows.
pub spec fn value(code: [Instruction], register: Int, samples: [i32]) -> Int {
  decreases register

  if samples.size == 0 or register < 0 or register >= code.size { return 0 }
  match code[register] {
    :input => samples[samples.size - 1]
    :shift(a, count) if a < register => value(code, a, samples) * (1 << count)
    :add(a, b) if a < register and b < register => value(code, a, samples) + value(code, b, samples)
    :subtract(a, b) if a < register and b < register =>
      value(code, a, samples) - value(code, b, samples)
    :delay(a) if a < register => value(code, a, samples[..samples.size - 1])
    else => 0
  }
}

// Ordinary multiplication and summing: the first coefficient times the newest sample, plus the
// second times the one before, and so on until either runs out.
pub spec fn convolution(coefficients: [Int], samples: [i32]) -> Int {
  if coefficients.size == 0 or samples.size == 0 { return 0 }
  newest = samples.size - 1
  coefficients[0] * samples[newest] + convolution(coefficients[1..], samples[..newest])
}
