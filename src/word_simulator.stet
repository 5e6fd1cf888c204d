// Runs a program for values of several words, one sample and one instruction at a time.
import ./firmware { WordBits }
import ./lowering { WordProgram }
import ./program { Register }
import ./words { WordInstruction }

pub type WordSimulator {
  pub readonly program: WordProgram,
  now: List<u32>,     // what each register holds
  before: List<u32>,  // and what it held one sample ago
}

pub fn WordSimulator.new(take program: WordProgram) -> WordSimulator {
  zeros = List.filled(program.code.size, u32(0))
  WordSimulator { program, now: zeros, before: zeros }
}

// Gives an output for each sample. The next call carries on where this one ends.
pub fn WordSimulator.run(edit self, samples: [i32], edit outputs: [i128]) {
  require outputs.size == samples.size

  bits = @program.firmware.processor.word_bits
  for at, sample in samples {
    swap(edit @now, edit @before)
    run_once(@program.code, bits, sample, @before, edit @now)
    outputs[at] = read_number(@program.values[@program.values.size - 1], bits, @now)
  }
}

fn run_once(code: [WordInstruction], bits: WordBits, sample: i32, before: [u32], edit now: [u32]) {
  require before.size == code.size, now.size == code.size

  // Until it's cut to a word, the last result shows its carry or borrow.
  var last = 0
  for register, instruction in code {
    last = execute(instruction, bits, sample, before, now, last)
    now[register] = low_word(last, bits)
  }
}

inline fn execute(
  instruction: WordInstruction,
  bits: WordBits,
  sample: i32,
  before: [u32],
  now: [u32],
  last: Int,
) -> Int {
  match instruction {
    :input(place) => Int(sample) >> (place * bits)
    :zero => 0
    :shift(a, count) => Int(now[a]) << count
    :shift_double(a, b, count) => (Int(now[a]) << count) + (Int(now[b]) >> (bits - count))
    :add(a, b) => Int(now[a]) + Int(now[b])
    :add_with_carry(a, b) => Int(now[a]) + Int(now[b]) + Int(last >= 1 << bits)
    :subtract(a, b) => Int(now[a]) - Int(now[b])
    :subtract_with_borrow(a, b) => Int(now[a]) - Int(now[b]) - Int(last < 0)
    :sign(a) => -Int(Int(now[a]) >= 1 << (bits - 1))
    :delay(a) => Int(before[a])
  }
}

inline fn low_word(number: Int, bits: WordBits) -> u32 {
  u32.wrap(number) & (u32.max_value() >> (32 - bits))
}

fn read_number(registers: [Register], bits: WordBits, now: [u32]) -> i128 {
  is_negative = Int(now[registers[registers.size - 1]]) >= 1 << (bits - 1)
  var number = i128(-Int(is_negative))
  for register in reverse registers { number = number * i128(1 << bits) + now[register] }
  number
}
