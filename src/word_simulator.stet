// Runs a program for values of several words, one sample and one instruction at a time.
import ./firmware { WordBits }
import ./lowering { WordProgram }
import ./program { Register }
import ./words { WordInstruction, held, number_in, unwrapped }

pub type WordSimulator {
  pub readonly program: WordProgram,
  now: List<u32>,                                             // what each register holds
  before: List<u32>,                                          // and what it held one sample ago
  pub readonly heard: ProofOnly<List<i32>> = proof_only([]),  // every sample since the reset
}
  claim @before.size == @program.code.size and @now.size == @program.code.size
  claim are_held(@now, @now.size, @program.code, @program.firmware.processor.word_bits, @heard)

// This many of the registers hold what the instructions mean, after these samples.
spec fn are_held(
  registers: [u32],
  count: Int,
  code: [WordInstruction],
  bits: WordBits,
  samples: [i32],
) -> Bool {
  count <= registers.size
    and every register in 0..count { registers[register] == held(code, bits, register, samples) }
}

// These are the program's outputs for the samples, if it has already heard some.
pub spec fn are_outputs(
  outputs: [i128],
  lowered: WordProgram,
  heard: [i32],
  samples: [i32],
) -> Bool {
  outputs.size <= samples.size and every at, output in outputs {
    output == number_in(
      lowered.code,
      lowered.firmware.processor.word_bits,
      lowered.values[lowered.values.size - 1],
      heard + samples[..at + 1],
    )
  }
}

pub fn WordSimulator.new(take program: WordProgram) -> WordSimulator {
  claim identical(result.program, program) and result.heard.is_empty()

  zeros = List.filled(program.code.size, u32(0))
  WordSimulator { program, now: zeros, before: zeros }
}

// Gives an output for each sample. The next call carries on where this one ends.
pub fn WordSimulator.run(edit self, samples: [i32], edit outputs: [i128]) {
  require outputs.size == samples.size
  claim identical(@program, old @program) and @heard == old @heard + samples
  claim are_outputs(outputs, @program, old @heard, samples)

  bits = @program.firmware.processor.word_bits
  for at, sample in samples {
    swap(edit @now, edit @before)
    run_once(@program.code, bits, sample, @before, edit @now, @heard)
    @heard = proof_only(@heard + [sample])
    outputs[at] = read_number(
      @program.values[@program.values.size - 1],
      bits,
      @now,
      proof_only(@program.code),
      @heard,
    )
  }
}

fn run_once(
  code: [WordInstruction],
  bits: WordBits,
  sample: i32,
  before: [u32],
  edit now: [u32],
  heard: ProofOnly<List<i32>>,
) {
  require before.size == code.size, now.size == code.size
  proved require words.is_well_formed(code, bits) and are_held(before, code.size, code, bits, heard)
  claim are_held(now, code.size, code, bits, heard + [sample])

  // Until it's cut to a word, the last result shows its carry or borrow.
  var last = 0
  for register, instruction in code {
    invariant are_held(now, register, code, bits, heard + [sample])
    invariant register == 0 or last == unwrapped(code, bits, register - 1, heard + [sample])

    prove words.is_allowed(code, bits, register)
    last = execute(instruction, bits, sample, before, now, last)
    prove last == unwrapped(code, bits, register, heard + [sample])
    now[register] = low_word(last, bits)
  }
}

inline fn execute(
  instruction: WordInstruction,
  bits: WordBits,
  sample: i32,
  before: [u32],
  now: [u32],
  last: Int,
) -> Int {
  match instruction {
    :input(place) => Int(sample) >> (place * bits)
    :zero => 0
    :shift(a, count) => Int(now[a]) << count
    :shift_double(a, b, count) => (Int(now[a]) << count) + (Int(now[b]) >> (bits - count))
    :add(a, b) => Int(now[a]) + Int(now[b])
    :add_with_carry(a, b) => Int(now[a]) + Int(now[b]) + Int(last >= 1 << bits)
    :subtract(a, b) => Int(now[a]) - Int(now[b])
    :subtract_with_borrow(a, b) => Int(now[a]) - Int(now[b]) - Int(last < 0)
    :sign(a) => -Int(Int(now[a]) >= 1 << (bits - 1))
    :delay(a) => Int(before[a])
  }
}

inline fn low_word(number: Int, bits: WordBits) -> u32 {
  claim result == number.floor_mod(1 << bits)

  u32.wrap(number) & (u32.max_value() >> (32 - bits))
}

fn read_number(
  registers: [Register],
  bits: WordBits,
  now: [u32],
  code: ProofOnly<List<WordInstruction>>,
  heard: ProofOnly<List<i32>>,
) -> i128 {
  proved require are_held(now, now.size, code, bits, heard)
  claim result == number_in(code, bits, registers, heard)

  is_negative = Int(now[registers[registers.size - 1]]) >= 1 << (bits - 1)
  var number = i128(-Int(is_negative))
  for place, register in reverse registers {
    invariant number
      == if place == registers.size {
        -Int(is_negative)
      } else {
        number_in(code, bits, registers[place..], heard)
      }

    number = number * i128(1 << bits) + now[register]
  }

  number
}
