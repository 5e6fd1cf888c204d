// The check that every program has to pass before it's run, listed or reported on. The code that
// proposes programs needs no proof of its own, since only `verify` can make a Firmware.
import ./impulse
import ./program { Instruction, convolution, max_word_bits, value }
import ./ranges { InputRange, Range, fits }

pub type WordBits = Int where 1 <= it <= max_word_bits, "must be from 1 to 32"
pub data Processor { input: InputRange, word_bits: WordBits }

pub type Firmware {
  pub readonly coefficients: List<Int>,
  pub readonly processor: Processor,
  pub readonly code: List<Instruction>,
  pub readonly ranges: List<Range>,  // one for each register
  pub readonly widths: List<Int>,
}
  claim @code.size > 0 and @ranges.size == @code.size and @widths.size == @code.size
  // The output is exactly that of multiplying and summing.
  claim every samples: List<i32> {
    value(@code, @code.size - 1, samples) == convolution(@coefficients, samples)
  }
  // No input in the declared range takes a register outside its range, or overflows its width.
  claim every register in 0..@code.size {
    stays_within(@code, register, @processor.input, @ranges[register], @widths[register])
  }
  // No register is wider than the processor.
  claim every width in @widths { 1 <= width <= @processor.word_bits }

spec fn stays_within(
  code: [Instruction],
  register: Int,
  input: InputRange,
  range: Range,
  width: Int,
) -> Bool {
  every samples: List<i32> {
    if input.allows(samples) {
      range.low <= value(code, register, samples) <= range.high
        and fits(value(code, register, samples), width)
    }
  }
}

pub type Refusal =
  | too_wide(needed_bits: Int)
  | wrong_program  // It's malformed, or computes some other filter.

pub fn verify(code: [Instruction], coefficients: [Int], processor: Processor) -> Firmware {
  claim if succeeds {
    result.code == code and result.coefficients == coefficients and result.processor == processor
  }

  if code.is_empty() { fail Refusal.wrong_program }
  for register, instruction in code {
    if not instruction.reads_only_before(register) { fail Refusal.wrong_program }
  }

  responses = impulse.responses(code)
  if not impulse.is_same_filter(responses[code.size - 1], coefficients) {
    fail Refusal.wrong_program
  }

  var found = List<Range>(), widths = List<Int>(), widest = 0
  for register, response in responses {
    invariant found.size == register and widths.size == register
    invariant every width in widths { 1 <= width <= widest }
    invariant every done in 0..register {
      stays_within(code, done, processor.input, found[done], widths[done])
    }

    range = ranges.worst_case(response, processor.input)
    width = range.width()
    found.push(range)
    widths.push(width)
    widest = max(widest, width)
  }

  if widest > processor.word_bits { fail Refusal.too_wide(widest) }
  Firmware { coefficients, processor, code, ranges: found, widths }
}

pub fn Firmware.additions(self) -> Size { program.count_additions(@code) }
