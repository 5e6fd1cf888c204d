// The check that every program has to pass before it's run, listed or reported on. The code that
// proposes programs needs no proof of its own, since only `verify` can make a Firmware.
import ./impulse
import ./program { Instruction, convolution, is_well_formed, max_word_bits, value }
import ./ranges { InputRange, Range, fits }

pub type WordBits = Int where 1 <= it <= max_word_bits, "must be from 1 to 32"
pub type WordCount = Int where 1 <= it <= 8, "must be from 1 to 8"
pub type MemoryWords = Int where 0 <= it <= 1_000_000, "must be from 0 to 1000000"

pub data Processor {
  input: InputRange,
  word_bits: WordBits,
  words: WordCount = 1,         // the most that one value may take
  memory: MemoryWords? = none,  // the most words that a program may keep between samples
}

pub fn Processor.value_bits(self) -> Int { @word_bits * @words }

pub fn Processor.has_memory_for(self, needed: Int) -> Bool {
  if @memory is some(most) { needed <= most } else { true }
}

// The fewest words that hold a value of this width.
pub fn Processor.words_for(self, width: Int) -> Int {
  claim (result - 1) * @word_bits < width <= result * @word_bits

  width.ceil_div(@word_bits)
}

pub type Firmware {
  pub readonly coefficients: List<Int>,
  pub readonly processor: Processor,
  pub readonly code: List<Instruction>,
  pub readonly ranges: List<Range>,  // one for each register
  pub readonly widths: List<Int>,
}
  claim is_well_formed(@code) and @ranges.size == @code.size and @widths.size == @code.size
  // The output is exactly that of multiplying and summing.
  claim every samples: List<i32> {
    value(@code, @code.size - 1, samples) == convolution(@coefficients, samples)
  }
  // No input in the declared range takes a register outside its range, or overflows its width.
  claim every register in 0..@code.size {
    stays_within(@code, register, @processor.input, @ranges[register], @widths[register])
  }
  // Some such input reaches each end of each range, and would overflow a narrower register.
  claim every register in 0..@code.size {
    is_tight(@code, register, @processor.input, @ranges[register], @widths[register])
  }
  // No value takes more of the processor's words than it may.
  claim every width in @widths { 1 <= width <= @processor.word_bits * @processor.words }
  // The delays keep no more words than the processor has memory for.
  claim if @processor.memory is some(most) {
    memory_before(@code, @widths, @processor.word_bits, @code.size) <= most
  }

spec fn stays_within(
  code: [Instruction],
  register: Int,
  input: InputRange,
  range: Range,
  width: Int,
) -> Bool {
  every samples: List<i32> {
    if input.allows(samples) {
      range.low <= value(code, register, samples) <= range.high
        and fits(value(code, register, samples), width)
    }
  }
}

spec fn is_tight(
  code: [Instruction],
  register: Int,
  input: InputRange,
  range: Range,
  width: Int,
) -> Bool {
  reaches(code, register, input, range.low)
    and reaches(code, register, input, range.high)
    and not (fits(range.low, width - 1) and fits(range.high, width - 1))
}

spec fn reaches(code: [Instruction], register: Int, input: InputRange, number: Int) -> Bool {
  any samples: List<i32> {
    input.allows(samples) and value(code, register, samples) == number
  }
}

// The program is well formed, and its output is that of multiplying and summing.
pub spec fn computes(code: [Instruction], coefficients: [Int]) -> Bool {
  is_well_formed(code) and every samples: List<i32> {
    value(code, code.size - 1, samples) == convolution(coefficients, samples)
  }
}

// No input in the range overflows any register, if they all have this many bits.
pub spec fn runs_in(code: [Instruction], input: InputRange, bits: Int) -> Bool {
  every register in 0..code.size {
    every samples: List<i32> {
      if input.allows(samples) { fits(value(code, register, samples), bits) }
    }
  }
}

// There are widths that no input in the range overflows, and whose delays fit in this much memory.
pub spec fn keeps_within(
  code: [Instruction],
  input: InputRange,
  bits: WordBits,
  memory: Int,
) -> Bool {
  any widths: List<Int> {
    are_enough(code, input, widths) and memory_before(code, widths, bits, code.size) <= memory
  }
}

spec fn are_enough(code: [Instruction], input: InputRange, widths: [Int]) -> Bool {
  widths.size == code.size and every register, width in widths {
    every samples: List<i32> {
      if input.allows(samples) { fits(value(code, register, samples), width) }
    }
  }
}

// The program is narrow enough for the processor, and needs no more memory than it has.
pub spec fn fits_on(code: [Instruction], processor: Processor) -> Bool {
  runs_in(code, processor.input, processor.word_bits * processor.words)
    and if processor.memory is some(most) {
      keeps_within(code, processor.input, processor.word_bits, most)
    } else {
      true
    }
}

// Why the checker turns one program down.
pub type Rejection =
  | too_wide(value_bits: Int)   // the width of its widest value, however many words that takes
  | too_big(memory_words: Int)  // It's narrow enough, but needs more memory.
  | wrong_program               // It's malformed, or computes some other filter.

pub fn verify(code: [Instruction], coefficients: [Int], processor: Processor) -> Firmware {
  claim if succeeds {
    result.code == code and result.coefficients == coefficients and result.processor == processor
  }

  // It accepts every right program that fits, and no other.
  claim succeeds == (computes(code, coefficients) and fits_on(code, processor))
  claim (fails :wrong_program) == not computes(code, coefficients)

  // A rejection names the fewest bits that hold every value.
  claim if fails :too_wide(needed) {
    needed > processor.word_bits * processor.words
      and every bits: Int { runs_in(code, processor.input, bits) == (bits >= needed) }
  }

  // Or, if it's narrow enough, the least memory that would do.
  claim if fails :too_big(needed) {
    runs_in(code, processor.input, processor.word_bits * processor.words) and every most: Int {
      keeps_within(code, processor.input, processor.word_bits, most) == (most >= needed)
    }
  }

  if code.is_empty() { fail Rejection.wrong_program }
  for register, instruction in code {
    if not instruction.reads_only_before(register) { fail Rejection.wrong_program }
  }

  responses = impulse.responses(code)
  if not impulse.is_same_filter(responses[code.size - 1], coefficients) {
    fail Rejection.wrong_program
  }

  var found = List<Range>(), widths = List<Int>(), widest = 0
  for register, response in responses {
    invariant found.size == register and widths.size == register
    invariant every width in widths { 1 <= width <= widest }
    invariant every done in 0..register {
      stays_within(code, done, processor.input, found[done], widths[done])
    }

    invariant every done in 0..register {
      is_tight(code, done, processor.input, found[done], widths[done])
    }

    invariant if register == 0 { widest == 0 } else { widths.has(widest) }

    range = ranges.worst_case(response, processor.input)
    width = range.width()
    found.push(range)
    widths.push(width)
    widest = max(widest, width)
  }

  prove every bits: Int { runs_in(code, processor.input, bits) == (bits >= widest) }

  if widest > processor.value_bits() { fail Rejection.too_wide(widest) }
  memory = count_memory(code, widths, processor)
  proof memory_is_least(code, processor.input, processor.word_bits, found, widths)
  if not processor.has_memory_for(memory) { fail Rejection.too_big(memory) }
  Firmware { coefficients, processor, code, ranges: found, widths }
}

// The sums and differences of values, however many words they take.
pub fn Firmware.sums(self) -> Size { program.count_sums(@code) }

// Each sum or difference costs an addition for each word of its result.
pub fn Firmware.additions(self) -> Int {
  claim result == @additions_before(@code.size)

  var total = 0
  for register, instruction in @code {
    invariant total == @additions_before(register)

    if instruction is :add(_, _) | :subtract(_, _) {
      total += @processor.words_for(@widths[register])
    }
  }

  total
}

pub spec fn Firmware.additions_before(self, end: Int) -> Int {
  // A sum costs at least one addition, and just one if a value is one word.
  claim if 0 <= end <= @code.size {
    sums = program.sums_in(@code[..end])
    if @processor.words == 1 { result == sums } else { result >= sums }
  }

  decreases end

  if not 0 < end <= @code.size { return 0 }
  is_sum = @code[end - 1] is :add(_, _) | :subtract(_, _)
  @additions_before(end - 1)
    + if is_sum { @widths[end - 1].ceil_div(@processor.word_bits) } else { 0 }
}

// The words that the program keeps between samples.
pub fn Firmware.memory(self) -> Int {
  claim result == @words_kept()

  count_memory(@code, @widths, @processor)
}

pub spec fn Firmware.words_kept(self) -> Int {
  memory_before(@code, @widths, @processor.word_bits, @code.size)
}

// A delay keeps each word of its value.
fn count_memory(code: [Instruction], widths: [Int], processor: Processor) -> Int {
  proved require widths.size == code.size
  claim result == memory_before(code, widths, processor.word_bits, code.size)

  var total = 0
  for register, instruction in code {
    if instruction is :delay(_) { total += processor.words_for(widths[register]) }
  }

  total
}

pub spec fn memory_before(code: [Instruction], widths: [Int], bits: WordBits, end: Int) -> Int {
  decreases end

  if not 0 < end <= min(code.size, widths.size) { return 0 }
  memory_before(code, widths, bits, end - 1)
    + if code[end - 1] is :delay(_) { widths[end - 1].ceil_div(bits) } else { 0 }
}

// What a program costs doesn't depend on how many words its values may take.
pub proof fn costs_the_same(one: Firmware, other: Firmware, end: Int) {
  require one.code == other.code, one.processor.input == other.processor.input
  require one.processor.word_bits == other.processor.word_bits
  claim one.additions_before(end) == other.additions_before(end)
  decreases max(end, 0)

  if 0 < end <= one.code.size {
    costs_the_same(one, other, end - 1)
    is_no_wider(one, other, end - 1)
    is_no_wider(other, one, end - 1)
  }
}

proof fn is_no_wider(one: Firmware, other: Firmware, register: Int) {
  require one.code == other.code, one.processor.input == other.processor.input
  require 0 <= register < one.code.size
  claim one.widths[register] <= other.widths[register]
}

// No width could be smaller, and a wider value never takes fewer words.
proof fn memory_is_least(
  code: [Instruction],
  input: InputRange,
  bits: WordBits,
  found: [Range],
  widths: List<Int>,
) {
  require found.size == code.size, are_enough(code, input, widths)
  require every at in 0..code.size { is_tight(code, at, input, found[at], widths[at]) }
  claim every most: Int {
    keeps_within(code, input, bits, most) == (most >= memory_before(code, widths, bits, code.size))
  }
}
