// Why the choice is the cheapest, and only gets cheaper with more words.
part of compiler

// With more words, the same filters are never refused, and never cost more additions. Nothing calls
// this, which is only here to be proved.
pub fn more_words_cost_no_more(filters: [Filter], fewer: Processor, more: Processor) -> Bool {
  require not filters.is_empty(), fewer.words <= more.words
  require fewer.input == more.input, fewer.word_bits == more.word_bits, fewer.memory == more.memory
  claim result

  (filter, before) = cheapest_that_fits(filters, fewer) catch _ { return true }
  proof fits_wider(filter, more.input, fewer.word_bits * fewer.words, more.word_bits * more.words)
  (_, after) = cheapest_that_fits(filters, more) catch _ { return false }
  prove is_built_for(before, emit(filter.coefficients), more)
  after.additions() <= before.additions()
}

proof fn fits_wider(filter: Filter, input: InputRange, bits: Int, wider: Int) {
  require fits_in(filter, input, bits), 1 <= bits <= wider
  claim fits_in(filter, input, wider)
}

proof fn cost_is_known(built: Firmware) {
  claim costs_at_least(built.code, built.processor, built.additions_before(built.code.size))

  prove every other: Firmware {
    if is_built_for(other, built.code, built.processor) {
      built.additions_before(built.code.size) == other.additions_before(built.code.size)
    }
  } by {
    firmware.costs_the_same(built, other, built.code.size)
  }
}
