// Why the choice is the cheapest, only gets cheaper with more words, and is left alone by a memory
// that it fits in.
part of choice

// With more words, the same filters are never refused, and never cost more additions. Nothing calls
// this, which is only here to be proved.
pub fn more_words_cost_no_more(filters: [Filter], fewer: Processor, more: Processor) -> Bool {
  require not filters.is_empty(), fewer.words <= more.words
  require fewer.input == more.input, fewer.word_bits == more.word_bits, fewer.memory == more.memory
  claim result

  (filter, before) = cheapest_that_fits(filters, fewer) catch _ { return true }
  proof fits_wider(filter, more.input, fewer.word_bits * fewer.words, more.word_bits * more.words)
  (_, after) = cheapest_that_fits(filters, more) catch _ { return false }
  prove is_built_for(before, emit(filter.coefficients), more)
  after.additions() <= before.additions()
}

// A limit on memory leaves a choice that's within it as it was. Nothing calls this either.
pub fn enough_memory_changes_nothing(
  filters: [Filter],
  unlimited: Processor,
  memory: firmware.MemoryWords,
) -> Bool {
  require not filters.is_empty(), unlimited.memory is none
  claim result

  (chosen, before) = cheapest_that_fits(filters, unlimited) catch _ { return true }
  if before.memory() > memory { return true }

  limited = Processor { ..unlimited, memory }
  prove fits_on(chosen, limited)
  (chosen_again, after) = cheapest_that_fits(filters, limited) catch _ { return false }
  prove fits_on(chosen_again, unlimited)
  chosen_again == chosen and after.code == before.code
}

proof fn fits_wider(filter: Filter, input: InputRange, bits: Int, wider: Int) {
  require fits_in(filter, input, bits), 1 <= bits <= wider
  claim fits_in(filter, input, wider)
}

proof fn cost_is_known(built: Firmware) {
  claim costs_at_least(built.code, built.processor, built.additions_before(built.code.size))
  claim every other: Firmware {
    if is_built_for(other, built.code, built.processor) {
      not is_cheaper(built, other) and not is_cheaper(other, built)
    }
  }

  prove every other: Firmware {
    if is_built_for(other, built.code, built.processor) {
      built.additions_before(built.code.size) == other.additions_before(built.code.size)
        and built.widths == other.widths
    }
  } by {
    // Both have the fewest bits that hold each value.
    firmware.costs_the_same(built, other, built.code.size)
  }
}
