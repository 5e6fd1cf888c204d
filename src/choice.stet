// Chooses, among the filters that were found, the cheapest whose program fits the processor.
import ./emit { emit }
import ./firmware { Firmware, Processor, WordBits }
import ./program { Instruction }
import ./ranges { InputRange }
import ./refusal { Refusal }
import ./response { Filter }
import ./shortlist { Shortlist, has_allowed_taps }

part proofs/choice

pub data Compiled {
  filter: Filter,
  firmware: Firmware,
  plain_rounding: Filter,  // its shortlist's, which the saving is measured against if that's fair
}

pub spec fn Compiled.runs_on(self, processor: Processor) -> Bool {
  @firmware.coefficients == @filter.coefficients
    and @firmware.processor == processor
    and has_allowed_taps(@filter)
}

// Of the shortlists' choices, the first that's cheapest.
pub fn cheapest_of(shortlists: [Shortlist], processor: Processor) -> Compiled {
  claim if succeeds { result.runs_on(processor) }
  claim if succeeds {
    any found in shortlists { found.filters.has(result.filter) }
  }

  var choices = List<Compiled>(), refusals = List<Refusal>()
  for found in shortlists {
    choices.push(choose(found, processor) catch refused {
      refusals.push(refused)
      continue
    })
  }

  choices.min_by(compiled => cost(compiled.firmware)) else fail refusal.mildest(refusals)
}

pub fn choose(found: Shortlist, processor: Processor) -> Compiled {
  (filter, firmware) = cheapest_that_fits(found.filters, processor)
  Compiled { filter, firmware, plain_rounding: found.plain_rounding }
}

fn cheapest_that_fits(filters: [Filter], processor: Processor) -> (Filter, Firmware) {
  require not filters.is_empty()
  claim if succeeds {
    result.1.coefficients == result.0.coefficients and result.1.processor == processor
  }

  // It chooses one of the filters, and none that fits takes fewer additions.
  claim if succeeds {
    filters.has(result.0)
      and result.1.code == emit(result.0.coefficients)
      and fits_on(result.0, processor)
  }

  claim if succeeds {
    every filter in filters {
      if fits_on(filter, processor) {
        costs_at_least(
          emit(filter.coefficients),
          processor,
          result.1.additions_before(result.1.code.size),
        )
      }
    }
  }

  // A tie goes to the fewest bits, and then to the first.
  claim if succeeds {
    any place in 0..filters.size {
      filters[place] == result.0 and wins_before(filters, filters.size, place, result.1)
    }
  }

  // It only refuses if none fits.
  claim if fails {
    every filter in filters { not fits_on(filter, processor) }
  }

  claim never fails :too_wide_and_big(_)

  // If any is narrow enough, it names the least memory that one of those needs.
  claim if fails :too_big(memory_words) {
    (any filter in filters { fits_with(filter, processor, memory_words) })
      and every filter in filters { not fits_with(filter, processor, memory_words - 1) }
  }

  // Otherwise it names the narrowest word that would hold one.
  claim if fails :too_wide(_) {
    every filter in filters {
      not fits_in(filter, processor.input, processor.word_bits * processor.words)
    }
  }

  claim if fails :too_wide(word_bits) {
    word_bits > processor.word_bits
      and is_narrowest_word(word_bits, filters, processor.input, processor.words)
  }

  var best: (Filter, Firmware)? = none, refusals = List<Refusal>()
  spec var best_at = 0
  for at, filter in filters {
    invariant if best is some((chosen, built)) {
      filters.has(chosen)
        and built.coefficients == chosen.coefficients
        and built.processor == processor
        and built.code == emit(chosen.coefficients)
        and fits_on(chosen, processor)
    }

    invariant if best is some((chosen, built)) {
      0 <= best_at < at and filters[best_at] == chosen and wins_before(filters, at, best_at, built)
    }

    invariant every i in 0..at {
      if fits_on(filters[i], processor) {
        best is some((_, built))
          and costs_at_least(
            emit(filters[i].coefficients),
            processor,
            built.additions_before(built.code.size),
          )
      }
    }

    invariant if best is none {
      refusals.size == at and every i in 0..at {
        names_need(refusals[i], emit(filters[i].coefficients), processor)
      }
    }

    // Each sum costs at least one addition.
    code = emit(filter.coefficients)
    if best is some((_, rival)) and rival.additions() < program.count_sums(code) { continue }
    built = build(code, filter.coefficients, processor) catch refused {
      refusals.push(refused)
      continue
    }

    proof cost_is_known(built)
    if best is some((_, rival)) and cost(rival) <= cost(built) { continue }
    best = (filter, built)
    spec best_at = at
  }

  best else fail refusal.mildest(refusals)
}

// Of two programs that take as many additions, the one with fewer bits in all of its values wins.
fn cost(built: Firmware) -> (Int, Int) { (built.additions(), built.widths.sum()) }

// Has the checker pass an emitted program, or says what the processor would need to run it.
fn build(code: [Instruction], coefficients: [Int], processor: Processor) -> Firmware {
  claim succeeds == firmware.fits_on(code, processor)
  claim if succeeds {
    result.code == code and result.coefficients == coefficients and result.processor == processor
  }

  claim if fails Refusal(refused) { names_need(refused, code, processor) }

  firmware.verify(code, coefficients, processor) catch rejection {
    match rejection {
      :too_wide(value_bits) => fail Refusal.too_wide(value_bits.ceil_div(processor.words))
      :too_big(memory_words) => fail Refusal.too_big(memory_words)
      :wrong_program => panic("the emitted program doesn't compute its filter")
    }
  }
}

// The narrowest word that holds each value of some filter, or none if this one already does.
pub fn wider_word_needed(filters: [Filter], input: InputRange, word_bits: WordBits) -> Int? {
  require not filters.is_empty()
  claim (result is none) == any filter in filters { fits_in(filter, input, word_bits) }
  claim if result is some(needed) { is_narrowest_word(needed, filters, input, words: 1) }

  // If any filter fits, it's nearly always the one with the smallest coefficients.
  smallest_first = filters.sorted_by(filter => filter.coefficients.sum(tap => tap.abs()))
  var narrowest = Int.max_value()
  for at, filter in smallest_first {
    invariant narrowest > word_bits and (at > 0 or narrowest == Int.max_value())
    invariant at == 0 or any one in filters { fits_in(one, input, narrowest) }
    invariant every i in 0..at { not fits_in(smallest_first[i], input, narrowest - 1) }

    narrowest = min(narrowest, widest_value(filter, input))
    if narrowest <= word_bits { return none }
  }

  narrowest
}

fn widest_value(filter: Filter, input: InputRange) -> Int {
  claim every bits: Int { fits_in(filter, input, bits) == (bits >= result) }

  roomiest = Processor { input, word_bits: 32, words: 8 }
  built = firmware.verify(emit(filter.coefficients), filter.coefficients, roomiest) catch _ {
    panic("the emitted program computes its filter, and no value takes 256 bits")
  }

  built.widths.max() else panic("a program has an instruction")
}

// The refusal names just what this one program needs.
spec fn names_need(refused: Refusal, code: [Instruction], processor: Processor) -> Bool {
  Processor { input, word_bits, words, .. } = processor
  match refused {
    :too_wide(needed) => needed > word_bits and any widest: Int {
      (needed - 1) * words < widest <= needed * words
        and every bits: Int { firmware.runs_in(code, input, bits) == (bits >= widest) }
    }
    :too_big(needed) => firmware.runs_in(code, input, word_bits * words) and every memory: Int {
      firmware.keeps_within(code, input, word_bits, memory) == (memory >= needed)
    }
    :too_wide_and_big(_) => false
  }
}

spec fn fits_in(filter: Filter, input: InputRange, bits: Int) -> Bool {
  firmware.runs_in(emit(filter.coefficients), input, bits)
}

// Some filter fits in this many words of this width, and none does if they're a bit narrower.
spec fn is_narrowest_word(
  word_bits: Int,
  filters: [Filter],
  input: InputRange,
  words: Int,
) -> Bool {
  (any filter in filters { fits_in(filter, input, word_bits * words) })
    and every filter in filters { not fits_in(filter, input, (word_bits - 1) * words) }
}

spec fn fits_on(filter: Filter, processor: Processor) -> Bool {
  firmware.fits_on(emit(filter.coefficients), processor)
}

// It would fit if the processor had this much memory.
spec fn fits_with(filter: Filter, processor: Processor, memory: Int) -> Bool {
  fits_in(filter, processor.input, processor.word_bits * processor.words)
    and firmware.keeps_within(
      emit(filter.coefficients),
      processor.input,
      processor.word_bits,
      memory,
    )
}

// The program of the filter at `place` beats each that fits, before `end`.
spec fn wins_before(filters: [Filter], end: Int, place: Int, winner: Firmware) -> Bool {
  every at, filter in filters {
    if at < end and fits_on(filter, winner.processor) {
      beats(winner, emit(filter.coefficients), wins_ties: place <= at)
    }
  }
}

spec fn beats(winner: Firmware, code: [Instruction], wins_ties: Bool) -> Bool {
  every other: Firmware {
    if is_built_for(other, code, winner.processor) {
      if wins_ties { not is_cheaper(other, winner) } else { is_cheaper(winner, other) }
    }
  }
}

spec fn is_cheaper(one: Firmware, other: Firmware) -> Bool {
  saved = other.additions_before(other.code.size) - one.additions_before(one.code.size)
  saved > 0 or (saved == 0 and one.widths.sum() < other.widths.sum())
}

// The program takes this many additions or more on this word, however many words a value may take.
spec fn costs_at_least(code: [Instruction], processor: Processor, additions: Int) -> Bool {
  every built: Firmware {
    if is_built_for(built, code, processor) { additions <= built.additions_before(code.size) }
  }
}

spec fn is_built_for(built: Firmware, code: [Instruction], processor: Processor) -> Bool {
  built.code == code
    and built.processor.input == processor.input
    and built.processor.word_bits == processor.word_bits
}
