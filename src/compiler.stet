// Takes a request through every stage, and chooses the cheapest program that's good enough.
import cores
import parallel
import ./design { Taps }
import ./emit { emit }
import ./firmware { Firmware, Processor }
import ./program
import ./ranges { InputRange }
import ./request { Request }
import ./response { Filter }
import ./shortlist { Shortlist, has_allowed_taps }

part proofs/compiler

// A design with no more error than this leaves room for coarse rounding.
const roomy_design_error = 0.97

// With no number of taps, some of these compete if nothing at the usual lengths fits in one word.
const spare_taps: List<Taps> = [
  3, 5, 7, 9, 11, 13, 15, 17, 21, 25, 29, 33, 41, 49, 57, 65, 81, 97, 113, 129, 161, 193, 225, 257,
  321, 385, 449, 511,
]

pub data Compiled {
  filter: Filter,
  firmware: Firmware,
  plain_rounding: Filter,  // its shortlist's, which the saving is measured against if that's fair
}

spec fn Compiled.runs_on(self, processor: Processor) -> Bool {
  @firmware.coefficients == @filter.coefficients
    and @firmware.processor == processor
    and has_allowed_taps(@filter)
}

pub data TooWide { needed_bits: Int }         // in each word
pub data TooBig { needed_words: Int }         // of memory
pub data TooWideAndBig { needed_words: Int }  // the least, with any word that's wide enough

// With no number of taps, it chooses one. Each search takes `search_steps`.
pub fn compile(
  request: Request,
  taps: Taps?,
  processor: Processor,
  search_steps: Size,
) -> Compiled {
  claim if succeeds { result.runs_on(processor) }
  claim if succeeds and taps is some(most) { result.filter.coefficients.size <= most }

  contest = Contest(request, taps, processor, search_steps)
  choose_or_name_word(contest, processor)
}

// The filters that compete for a request.
type Contest {
  found: Shortlist,  // at the length that answers the given number of taps, or at the usual lengths
  spares: Spares? = none,
}

// In a word narrower than `usual_word_bits`, the rivals compete in place of the usual lengths
// alone.
type Spares { usual_word_bits: Int, rivals: List<Shortlist> }

// The spares compete just if there's no number of taps, and nothing at the usual lengths fits in
// one word. The number of words has no say in that, so more can't cost additions. Nor has the
// memory.
fn Contest.new(request: Request, taps: Taps?, processor: Processor, search_steps: Size) -> Contest {
  if taps is some(count) {
    return Contest { found: shortlist_for(request, count, search_steps) }
  }

  counts = usual_lengths(request)
  usual = Shortlist(request, counts, search_steps)
  usual_word_bits = wider_word_needed(usual.filters, processor.input, processor.word_bits)
    else return Contest { found: usual }

  shortest = counts.min() else panic("a length was tried")
  spares = cores.map(spare_lengths(shortest), count => Shortlist(request, [count], search_steps))
  Contest.with_spares(usual, usual_word_bits, spares)
}

fn Contest.with_spares(usual: Shortlist, usual_word_bits: Int, spares: [Shortlist]) -> Contest {
  proved require every spare in spares { identical(spare.request, usual.request) }

  Contest { found: usual, spares: Spares { usual_word_bits, rivals: rivals(usual, spares) } }
}

// The processor's word may be wider than the one that the contest was made for. The answer is then
// just what it would have been with that word from the start.
fn Contest.choose(self, processor: Processor) -> Compiled {
  if @spares is some(spares) and processor.word_bits < spares.usual_word_bits {
    return cheapest_of(spares.rivals, processor) catch TooWide(wide) {
      // A word that holds a usual filter would do as well, even if that filter isn't a rival.
      fail TooWide { needed_bits: min(wide.needed_bits, spares.usual_word_bits) }
    }
  }

  choose(@found, processor)
}

// The narrowest word that holds each value of some filter, or none if this one already does.
fn wider_word_needed(filters: [Filter], input: InputRange, word_bits: firmware.WordBits) -> Int? {
  require not filters.is_empty()
  claim (result is none) == any filter in filters { fits_in(filter, input, word_bits) }
  claim if result is some(needed) { is_narrowest_word(needed, filters, input, words: 1) }

  var narrowest = Int.max_value()
  for at, filter in filters {
    invariant narrowest > word_bits and (at > 0 or narrowest == Int.max_value())
    invariant at == 0 or any one in filters { fits_in(one, input, narrowest) }
    invariant every i in 0..at { not fits_in(filters[i], input, narrowest - 1) }

    narrowest = min(narrowest, widest_value(filter, input))
    if narrowest <= word_bits { return none }
  }

  narrowest
}

fn widest_value(filter: Filter, input: InputRange) -> Int {
  claim every bits: Int { fits_in(filter, input, bits) == (bits >= result) }

  roomiest = Processor { input, word_bits: 32, words: 8 }
  built = firmware.verify(emit(filter.coefficients), filter.coefficients, roomiest) catch _ {
    panic("the emitted program computes its filter, and no value takes 256 bits")
  }

  built.widths.max() else panic("a program has an instruction")
}

// The filters for a number of taps. If that length doesn't meet the request, a shorter one may.
fn shortlist_for(request: Request, taps: Taps, search_steps: Size) -> Shortlist {
  claim every filter in result.filters { filter.coefficients.size <= taps }

  var found = Shortlist(request, [taps], search_steps)

  // An even length has no gain at half the rate, so one tap fewer can be far better.
  if taps % 2 == 0 and not found.is_met {
    found = even_or_odd(found, Shortlist(request, [taps - 1], search_steps))
  }

  if found.is_met { return found }

  // A longer design can be harder to round. These are odd, so only `taps - 1` is left out.
  for count in usual_lengths(request, most: taps - 2) {
    shorter = Shortlist(request, [count], search_steps)
    if shorter.is_met { return shorter }
  }

  found
}

// A word that a refusal names has to give a program. The narrowest that holds a filter may not, if
// that filter needs too much memory, so each wider one is tried.
fn choose_or_name_word(contest: Contest, processor: Processor) -> Compiled {
  contest.choose(processor) catch TooWide(refusal) {
    if processor.memory is none { fail refusal }

    var memories = List<Int>()
    for word_bits in refusal.needed_bits..=program.max_word_bits {
      _ = contest.choose(Processor { ..processor, word_bits }) catch failure {
        if failure is TooBig(big) { memories.push(big.needed_words) }
        continue
      }

      fail TooWide { needed_bits: word_bits }
    }

    if memories.min() is some(needed_words) { fail TooWideAndBig { needed_words } }
    fail refusal
  }
}

// The usual lengths come first, so they win a tie. They can only fall short if every spare does.
fn rivals(usual: Shortlist, spares: [Shortlist]) -> List<Shortlist> {
  proved require every spare in spares { identical(spare.request, usual.request) }

  // A spare that falls short is never taken, and nor is anything else once one meets the request.
  claim every rival in result {
    rival.is_met or (identical(rival, usual) and every spare in spares { not spare.is_met })
  }

  met = spares.filter(spare => spare.is_met)
  if usual.is_met or met.is_empty() { [usual] + met } else { met }
}

// Of the shortlists' choices, the first that's cheapest. If nothing fits, it names the least memory
// that would do, or if all are too wide, the narrowest word.
fn cheapest_of(shortlists: [Shortlist], processor: Processor) -> Compiled {
  claim if succeeds { result.runs_on(processor) }
  claim if succeeds {
    any found in shortlists { found.filters.has(result.filter) }
  }

  var choices = List<Compiled>(), needed_bits = Int.max_value(), memories = List<Int>()
  for found in shortlists {
    choice = choose(found, processor) catch failure {
      match failure {
        TooWide(wide) => needed_bits = min(needed_bits, wide.needed_bits)
        TooBig(big) => memories.push(big.needed_words)
      }

      continue
    }

    choices.push(choice)
  }

  if choices.is_empty() and memories.min() is some(needed_words) { fail TooBig { needed_words } }
  choices.min_by(compiled => cost(compiled.firmware)) else fail TooWide { needed_bits }
}

// Chooses between an even length that doesn't meet the request, and one tap fewer.
fn even_or_odd(take even: Shortlist, take odd: Shortlist) -> Shortlist {
  if odd.is_met or odd.least_error < even.least_error { odd } else { even }
}

fn choose(found: Shortlist, processor: Processor) -> Compiled {
  (filter, firmware) = cheapest_that_fits(found.filters, processor)
  Compiled { filter, firmware, plain_rounding: found.plain_rounding }
}

// The lengths that are tried with no number of taps, shortest first, as far as `most`. A longer
// filter than is needed can be cheaper, since it has room for more of its taps to be 0.
fn usual_lengths(request: Request, most: Int = design.max_taps) -> List<Taps> {
  claim every count in result { count <= most }

  // These are usually close, but for a shallow cut, the room can take many times the taps.
  [fewest, roomy] = parallel.map(
    [1.0, roomy_design_error],
    limit => design.fewest_taps(request, limit, most),
  ) else panic("there are two limits")
  counts = and_longer(fewest).filter(count => count < roomy) + and_longer(roomy)
  counts.filter(count => count <= most)
}

fn and_longer(taps: Taps) -> List<Taps> {
  extra = [0, 3, 8, 20].map(percent => (taps * percent).ceil_div(100).round_up(2))
  Set.of(extra).keys().filter_map(count => Taps.of(taps + count))
}

// A longer filter can be rounded more coarsely, so it may fit a narrower word.
fn spare_lengths(shortest: Taps) -> List<Taps> {
  spare_taps.filter(count => shortest <= count <= 3 * shortest)
}

// Of two that take as many additions, it prefers the one with fewer bits in all of its values.
fn cheapest_that_fits(filters: [Filter], processor: Processor) -> (Filter, Firmware) {
  require not filters.is_empty()
  claim if succeeds {
    result.1.coefficients == result.0.coefficients and result.1.processor == processor
  }

  // It chooses one of the filters, and none that fits takes fewer additions.
  claim if succeeds {
    filters.has(result.0)
      and result.1.code == emit(result.0.coefficients)
      and fits_on(result.0, processor)
  }

  claim if succeeds {
    every filter in filters {
      if fits_on(filter, processor) {
        costs_at_least(
          emit(filter.coefficients),
          processor,
          result.1.additions_before(result.1.code.size),
        )
      }
    }
  }

  // A tie goes to the fewest bits, and then to the first.
  claim if succeeds {
    any place in 0..filters.size {
      filters[place] == result.0 and wins_before(filters, filters.size, place, result.1)
    }
  }

  // It only refuses if none fits.
  claim if fails {
    every filter in filters { not fits_on(filter, processor) }
  }

  // If any is narrow enough, it names the least memory that one of those needs.
  claim if fails TooBig { needed_words } {
    (any filter in filters { fits_with(filter, processor, needed_words) })
      and every filter in filters { not fits_with(filter, processor, needed_words - 1) }
  }

  // Otherwise it names the narrowest word that would hold one.
  claim if fails TooWide { .. } {
    every filter in filters {
      not fits_in(filter, processor.input, processor.word_bits * processor.words)
    }
  }

  claim if fails TooWide { needed_bits } {
    needed_bits > processor.word_bits
      and is_narrowest_word(needed_bits, filters, processor.input, processor.words)
  }

  var best: (Filter, Firmware)? = none, fewest_bits = Int.max_value(), memories = List<Int>()
  spec var best_at = 0
  for at, filter in filters {
    invariant if best is some((chosen, built)) {
      filters.has(chosen)
        and built.coefficients == chosen.coefficients
        and built.processor == processor
        and built.code == emit(chosen.coefficients)
        and fits_on(chosen, processor)
    }

    invariant if best is some((chosen, built)) {
      0 <= best_at < at and filters[best_at] == chosen and wins_before(filters, at, best_at, built)
    }

    invariant every i in 0..at {
      if fits_on(filters[i], processor) {
        best is some((_, built))
          and costs_at_least(
            emit(filters[i].coefficients),
            processor,
            built.additions_before(built.code.size),
          )
      }
    }

    invariant fewest_bits > processor.word_bits
    invariant at > 0 or fewest_bits == Int.max_value()
    invariant every words in memories {
      any one in filters { fits_with(one, processor, words) }
    }

    invariant if best is none {
      every i in 0..at {
        every most: Int {
          if fits_with(filters[i], processor, most) {
            any words in memories { words <= most }
          }
        }
      }
    }

    invariant if best is none and memories.is_empty() {
      (at == 0
          or any one in filters { fits_in(one, processor.input, fewest_bits * processor.words) })
        and every i in 0..at {
          not fits_in(filters[i], processor.input, (fewest_bits - 1) * processor.words)
        }
    }

    // Each sum costs at least one addition.
    code = emit(filter.coefficients)
    if best is some((_, rival)) and rival.additions() < program.count_sums(code) { continue }
    built = firmware.verify(code, filter.coefficients, processor) catch refusal {
      match refusal {
        :too_wide(bits) => {
          in_each = bits.ceil_div(processor.words)
          prove (in_each - 1) * processor.words < bits <= in_each * processor.words
          proof fits_wider(filter, processor.input, bits, in_each * processor.words)
          fewest_bits = min(fewest_bits, in_each)
        }
        :too_big(words) => memories.push(words)
        :wrong_program => panic("the emitted program doesn't compute its filter")
      }

      continue
    }

    proof cost_is_known(built)
    if best is some((_, rival)) and cost(rival) <= cost(built) { continue }
    best = (filter, built)
    spec best_at = at
  }

  if best is none and memories.min() is some(needed_words) { fail TooBig { needed_words } }
  best else fail TooWide { needed_bits: fewest_bits }
}

spec fn fits_in(filter: Filter, input: InputRange, bits: Int) -> Bool {
  firmware.runs_in(emit(filter.coefficients), input, bits)
}

// Some filter fits in this many words of this width, and none does if they're a bit narrower.
spec fn is_narrowest_word(
  word_bits: Int,
  filters: [Filter],
  input: InputRange,
  words: Int,
) -> Bool {
  (any filter in filters { fits_in(filter, input, word_bits * words) })
    and every filter in filters { not fits_in(filter, input, (word_bits - 1) * words) }
}

spec fn fits_on(filter: Filter, processor: Processor) -> Bool {
  firmware.fits_on(emit(filter.coefficients), processor)
}

// It would fit if the processor had this much memory.
spec fn fits_with(filter: Filter, processor: Processor, memory: Int) -> Bool {
  fits_in(filter, processor.input, processor.word_bits * processor.words)
    and firmware.keeps_within(
      emit(filter.coefficients),
      processor.input,
      processor.word_bits,
      memory,
    )
}

// The program of the filter at `place` beats each that fits, before `end`.
spec fn wins_before(filters: [Filter], end: Int, place: Int, winner: Firmware) -> Bool {
  every at, filter in filters {
    if at < end and fits_on(filter, winner.processor) {
      beats(winner, emit(filter.coefficients), wins_ties: place <= at)
    }
  }
}

spec fn beats(winner: Firmware, code: [program.Instruction], wins_ties: Bool) -> Bool {
  every other: Firmware {
    if is_built_for(other, code, winner.processor) {
      if wins_ties { not is_cheaper(other, winner) } else { is_cheaper(winner, other) }
    }
  }
}

spec fn is_cheaper(one: Firmware, other: Firmware) -> Bool {
  saved = other.additions_before(other.code.size) - one.additions_before(one.code.size)
  saved > 0 or (saved == 0 and one.widths.sum() < other.widths.sum())
}

// The program takes this many additions or more on this word, however many words a value may take.
spec fn costs_at_least(code: [program.Instruction], processor: Processor, additions: Int) -> Bool {
  every built: Firmware {
    if is_built_for(built, code, processor) { additions <= built.additions_before(code.size) }
  }
}

spec fn is_built_for(built: Firmware, code: [program.Instruction], processor: Processor) -> Bool {
  built.code == code
    and built.processor.input == processor.input
    and built.processor.word_bits == processor.word_bits
}

fn cost(built: Firmware) -> (Int, Int) { (built.additions(), built.widths.sum()) }
