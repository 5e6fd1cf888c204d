// Takes a request through every stage, and chooses the cheapest program that's good enough.
import cores
import parallel
import ./design { Taps }
import ./emit { emit }
import ./firmware { Firmware, Processor }
import ./program { Instruction }
import ./ranges { InputRange }
import ./refusal { Refusal }
import ./request { Request }
import ./response { Filter }
import ./shortlist { Shortlist, has_allowed_taps }

part proofs/compiler

// A design with no more error than this leaves room for coarse rounding.
const roomy_design_error = 0.97

// With no number of taps, some of these compete if nothing at the usual lengths fits in one word.
const spare_taps: List<Taps> = [
  3, 5, 7, 9, 11, 13, 15, 17, 21, 25, 29, 33, 41, 49, 57, 65, 81, 97, 113, 129, 161, 193, 225, 257,
  321, 385, 449, 511,
]

pub data Compiled {
  filter: Filter,
  firmware: Firmware,
  plain_rounding: Filter,  // its shortlist's, which the saving is measured against if that's fair
}

spec fn Compiled.runs_on(self, processor: Processor) -> Bool {
  @firmware.coefficients == @filter.coefficients
    and @firmware.processor == processor
    and has_allowed_taps(@filter)
}

// With no number of taps, it chooses one. Each search takes `search_steps`.
pub fn compile(
  request: Request,
  taps: Taps?,
  processor: Processor,
  search_steps: Size,
) -> Compiled {
  claim if succeeds { result.runs_on(processor) }
  claim if succeeds and taps is some(most) { result.filter.coefficients.size <= most }

  decide(Contest(request, taps, processor, search_steps), processor)
}

fn decide(contest: Contest, processor: Processor) -> Compiled {
  contest.choose(processor) catch refused {
    fail refusal.to_report(refused, processor, wider => { _ = contest.choose(wider) })
  }
}

// The filters that compete for a request.
type Contest {
  found: Shortlist,  // at the length that answers the given number of taps, or at the usual lengths
  spares: Spares? = none,
}

// In a word narrower than `usual_word_bits`, the rivals compete in place of the usual lengths
// alone.
type Spares { usual_word_bits: Int, rivals: List<Shortlist> }

// The spares compete just if there's no number of taps, and nothing at the usual lengths fits in
// one word. The number of words has no say in that, so more can't cost additions. Nor has the
// memory.
fn Contest.new(request: Request, taps: Taps?, processor: Processor, search_steps: Size) -> Contest {
  if taps is some(count) {
    return Contest { found: shortlist_for(request, count, search_steps) }
  }

  counts = usual_lengths(request)
  usual = Shortlist(request, counts, search_steps)
  usual_word_bits = wider_word_needed(usual.filters, processor.input, processor.word_bits)
    else return Contest { found: usual }

  shortest = counts.min() else panic("a length was tried")
  spares = cores.map(spare_lengths(shortest), count => Shortlist(request, [count], search_steps))
  Contest.with_spares(usual, usual_word_bits, spares)
}

fn Contest.with_spares(usual: Shortlist, usual_word_bits: Int, spares: [Shortlist]) -> Contest {
  proved require every spare in spares { identical(spare.request, usual.request) }

  Contest { found: usual, spares: Spares { usual_word_bits, rivals: rivals(usual, spares) } }
}

// The processor's word may be wider than the one that the contest was made for. The answer is then
// just what it would have been with that word from the start.
fn Contest.choose(self, processor: Processor) -> Compiled {
  if @spares is some(spares) and processor.word_bits < spares.usual_word_bits {
    return cheapest_of(spares.rivals, processor) catch refused {
      // A word that holds a usual filter would do as well, even if that filter isn't a rival.
      fail refusal.mildest([refused, :too_wide(spares.usual_word_bits)])
    }
  }

  choose(@found, processor)
}

// The narrowest word that holds each value of some filter, or none if this one already does.
fn wider_word_needed(filters: [Filter], input: InputRange, word_bits: firmware.WordBits) -> Int? {
  require not filters.is_empty()
  claim (result is none) == any filter in filters { fits_in(filter, input, word_bits) }
  claim if result is some(needed) { is_narrowest_word(needed, filters, input, words: 1) }

  var narrowest = Int.max_value()
  for at, filter in filters {
    invariant narrowest > word_bits and (at > 0 or narrowest == Int.max_value())
    invariant at == 0 or any one in filters { fits_in(one, input, narrowest) }
    invariant every i in 0..at { not fits_in(filters[i], input, narrowest - 1) }

    narrowest = min(narrowest, widest_value(filter, input))
    if narrowest <= word_bits { return none }
  }

  narrowest
}

fn widest_value(filter: Filter, input: InputRange) -> Int {
  claim every bits: Int { fits_in(filter, input, bits) == (bits >= result) }

  roomiest = Processor { input, word_bits: 32, words: 8 }
  built = firmware.verify(emit(filter.coefficients), filter.coefficients, roomiest) catch _ {
    panic("the emitted program computes its filter, and no value takes 256 bits")
  }

  built.widths.max() else panic("a program has an instruction")
}

// The filters for a number of taps. If that length doesn't meet the request, a shorter one may.
fn shortlist_for(request: Request, taps: Taps, search_steps: Size) -> Shortlist {
  claim every filter in result.filters { filter.coefficients.size <= taps }

  var found = Shortlist(request, [taps], search_steps)

  // An even length has no gain at half the rate, so one tap fewer can be far better.
  if taps % 2 == 0 and not found.is_met {
    found = even_or_odd(found, Shortlist(request, [taps - 1], search_steps))
  }

  if found.is_met { return found }

  // A longer design can be harder to round. These are odd, so only `taps - 1` is left out.
  for count in usual_lengths(request, most: taps - 2) {
    shorter = Shortlist(request, [count], search_steps)
    if shorter.is_met { return shorter }
  }

  found
}

// The usual lengths come first, so they win a tie. They can only fall short if every spare does.
fn rivals(usual: Shortlist, spares: [Shortlist]) -> List<Shortlist> {
  proved require every spare in spares { identical(spare.request, usual.request) }

  // A spare that falls short is never taken, and nor is anything else once one meets the request.
  claim every rival in result {
    rival.is_met or (identical(rival, usual) and every spare in spares { not spare.is_met })
  }

  met = spares.filter(spare => spare.is_met)
  if usual.is_met or met.is_empty() { [usual] + met } else { met }
}

// Of the shortlists' choices, the first that's cheapest.
fn cheapest_of(shortlists: [Shortlist], processor: Processor) -> Compiled {
  claim if succeeds { result.runs_on(processor) }
  claim if succeeds {
    any found in shortlists { found.filters.has(result.filter) }
  }

  var choices = List<Compiled>(), refusals = List<Refusal>()
  for found in shortlists {
    choices.push(choose(found, processor) catch refused {
      refusals.push(refused)
      continue
    })
  }

  choices.min_by(compiled => cost(compiled.firmware)) else fail refusal.mildest(refusals)
}

// Chooses between an even length that doesn't meet the request, and one tap fewer.
fn even_or_odd(take even: Shortlist, take odd: Shortlist) -> Shortlist {
  if odd.is_met or odd.least_error < even.least_error { odd } else { even }
}

fn choose(found: Shortlist, processor: Processor) -> Compiled {
  (filter, firmware) = cheapest_that_fits(found.filters, processor)
  Compiled { filter, firmware, plain_rounding: found.plain_rounding }
}

// The lengths that are tried with no number of taps, shortest first, as far as `most`. A longer
// filter than is needed can be cheaper, since it has room for more of its taps to be 0.
fn usual_lengths(request: Request, most: Int = design.max_taps) -> List<Taps> {
  claim every count in result { count <= most }

  // These are usually close, but for a shallow cut, the room can take many times the taps.
  [fewest, roomy] = parallel.map(
    [1.0, roomy_design_error],
    limit => design.fewest_taps(request, limit, most),
  ) else panic("there are two limits")
  counts = and_longer(fewest).filter(count => count < roomy) + and_longer(roomy)
  counts.filter(count => count <= most)
}

fn and_longer(taps: Taps) -> List<Taps> {
  extra = [0, 3, 8, 20].map(percent => (taps * percent).ceil_div(100).round_up(2))
  Set.of(extra).keys().filter_map(count => Taps.of(taps + count))
}

// A longer filter can be rounded more coarsely, so it may fit a narrower word.
fn spare_lengths(shortest: Taps) -> List<Taps> {
  spare_taps.filter(count => shortest <= count <= 3 * shortest)
}

// Of two that take as many additions, it prefers the one with fewer bits in all of its values.
fn cheapest_that_fits(filters: [Filter], processor: Processor) -> (Filter, Firmware) {
  require not filters.is_empty()
  claim if succeeds {
    result.1.coefficients == result.0.coefficients and result.1.processor == processor
  }

  // It chooses one of the filters, and none that fits takes fewer additions.
  claim if succeeds {
    filters.has(result.0)
      and result.1.code == emit(result.0.coefficients)
      and fits_on(result.0, processor)
  }

  claim if succeeds {
    every filter in filters {
      if fits_on(filter, processor) {
        costs_at_least(
          emit(filter.coefficients),
          processor,
          result.1.additions_before(result.1.code.size),
        )
      }
    }
  }

  // A tie goes to the fewest bits, and then to the first.
  claim if succeeds {
    any place in 0..filters.size {
      filters[place] == result.0 and wins_before(filters, filters.size, place, result.1)
    }
  }

  // It only refuses if none fits.
  claim if fails {
    every filter in filters { not fits_on(filter, processor) }
  }

  claim never fails :too_wide_and_big(_)

  // If any is narrow enough, it names the least memory that one of those needs.
  claim if fails :too_big(memory_words) {
    (any filter in filters { fits_with(filter, processor, memory_words) })
      and every filter in filters { not fits_with(filter, processor, memory_words - 1) }
  }

  // Otherwise it names the narrowest word that would hold one.
  claim if fails :too_wide(_) {
    every filter in filters {
      not fits_in(filter, processor.input, processor.word_bits * processor.words)
    }
  }

  claim if fails :too_wide(word_bits) {
    word_bits > processor.word_bits
      and is_narrowest_word(word_bits, filters, processor.input, processor.words)
  }

  var best: (Filter, Firmware)? = none, refusals = List<Refusal>()
  spec var best_at = 0
  for at, filter in filters {
    invariant if best is some((chosen, built)) {
      filters.has(chosen)
        and built.coefficients == chosen.coefficients
        and built.processor == processor
        and built.code == emit(chosen.coefficients)
        and fits_on(chosen, processor)
    }

    invariant if best is some((chosen, built)) {
      0 <= best_at < at and filters[best_at] == chosen and wins_before(filters, at, best_at, built)
    }

    invariant every i in 0..at {
      if fits_on(filters[i], processor) {
        best is some((_, built))
          and costs_at_least(
            emit(filters[i].coefficients),
            processor,
            built.additions_before(built.code.size),
          )
      }
    }

    invariant if best is none {
      refusals.size == at and every i in 0..at {
        names_need(refusals[i], emit(filters[i].coefficients), processor)
      }
    }

    // Each sum costs at least one addition.
    code = emit(filter.coefficients)
    if best is some((_, rival)) and rival.additions() < program.count_sums(code) { continue }
    built = build(code, filter.coefficients, processor) catch refused {
      refusals.push(refused)
      continue
    }

    proof cost_is_known(built)
    if best is some((_, rival)) and cost(rival) <= cost(built) { continue }
    best = (filter, built)
    spec best_at = at
  }

  best else fail refusal.mildest(refusals)
}

// Has the checker pass an emitted program, or says what the processor would need to run it.
fn build(code: [Instruction], coefficients: [Int], processor: Processor) -> Firmware {
  claim succeeds == firmware.fits_on(code, processor)
  claim if succeeds {
    result.code == code and result.coefficients == coefficients and result.processor == processor
  }

  claim if fails Refusal(refused) { names_need(refused, code, processor) }

  firmware.verify(code, coefficients, processor) catch rejection {
    match rejection {
      :too_wide(value_bits) => {
        word_bits = value_bits.ceil_div(processor.words)
        prove (word_bits - 1) * processor.words < value_bits <= word_bits * processor.words
        fail Refusal.too_wide(word_bits)
      }
      :too_big(memory_words) => fail Refusal.too_big(memory_words)
      :wrong_program => panic("the emitted program doesn't compute its filter")
    }
  }
}

// The refusal names just what this one program needs.
spec fn names_need(refused: Refusal, code: [Instruction], processor: Processor) -> Bool {
  Processor { input, word_bits, words, .. } = processor
  match refused {
    :too_wide(needed) => needed > word_bits and any widest: Int {
      (needed - 1) * words < widest <= needed * words
        and every bits: Int { firmware.runs_in(code, input, bits) == (bits >= widest) }
    }
    :too_big(needed) => firmware.runs_in(code, input, word_bits * words) and every memory: Int {
      firmware.keeps_within(code, input, word_bits, memory) == (memory >= needed)
    }
    :too_wide_and_big(_) => false
  }
}

spec fn fits_in(filter: Filter, input: InputRange, bits: Int) -> Bool {
  firmware.runs_in(emit(filter.coefficients), input, bits)
}

// Some filter fits in this many words of this width, and none does if they're a bit narrower.
spec fn is_narrowest_word(
  word_bits: Int,
  filters: [Filter],
  input: InputRange,
  words: Int,
) -> Bool {
  (any filter in filters { fits_in(filter, input, word_bits * words) })
    and every filter in filters { not fits_in(filter, input, (word_bits - 1) * words) }
}

spec fn fits_on(filter: Filter, processor: Processor) -> Bool {
  firmware.fits_on(emit(filter.coefficients), processor)
}

// It would fit if the processor had this much memory.
spec fn fits_with(filter: Filter, processor: Processor, memory: Int) -> Bool {
  fits_in(filter, processor.input, processor.word_bits * processor.words)
    and firmware.keeps_within(
      emit(filter.coefficients),
      processor.input,
      processor.word_bits,
      memory,
    )
}

// The program of the filter at `place` beats each that fits, before `end`.
spec fn wins_before(filters: [Filter], end: Int, place: Int, winner: Firmware) -> Bool {
  every at, filter in filters {
    if at < end and fits_on(filter, winner.processor) {
      beats(winner, emit(filter.coefficients), wins_ties: place <= at)
    }
  }
}

spec fn beats(winner: Firmware, code: [Instruction], wins_ties: Bool) -> Bool {
  every other: Firmware {
    if is_built_for(other, code, winner.processor) {
      if wins_ties { not is_cheaper(other, winner) } else { is_cheaper(winner, other) }
    }
  }
}

spec fn is_cheaper(one: Firmware, other: Firmware) -> Bool {
  saved = other.additions_before(other.code.size) - one.additions_before(one.code.size)
  saved > 0 or (saved == 0 and one.widths.sum() < other.widths.sum())
}

// The program takes this many additions or more on this word, however many words a value may take.
spec fn costs_at_least(code: [Instruction], processor: Processor, additions: Int) -> Bool {
  every built: Firmware {
    if is_built_for(built, code, processor) { additions <= built.additions_before(code.size) }
  }
}

spec fn is_built_for(built: Firmware, code: [Instruction], processor: Processor) -> Bool {
  built.code == code
    and built.processor.input == processor.input
    and built.processor.word_bits == processor.word_bits
}

fn cost(built: Firmware) -> (Int, Int) { (built.additions(), built.widths.sum()) }
