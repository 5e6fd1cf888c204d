// What the tests of the compiler, the lengths and the choice share.
import random
import ./choice { Compiled }
import ./firmware { Firmware, MemoryWords, Processor, WordBits, WordCount }
import ./helpers { firmware_for }
import ./listing
import ./ranges { InputRange }
import ./refusal { Refusal }
import ./request { Request }
import ./response { Filter }
import ./shortlist { Shortlist }

// Its input has 12 bits. Every filter fits in 8 words of 32.
pub fn processor_of(
  word_bits: WordBits,
  words: WordCount = 1,
  memory: MemoryWords? = none,
) -> Processor {
  Processor { input: InputRange { low: -2048, high: 2047 }, word_bits, words, memory }
}

pub fn is_met(wanted: Request, filter: Filter) -> Bool {
  response.are_all_met(response.measure(wanted, filter))
}

// Requests

// Its bands may be single frequencies, be at either end, or ask for the impossible.
pub fn odd_request(edit rng: random.Rng) -> Request {
  edge = [0, 1, 100, 300][rng.below(4)]
  (low, high) = ("0-{edge}", "{[edge + 1, edge + 150, 500][rng.below(3)]}-500")
  (kept, suppressed) = if rng.chance(0.5) { (low, high) } else { (high, low) }
  (ripple, suppression) = ([0.0001, 1.0, 20.0][rng.below(3)], [0.0001, 25.0, 200.0][rng.below(3)])
  request.parse(1000, ["{kept}:{ripple}"], ["{suppressed}:{suppression}"])
}

// It takes few taps, and may keep frequencies at or near half the rate.
pub fn short_request(edit rng: random.Rng) -> Request {
  edge = 50 + rng.below(150)
  (low, high) = ("0-{edge}", "{edge + 150 + rng.below(80)}-{[440, 490, 500][rng.below(3)]}")
  (kept, suppressed) = if rng.chance(0.3) { (low, high) } else { (high, low) }
  (ripple, suppression) = ([0.5, 3.0][rng.below(2)], 10 + rng.below(20))
  request.parse(1000, ["{kept}:{ripple}"], ["{suppressed}:{suppression}"])
}

// Only the sum of a filter's coefficients matters to this request.
pub fn keep_zero() -> Request { request.parse(1000, ["0"], []) }

// Made-up filters

// It meets `keep_zero`.
pub const needs_33_bits = Filter { coefficients: [(1 << 21) - 1, 1], scale_bits: 21 }

// These filters, as if they'd been found for `keep_zero`. The first is the plain rounding.
pub fn shortlist_of(filters: [Filter], least_error: F64 = 0.5) -> Shortlist {
  Shortlist.of(keep_zero(), filters, filters[0], least_error)
}

// Answers

// All that the report, the files and the exit code are made from.
pub type Answer = program(filter: Filter, plain_rounding: Filter) | refused(Refusal)

pub fn answer_of(attempt: fn() -> Compiled fails Refusal) -> Answer {
  compiled = attempt() catch refused { return :refused(refused) }
  :program(compiled.filter, compiled.plain_rounding)
}

pub fn Answer.named_word(self) -> Int? {
  if self is :refused(:too_wide(word_bits)) { word_bits } else { none }
}

// The choice in the README's words, with the memory counted in each listing. It's none if all of
// the filters are too wide.
pub fn plain_choice(shortlists: [Shortlist], processor: Processor) -> Answer? {
  unlimited = Processor { ..processor, memory: none }
  var fitting = List<((Int, Int), Answer)>(), memories = List<Int>()
  for found in shortlists {
    for filter in found.filters {
      built = firmware_for(filter.coefficients, unlimited) catch _ { continue }
      if processor.memory is some(most) and listed_delays(built) > most {
        memories.push(listed_delays(built))
        continue
      }

      price: (Int, Int) = (built.additions(), built.widths.sum())
      fitting.push((price, :program(filter, found.plain_rounding)))
    }
  }

  if fitting.min_by(((price, _)) => price) is some((_, answer)) { return answer }
  Answer.refused(:too_big(try memories.min()))
}

pub fn listed_delays(built: Firmware) -> Int { listing.listing(built, 0).count(" = delay ") }
