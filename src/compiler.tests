// Tests of `compile` as a whole. Those of the lengths and of the choice are beside their modules.
import random
import ./compiler_helpers {
  Answer, answer_of, is_met, listed_delays, needs_33_bits, odd_request, processor_of, short_request,
  shortlist_of,
}
import ./design
import ./digits
import ./emit { emit }
import ./helpers { firmware_for }
import ./program
import ./ranges { InputRange }
import ./refusal { Refusal }
import ./response { Filter, Grid }
import ./shortlist { error_of }

const steps = 2000

fn low_pass() -> Request { request.parse(1000, ["0-100"], ["220-500:35"]) }

// Its tolerances are near the limits, and its deep band is a hair from its kept one or from an end
// of the spectrum. Floats can hardly design for these.
fn extreme_request(edit rng: random.Rng) -> Request {
  hair = 2000.0 * 10.0.pow(-8.0 - 6.0 * rng.float())
  kept = [0.0, 2000.0, 100.0 + 1800.0 * rng.float()][rng.below(3)]
  beside = if kept > 1000.0 { kept - hair } else { kept + hair }
  suppressed = [beside, hair, 2000.0 - hair][rng.below(3)]
  (ripple, suppression) = ([0.0001, 0.5, 20.0][rng.below(3)], [180, 190, 200][rng.below(3)])
  request.parse(4000, ["{kept.to_fixed(20)}:{ripple}"], ["{suppressed.to_fixed(20)}:{suppression}"])
}

// It may have no number of taps, or too few.
fn drawn_job(edit rng: random.Rng) -> (Request, Taps?, Size) {
  taps = if rng.chance(0.3) { none } else { Taps.of(3 + rng.below(10)) }
  (short_request(edit rng), taps, [0, 200][rng.below(2)])
}

// The response

test "a request is met, with any number of taps that's enough" {
  compiled = compile(low_pass(), each(none, 16, 19), processor_of(32), steps)
  expect is_met(low_pass(), compiled.filter)
}

test "too few taps give a shortfall that's close to the least possible" {
  compiled = compile(low_pass(), 7, processor_of(32), steps)
  expect not is_met(low_pass(), compiled.filter)
  expect error_of(Grid(low_pass()), compiled.filter) < design.design(low_pass(), 7).error * 1.04
}

test "a request that's far out of reach may give silence" {
  wanted = request.parse(4000, ["0-400"], ["450-2000:100"])
  expect compile(wanted, each(7, 8), processor_of(32), steps).filter.coefficients == [0]
}

test "a narrow notch is as deep in its middle as it's said to be" {
  wanted = request.parse(4000, ["0"], ["699.95-700.05:160"])
  one_bit = Processor { input: InputRange { low: 0, high: 1 }, word_bits: 32 }
  compiled = compile(wanted, 5, one_bit, 0)
  middle = request.parse(4000, ["0"], ["700:160"])
  expect is_met(middle, compiled.filter) or not is_met(wanted, compiled.filter)
}

test "the search saves additions over rounding, and with no steps, rounding is what's left" {
  searched = compile(low_pass(), 19, processor_of(32), steps)
  unsearched = compile(low_pass(), 19, processor_of(32), 0)
  expect unsearched.filter == unsearched.plain_rounding
    and searched.plain_rounding == unsearched.plain_rounding
  expect searched.firmware.additions() < unsearched.firmware.additions()
}

test "neither the search nor a narrow word gives up the response, for any request" (seed: u16) {
  set_time_limit(120s)
  var rng = random.new(seed)
  (wanted, taps) = (odd_request(edit rng), 1 + rng.below(8))
  roomy = Processor { input: InputRange { low: 0, high: 1 }, word_bits: 32 }
  processor = Processor { ..roomy, word_bits: [4, 10, 32][rng.below(3)] }
  compiled = compile(wanted, taps, processor, 200) catch :too_wide(word_bits) {
    expect word_bits > processor.word_bits
    return
  }

  plain = compiled.plain_rounding
  if is_met(wanted, plain) { expect is_met(wanted, compiled.filter) }
  grid = Grid(wanted)
  expect error_of(grid, compiled.filter) <= max(1.0, 1.03 * error_of(grid, plain))

  // These are the report's three counts, and the plain filter is a choice if it fits.
  merged = emit(plain.coefficients)
  expect program.count_sums(merged) <= digits.unshared_sums(plain.coefficients)
  _ = firmware_for(plain.coefficients, processor) catch _ { return }
  expect compiled.firmware.additions() <= program.count_sums(merged)
}

test "every request gives a program or a refusal, however extreme" (seed: u16) {
  set_time_limit(120s)
  var rng = random.new(seed)
  for _ in 0..16 {
    (wanted, taps) = (extreme_request(edit rng), 1 + rng.below(14))
    processor = processor_of(32, [1, 8][rng.below(2)])
    expect answer_of(() => compile(wanted, taps, processor, 50)) is :program(_, _)
      | :refused(:too_wide(_))
  }
}

// More words, and less memory

test "with more words, a request that was met still is, and costs no more" (seed: u8) {
  set_time_limit(120s)
  var rng = random.new(seed)
  (wanted, taps, search_steps) = drawn_job(edit rng)
  words = 1 + rng.below(4)
  fewer = processor_of((17 + rng.below(6)).ceil_div(words), words)
  before = compile(wanted, taps, fewer, search_steps) catch _ { return }
  if not is_met(wanted, before.filter) { return }

  more = Processor { ..fewer, words: rng.between(words + 1, 8) }
  after = compile(wanted, taps, more, search_steps)
  expect is_met(wanted, after.filter) and after.firmware.additions() <= before.firmware.additions()
}

test "a program that fits the memory is left as it was, and one that doesn't gives way" (seed: u8) {
  set_time_limit(120s)
  var rng = random.new(seed)
  (wanted, taps, search_steps) = drawn_job(edit rng)
  processor = [processor_of(32), processor_of(20), processor_of(8, 4)][rng.below(3)]
  before = compile(wanted, taps, processor, search_steps) catch :too_wide(_) { return }
  delays = listed_delays(before.firmware)
  just_enough = Processor { ..processor, memory: delays }
  expect answer_of(() => compile(wanted, taps, just_enough, search_steps))
    == :program(before.filter, before.plain_rounding)
  if delays == 0 { return }

  smaller = Processor { ..processor, memory: delays - 1 }
  after = compile(wanted, taps, smaller, search_steps) catch :too_big(memory_words) {
    expect memory_words == delays
    return
  }

  expect listed_delays(after.firmware) < delays
  expect is_met(wanted, after.filter) == is_met(wanted, before.filter)
}

// What a refusal names

test "a refusal names the narrowest word that would do" {
  wanted = low_pass()
  needed = answer_of(() => compile(wanted, 15, processor_of(12), steps)).named_word()
    else panic("it's refused")
  expect needed > 12
  expect compile(wanted, 15, processor_of(needed - 1), steps) fails :too_wide(_)

  compiled = compile(wanted, 15, processor_of(needed), steps)
  expect compiled.firmware.widths.max() == needed and is_met(wanted, compiled.filter)
}

test "a refusal names the narrowest word that would do with that many words" (seed: u8) {
  set_time_limit(120s)
  var rng = random.new(seed)
  (wanted, taps, search_steps) = drawn_job(edit rng)
  words = 2 + rng.below(3)
  needed = answer_of(() => compile(wanted, taps, processor_of(1, words), search_steps)).named_word()
    else return  // Silence fits any word.
  expect compile(wanted, taps, processor_of(needed, words), search_steps) succeeds
  expect answer_of(() => compile(wanted, taps, processor_of(needed - 1, words), search_steps))
    == :refused(:too_wide(needed))
}

test "with little memory, a refusal still names just the narrowest word that would do" (seed: u8) {
  set_time_limit(120s)
  var rng = random.new(seed)
  (wanted, taps, search_steps) = drawn_job(edit rng)
  (words, memory) = (1 + rng.below(4), rng.below(24))
  answer = answer_of(() => compile(wanted, taps, processor_of(1, words, memory), search_steps))
  match answer {
    :refused(:too_wide(bits)) if bits <= 32 => {
      expect compile(wanted, taps, processor_of(bits, words, memory), search_steps) succeeds
      expect compile(wanted, taps, processor_of(bits - 1, words, memory), search_steps) fails _
    }
    :refused(:too_wide_and_big(least)) => {
      widest = processor_of(32, words, memory)
      expect answer_of(() => compile(wanted, taps, widest, search_steps))
          is :refused(:too_big(needed))
        and memory < least <= needed
    }
    else => panic("these filters need words of 2 to 32 bits")
  }
}

test "a refusal skips a word whose filters need too much memory, and names none if all do" {
  long = Filter { coefficients: [1, 0, 0, 1], scale_bits: 1 }
  wide = Filter { coefficients: [1023, 1], scale_bits: 10 }
  found = shortlist_of([long, wide])
  answers = [3, 2, 1, 0].map(memory => answer_of(() => {
    decide(Contest.without_spares(found), processor_of(12, 1, memory))
  }))

  expected: List<Refusal> = [:too_wide(13), :too_wide(22), :too_wide(22), :too_wide_and_big(1)]
  expect answers == expected.map(refused => Answer.refused(refused))

  widest = Contest.without_spares(shortlist_of([needs_33_bits]))
  expect decide(widest, processor_of(32, memory: 0)) fails :too_wide(33)
}
