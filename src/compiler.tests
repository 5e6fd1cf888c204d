import random
import ./digits
import ./helpers { firmware_for }
import ./listing
import ./response { Grid, ScaleBits }
import ./shortlist { error_of }

const twelve_bits = Processor { input: InputRange { low: -2048, high: 2047 }, word_bits: 32 }
const steps = 2000

fn low_pass() -> Request { request.parse(1000, ["0-100"], ["220-500:35"]) }

fn is_met(wanted: Request, filter: Filter) -> Bool {
  response.are_all_met(response.measure(wanted, filter))
}

test "a request is met, with any number of taps that's enough" {
  compiled = compile(low_pass(), each(none, 16, 19), twelve_bits, steps)
  expect is_met(low_pass(), compiled.filter)
}

test "too few taps give a shortfall that's close to the least possible" {
  compiled = compile(low_pass(), 7, twelve_bits, steps)
  expect not is_met(low_pass(), compiled.filter)
  expect error_of(Grid(low_pass()), compiled.filter) < design.design(low_pass(), 7).error * 1.04
}

fn bits_asked_for(processor: Processor) -> Int? {
  _ = compile(low_pass(), 15, processor, steps) catch :too_wide(word_bits) { return word_bits }

  none
}

test "a refusal names the narrowest word that would do" {
  needed = bits_asked_for(Processor { ..twelve_bits, word_bits: 12 }) else panic("it's refused")
  expect needed > 12
  expect compile(
    low_pass(),
    15,
    Processor { ..twelve_bits, word_bits: needed - 1 },
    steps,
  ) fails :too_wide(_)

  compiled = compile(low_pass(), 15, Processor { ..twelve_bits, word_bits: needed }, steps)
  expect compiled.firmware.widths.max() == needed and is_met(low_pass(), compiled.filter)
}

test "the cheapest filter that fits is chosen" {
  wide = Filter { coefficients: [1024, 1], scale_bits: 0 }
  dear = Filter { coefficients: [7, 1], scale_bits: 0 }
  narrow = Filter { coefficients: [2, 1], scale_bits: 0 }
  expect cheapest_that_fits([dear, wide], twelve_bits).0 == wide
  expect cheapest_that_fits([dear, wide], Processor { ..twelve_bits, word_bits: 16 }).0 == dear
  expect cheapest_that_fits([wide, narrow, dear], twelve_bits).0 == narrow
}

test "the search saves additions over rounding, and with no steps, rounding is what's left" {
  searched = compile(low_pass(), 19, twelve_bits, steps)
  unsearched = compile(low_pass(), 19, twelve_bits, 0)
  expect unsearched.filter == unsearched.plain_rounding
    and searched.plain_rounding == unsearched.plain_rounding
  expect searched.firmware.additions() < unsearched.firmware.additions()
}

// Its bands may be single frequencies, be at either end, or ask for the impossible.
fn odd_request(edit rng: random.Rng) -> Request {
  edge = [0, 1, 100, 300][rng.below(4)]
  (low, high) = ("0-{edge}", "{[edge + 1, edge + 150, 500][rng.below(3)]}-500")
  (kept, suppressed) = if rng.chance(0.5) { (low, high) } else { (high, low) }
  (ripple, suppression) = ([0.0001, 1.0, 20.0][rng.below(3)], [0.0001, 25.0, 200.0][rng.below(3)])
  request.parse(1000, ["{kept}:{ripple}"], ["{suppressed}:{suppression}"])
}

test "neither the search nor a narrow word gives up the response, for any request" (seed: u16) {
  set_time_limit(120s)
  var rng = random.new(seed)
  (wanted, taps) = (odd_request(edit rng), 1 + rng.below(8))
  roomy = Processor { input: InputRange { low: 0, high: 1 }, word_bits: 32 }
  processor = Processor { ..roomy, word_bits: [4, 10, 32][rng.below(3)] }
  compiled = compile(wanted, taps, processor, 200) catch :too_wide(word_bits) {
    expect word_bits > processor.word_bits
    return
  }

  plain = compiled.plain_rounding
  if is_met(wanted, plain) { expect is_met(wanted, compiled.filter) }
  grid = Grid(wanted)
  expect error_of(grid, compiled.filter) <= max(1.0, 1.03 * error_of(grid, plain))

  // These are the report's three counts, and the plain filter is a choice if it fits.
  merged = emit(plain.coefficients)
  expect program.count_sums(merged) <= digits.unshared_sums(plain.coefficients)
  _ = firmware_for(plain.coefficients, processor) catch _ { return }
  expect compiled.firmware.additions() <= program.count_sums(merged)
}

// Its tolerances are near the limits, and its deep band is a hair from its kept one or from an end
// of the spectrum. Floats can hardly design for these.
fn extreme_request(edit rng: random.Rng) -> Request {
  hair = 2000.0 * 10.0.pow(-8.0 - 6.0 * rng.float())
  kept = [0.0, 2000.0, 100.0 + 1800.0 * rng.float()][rng.below(3)]
  beside = if kept > 1000.0 { kept - hair } else { kept + hair }
  suppressed = [beside, hair, 2000.0 - hair][rng.below(3)]
  (ripple, suppression) = ([0.0001, 0.5, 20.0][rng.below(3)], [180, 190, 200][rng.below(3)])
  request.parse(4000, ["{kept.to_fixed(20)}:{ripple}"], ["{suppressed.to_fixed(20)}:{suppression}"])
}

test "every request gives a program or a refusal, however extreme" (seed: u16) {
  set_time_limit(120s)
  var rng = random.new(seed)
  for _ in 0..16 {
    (wanted, taps) = (extreme_request(edit rng), 1 + rng.below(14))
    processor = with_words(32, [1, 8][rng.below(2)])
    expect answer_of(() => compile(wanted, taps, processor, 50)) is :program(_, _)
      | :refused(:too_wide(_))
  }
}

test "a narrow notch is as deep in its middle as it's said to be" {
  wanted = request.parse(4000, ["0"], ["699.95-700.05:160"])
  one_bit = Processor { input: InputRange { low: 0, high: 1 }, word_bits: 32 }
  compiled = compile(wanted, 5, one_bit, 0)
  middle = request.parse(4000, ["0"], ["700:160"])
  expect is_met(middle, compiled.filter) or not is_met(wanted, compiled.filter)
}

test "a chosen length isn't far longer than one that meets a shallow request" {
  wanted = request.parse(4000, ["0-1000:0.01"], ["1040-2000:0.02"])
  expect is_met(wanted, compile(wanted, 9, twelve_bits, 0).filter)
  expect compile(wanted, none, twelve_bits, 0).filter.coefficients.size <= 11
}

test "the lengths start no later than any whose design meets the request" (seed: u8) {
  var rng = random.new(seed)
  (edge, gap) = (50 + rng.below(200), 120 + rng.below(100))
  ripple = [0.01, 0.5, 6.0, 20.0][rng.below(4)]
  suppression = [0.01, 0.1, 3.0, 20.0][rng.below(4)]
  wanted = request.parse(1000, ["0-{edge}:{ripple}"], ["{edge + gap}-500:{suppression}"])
  first = usual_lengths(wanted).min() else panic("there's a length")
  for taps in 1..first by 2 { expect design.design(wanted, taps).error > 1.0 }
}

test "an even number of taps doesn't silence a filter that keeps half the rate" {
  wanted = request.parse(1000, ["250-500"], ["0-100:30"])
  expect is_met(wanted, compile(wanted, 16, twelve_bits, steps).filter)
}

// All that the report, the files and the exit code are made from.
type Answer = program(filter: Filter, plain_rounding: Filter) | refused(Refusal)

fn answer_of(attempt: fn() -> Compiled fails Refusal) -> Answer {
  compiled = attempt() catch refused { return :refused(refused) }
  :program(compiled.filter, compiled.plain_rounding)
}

fn Answer.meets(self, wanted: Request) -> Bool {
  self is :program(filter, _) and is_met(wanted, filter)
}

fn with_word(word_bits: firmware.WordBits) -> Processor { Processor { ..twelve_bits, word_bits } }

// It takes few taps, and may keep frequencies at or near half the rate.
fn short_request(edit rng: random.Rng) -> Request {
  edge = 50 + rng.below(150)
  (low, high) = ("0-{edge}", "{edge + 150 + rng.below(80)}-{[440, 490, 500][rng.below(3)]}")
  (kept, suppressed) = if rng.chance(0.3) { (low, high) } else { (high, low) }
  (ripple, suppression) = ([0.5, 3.0][rng.below(2)], 10 + rng.below(20))
  request.parse(1000, ["{kept}:{ripple}"], ["{suppressed}:{suppression}"])
}

// In the README's words: the first usual length below `taps` that meets the request by itself.
fn first_met_below(wanted: Request, taps: Taps, search_steps: Size) -> Shortlist? {
  // Finding the usual lengths is slow for a request that's out of reach.
  odd_counts = List.filled_by(taps / 2, at => Taps(2 * at + 1))
  if not odd_counts.any(count => Shortlist(wanted, [count], search_steps).is_met) { return none }

  for count in usual_lengths(wanted).sorted() {
    if count >= taps { break }
    alone = Shortlist(wanted, [count], search_steps)
    if alone.is_met { return alone }
  }

  none
}

test "an even length that falls short gives way to one fewer, just if that's closer" (seed: u16) {
  set_time_limit(120s)
  var rng = random.new(seed)
  wanted = if rng.chance(0.3) { odd_request(edit rng) } else { short_request(edit rng) }
  (taps, processor) = (2 + 2 * rng.below(6), with_word([14, 18, 32][rng.below(3)]))
  (even, odd) = (Shortlist(wanted, [taps], 0), Shortlist(wanted, [taps - 1], 0))
  closer = if even.least_error > 1.0 and odd.least_error < even.least_error { odd } else { even }

  // Both give way to a usual length that meets the request.
  shorter = first_met_below(wanted, taps - 1, 0)
  expected = if closer.is_met { closer } else { shorter else closer }
  expected_odd = if odd.is_met { odd } else { shorter else odd }
  expect answer_of(() => compile(wanted, taps, processor, 0))
    == answer_of(() => choose(expected, processor))
  expect answer_of(() => compile(wanted, taps - 1, processor, 0))
    == answer_of(() => choose(expected_odd, processor))
}

// A few taps can meet it, but only if they're rounded just so, and more often can't.
fn deep_notch(edit rng: random.Rng) -> Request {
  request.parse(4000, ["0:6"], ["{F64(3000 + rng.below(16_000)) / 10.0}:{160 + rng.below(41)}"])
}

// Every filter fits it.
fn roomiest() -> Processor { with_words(32, 8) }

test "more taps never fall short where a usual length below them meets the request" (seed: u8) {
  set_time_limit(120s)
  var rng = random.new(seed)
  wanted = if rng.chance(0.8) { deep_notch(edit rng) } else { short_request(edit rng) }
  (taps, search_steps) = (4 + rng.below(16), [0, 200][rng.below(2)])
  if is_met(wanted, compile(wanted, taps, roomiest(), search_steps).filter) { return }

  for fewer in usual_lengths(wanted).filter(count => count < taps) {
    expect not is_met(wanted, compile(wanted, fewer, roomiest(), search_steps).filter)
  }
}

test "a shortfall gives way to the first usual length below that's met, even to be refused" (
  seed: u8,
) {
  set_time_limit(120s)
  var rng = random.new(seed)
  (wanted, taps, search_steps) = (deep_notch(edit rng), 1 + rng.below(20), [0, 200][rng.below(2)])
  processor = [roomiest(), twelve_bits, with_word(20)][rng.below(3)]
  var tried = Shortlist(wanted, [taps], search_steps)
  if taps % 2 == 0 and not tried.is_met {
    tried = even_or_odd(tried, Shortlist(wanted, [taps - 1], search_steps))
  }

  expected = if tried.is_met {
    tried
  } else {
    first_met_below(wanted, taps, search_steps) else tried
  }

  expect answer_of(() => compile(wanted, taps, processor, search_steps))
    == answer_of(() => choose(expected, processor))
}

test "the usual lengths are odd and in order, and a limit only cuts them short" (seed: u8) {
  set_time_limit(120s)
  var rng = random.new(seed)
  wanted = if rng.chance(0.3) { deep_notch(edit rng) } else { short_request(edit rng) }
  (all, most) = (usual_lengths(wanted), rng.between(-1, 20))
  expect all.is_sorted() and all.all(count => count % 2 == 1)
  expect usual_lengths(wanted, most) == all.filter(count => count <= most)
}

test "a request that's far out of reach may give silence" {
  wanted = request.parse(4000, ["0-400"], ["450-2000:100"])
  expect compile(wanted, each(7, 8), twelve_bits, steps).filter.coefficients == [0]
}

// Only the sum of a filter's coefficients matters to this request.
fn keep_zero() -> Request { request.parse(1000, ["0"], []) }

// Its filters need from 12 to 21 bits. Any of them may meet `keep_zero`, whatever they cost, as
// happens on rare requests when the search does better than rounding.
fn made_up_shortlist(edit rng: random.Rng) -> Shortlist {
  var filters = List<Filter>()
  for _ in 0..=rng.below(3) {
    (scale_bits, second) = (rng.below(7), rng.below(12))
    sum = (1 << scale_bits) * if rng.chance(0.4) { 1 } else { 3 }
    filters.push(Filter { coefficients: [sum - second, second], scale_bits })
  }

  is_enough = filters.all(filter => is_met(keep_zero(), filter))
  least_error = if is_enough { 0.5 } else { [1.01, 1.02][rng.below(2)] }
  Shortlist.of(keep_zero(), filters, filters[0], least_error)
}

test "a filter that meets the request beats a cheaper and narrower one that doesn't" {
  short = Filter { coefficients: [2], scale_bits: 0 }
  met = Filter { coefficients: [7, 1], scale_bits: 3 }
  found = Shortlist.of(keep_zero(), [short, met], short, 1.01)
  expect choose(found, twelve_bits).filter == met
  expect choose(found, with_word(each(12, 13, 14))) fails :too_wide(15)
}

// Takes the answers for words of 12 bits and up, as far as a program or the word just before one.
fn expect_refusals_name_narrowest_word(answers: [Answer]) {
  narrowest = answers.find_where(answer => answer is :program(_, _)) else answers.size
  for answer in answers {
    if answer is :refused(:too_wide(word_bits)) { expect word_bits == 12 + narrowest }
  }
}

test "no word makes the choice of two lengths give up the response, or misname a word" (seed: u16) {
  var rng = random.new(seed)
  (wanted, even, odd) = (keep_zero(), made_up_shortlist(edit rng), made_up_shortlist(edit rng))
  processors = List.filled_by(10, at => with_word(12 + at))
  evens = processors.map(processor => answer_of(() => choose(even, processor)))
  odds = processors.map(processor => answer_of(() => choose(odd, processor)))
  var answers = List<Answer>()
  for at, processor in processors {
    if evens.any(one => one.meets(wanted)) {
      expect even.is_met and (evens[at].meets(wanted) or evens[at] is :refused(:too_wide(_)))
      answers.push(evens[at])
      continue
    }

    answer = answer_of(() => choose(even_or_odd(even, odd), processor))
    is_odd_better = odd.least_error < even.least_error or odds.any(one => one.meets(wanted))
    expect answer == if is_odd_better { odds[at] } else { evens[at] }
    answers.push(answer)
  }

  expect_refusals_name_narrowest_word(answers)
}

// The spare lengths, as far as a short request can reach.
const first_spares = [3, 5, 7, 9, 11, 13, 15, 17, 21, 25, 29, 33, 41, 49, 57, 65]

fn Answer.word_bits(self) -> Int? {
  if self is :refused(:too_wide(bits)) { bits } else { none }
}

test "a request is refused only if no spare length meets it and fits" (seed: u8) {
  set_time_limit(120s)
  var rng = random.new(seed)
  (wanted, search_steps) = (short_request(edit rng), [0, 200][rng.below(2)])
  usual = Shortlist(wanted, usual_lengths(wanted), search_steps)
  usual_bits = answer_of(() => choose(usual, with_word(1))).word_bits() else panic("it's refused")
  processor = with_word(usual_bits - [0, 1, 1, 2][rng.below(4)])

  shortest = design.fewest_taps(wanted, 1.0)
  var cheapest: ((Int, Int), Answer)? = none, narrowest = usual_bits
  for taps in first_spares.filter(taps => shortest <= taps <= 3 * shortest) {
    spare = Shortlist(wanted, [taps], search_steps)
    for bits in 12..usual_bits {
      compiled = choose(spare, with_word(bits)) catch _ { continue }
      if not is_met(wanted, compiled.filter) { continue }
      narrowest = min(narrowest, bits)
      price: (Int, Int) = (compiled.firmware.additions(), compiled.firmware.widths.sum())
      if bits != processor.word_bits or (cheapest is some((least, _)) and least <= price) {
        continue
      }

      cheapest = (price, :program(compiled.filter, compiled.plain_rounding))
    }
  }

  expected = if processor.word_bits == usual_bits {
    answer_of(() => choose(usual, processor))
  } else if cheapest is some((_, answer)) {
    answer
  } else {
    Answer.refused(:too_wide(narrowest))
  }

  expect answer_of(() => compile(wanted, none, processor, search_steps)) == expected
}

test spare_lengths {
  1   => [3]
  3   => [3, 5, 7, 9]
  11  => [11, 13, 15, 17, 21, 25, 29, 33]
  35  => [41, 49, 57, 65, 81, 97]
  107 => [113, 129, 161, 193, 225, 257, 321]
  323 => [385, 449, 511]
  511 => [511]
}

// Its one filter meets `keep_zero`, and needs 33 bits.
fn too_wide() -> Shortlist {
  filter = Filter { coefficients: [(1 << 21) - 1, 1], scale_bits: 21 }
  Shortlist.of(keep_zero(), [filter], filter, 0.5)
}

test "the cheapest spare that meets the request is taken, and never one that doesn't" (seed: u16) {
  var rng = random.new(seed)
  (wanted, usual, usual_bits) = (keep_zero(), too_wide(), 13 + rng.below(9))
  spares = List.filled_by(rng.below(4), _ => made_up_shortlist(edit rng))
  var answers = List<Answer>()
  for bits in 12..usual_bits {
    var cheapest: ((Int, Int), Answer)? = none
    for spare in spares {
      compiled = choose(spare, with_word(bits)) catch _ { continue }
      price: (Int, Int) = (compiled.firmware.additions(), compiled.firmware.widths.sum())
      if cheapest is some((least, _)) and least <= price { continue }
      if is_met(wanted, compiled.filter) {
        cheapest = (price, :program(compiled.filter, compiled.plain_rounding))
      }
    }

    answer = answer_of(() => Contest.with_spares(usual, usual_bits, spares).choose(with_word(bits)))

    if cheapest is some((_, expected)) {
      expect answer == expected
    } else {
      expect answer is :refused(:too_wide(_))
    }

    answers.push(answer)
  }

  expect_refusals_name_narrowest_word(answers)
}

test "a tie between spares goes to the fewest bits, and then to the shorter length" {
  (wanted, usual) = (keep_zero(), too_wide())
  wide = Filter { coefficients: [2, -1], scale_bits: 0 }
  narrow = Filter { coefficients: [1, 1], scale_bits: 1 }
  spares = [(wide, wide), (narrow, narrow), (narrow, wide)].map(((filter, plain_rounding)) => {
    Shortlist.of(wanted, [filter], plain_rounding, 0.5)
  })

  expect answer_of(() => Contest.with_spares(usual, 33, spares).choose(twelve_bits))
    == :program(narrow, narrow)
}

fn with_words(word_bits: firmware.WordBits, words: firmware.WordCount) -> Processor {
  Processor { ..twelve_bits, word_bits, words }
}

test "the filter with the fewest additions of words is chosen, even if it has more sums" {
  wide = Filter { coefficients: [1024, 1, 1024], scale_bits: 0 }
  narrow = Filter { coefficients: [1, 1, 1, 1], scale_bits: 0 }
  expect cheapest_that_fits([narrow, wide], with_words(32, 2)).0 == wide
  expect cheapest_that_fits([wide, narrow], with_words(16, 2)).0 == narrow
  expect cheapest_that_fits([wide, narrow], with_words(4, 3)) fails :too_wide(5)
}

fn only(coefficients: [digits.Coefficient], scale_bits: ScaleBits) -> Shortlist {
  filter = Filter { coefficients, scale_bits }
  Shortlist.of(keep_zero(), [filter], filter, 0.5)
}

test "a usual length wins a tie with a spare, but not against fewer bits" {
  (narrow, twin, wide) = (only([3, 1], 2), only([3, 1, 0], 2), only([7, 1], 3))
  expect Contest.with_spares(narrow, 15, [twin]).choose(with_words(8, 2)).filter
    == narrow.plain_rounding
  expect Contest.with_spares(twin, 15, [narrow]).choose(with_words(8, 2)).filter
    == twin.plain_rounding
  expect Contest.with_spares(wide, 15, [narrow]).choose(with_words(8, 2)).filter
    == narrow.plain_rounding
}

test "a usual length that falls short isn't taken because a spare that doesn't is too wide" {
  short = only([2], 0)
  both = Contest.with_spares(short, 13, [too_wide()])
  expect both.choose(with_words(8, 5)).filter == too_wide().plain_rounding
  expect both.choose(with_words(8, 3)) fails :too_wide(11)

  // In 13 bits the spares aren't tried, so that's the narrowest word that gives a program.
  expect both.choose(with_words(8, 2)) fails :too_wide(13)

  neither = Contest.with_spares(short, 13, [only([0], 0)])
  expect neither.choose(with_words(8, 2)).filter == short.plain_rounding
}

// It may have no number of taps, or too few.
fn drawn_job(edit rng: random.Rng) -> (Request, Taps?, Size) {
  taps = if rng.chance(0.3) { none } else { Taps.of(3 + rng.below(10)) }
  (short_request(edit rng), taps, [0, 200][rng.below(2)])
}

test "with more words, a request that was met still is, and costs no more" (seed: u8) {
  set_time_limit(120s)
  var rng = random.new(seed)
  (wanted, taps, search_steps) = drawn_job(edit rng)
  words = 1 + rng.below(4)
  fewer = with_words((17 + rng.below(6)).ceil_div(words), words)
  before = compile(wanted, taps, fewer, search_steps) catch _ { return }
  if not is_met(wanted, before.filter) { return }

  more = Processor { ..fewer, words: rng.between(words + 1, 8) }
  after = compile(wanted, taps, more, search_steps)
  expect is_met(wanted, after.filter) and after.firmware.additions() <= before.firmware.additions()
}

test "a refusal names the narrowest word that would do with that many words" (seed: u8) {
  set_time_limit(120s)
  var rng = random.new(seed)
  (wanted, taps, search_steps) = drawn_job(edit rng)
  words = 2 + rng.below(3)
  needed = answer_of(() => compile(wanted, taps, with_words(1, words), search_steps)).word_bits()
    else return  // Silence fits any word.
  expect compile(wanted, taps, with_words(needed, words), search_steps) succeeds
  expect answer_of(() => compile(wanted, taps, with_words(needed - 1, words), search_steps))
    == :refused(:too_wide(needed))
}

fn with_memory(processor: Processor, memory: firmware.MemoryWords) -> Processor {
  Processor { ..processor, memory }
}

test "a filter that needs too much memory is passed over, and one that's too wide isn't named" {
  long = Filter { coefficients: [1, 0, 0, 1], scale_bits: 0 }
  dear = Filter { coefficients: [7, 0, 1], scale_bits: 0 }
  wide = Filter { coefficients: [1024, 1], scale_bits: 0 }
  filters = each([long, dear, wide], [wide, dear, long])
  expect cheapest_that_fits(filters, with_memory(with_word(16), 3)).0 == long
  expect cheapest_that_fits(filters, with_memory(with_word(16), 2)).0 == dear
  expect cheapest_that_fits(filters, with_memory(with_word(16), each(0, 1))) fails :too_big(2)
}

test "the response isn't given up to fit the memory" {
  (short, met) = (only([2], 0), only([7, 1], 3))
  processor = with_memory(with_words(8, 2), 0)
  found = Shortlist.of(
    keep_zero(),
    [short.plain_rounding, met.plain_rounding],
    short.plain_rounding,
    1.01,
  )
  expect choose(found, processor) fails :too_big(2)
  expect Contest.with_spares(short, 13, [met]).choose(processor) fails :too_big(2)
}

// The choice in the README's words, with the memory counted in each listing. It's none if all of
// the filters are too wide.
fn plain_choice(shortlists: [Shortlist], processor: Processor, memory: Int) -> Answer? {
  var fitting = List<((Int, Int), Answer)>(), memories = List<Int>()
  for found in shortlists {
    for filter in found.filters {
      built = firmware_for(filter.coefficients, processor) catch _ { continue }
      memories.push(listed_delays(built))
      price: (Int, Int) = (built.additions(), built.widths.sum())
      if listed_delays(built) <= memory {
        fitting.push((price, :program(filter, found.plain_rounding)))
      }
    }
  }

  if fitting.min_by(((price, _)) => price) is some((_, answer)) { return answer }
  Answer.refused(:too_big(try memories.min()))
}

fn listed_delays(built: Firmware) -> Int { listing.listing(built, 0).count(" = delay ") }

test "the cheapest rival in the memory is chosen, or the least memory is named" (seed: u16) {
  var rng = random.new(seed)
  shortlists = List.filled_by(1 + rng.below(3), _ => {
    filters = List.filled_by(1 + rng.below(3), _ => made_up_filter(edit rng))
    Shortlist.of(keep_zero(), filters, filters[0], 0.5)
  })

  (processor, memory) = (with_words(6 + rng.below(10), 1 + rng.below(3)), rng.below(8))
  answer = answer_of(() => cheapest_of(shortlists, with_memory(processor, memory)))
  expect answer
    == (plain_choice(shortlists, processor, memory)
      else answer_of(() => cheapest_of(shortlists, processor)))
}

// It meets `keep_zero`. Many of these cost the same, and differ in memory.
fn made_up_filter(edit rng: random.Rng) -> Filter {
  (scale_bits, last) = (rng.below(7), 1 + rng.below(12))
  gap = List.filled(rng.below(4), digits.Coefficient(0))
  Filter { coefficients: [(1 << scale_bits) - last] + gap + [last], scale_bits }
}

test "a program that fits the memory is left as it was, and one that doesn't gives way" (seed: u8) {
  set_time_limit(120s)
  var rng = random.new(seed)
  (wanted, taps, search_steps) = drawn_job(edit rng)
  processor = [with_words(32, 1), with_words(20, 1), with_words(8, 4)][rng.below(3)]
  before = compile(wanted, taps, processor, search_steps) catch :too_wide(_) { return }
  delays = listed_delays(before.firmware)
  expect answer_of(() => compile(wanted, taps, with_memory(processor, delays), search_steps))
    == :program(before.filter, before.plain_rounding)
  if delays == 0 { return }

  smaller = with_memory(processor, delays - 1)
  after = compile(wanted, taps, smaller, search_steps) catch :too_big(memory_words) {
    expect memory_words == delays
    return
  }

  expect listed_delays(after.firmware) < delays
  expect is_met(wanted, after.filter) == is_met(wanted, before.filter)
}

test "a refusal skips a word whose filters need too much memory, and names none if all do" {
  long = Filter { coefficients: [1, 0, 0, 1], scale_bits: 1 }
  wide = Filter { coefficients: [1023, 1], scale_bits: 10 }
  found = Shortlist.of(keep_zero(), [long, wide], long, 0.5)
  answers = [3, 2, 1, 0].map(memory => answer_of(() => {
    decide(Contest { found }, with_memory(with_word(12), memory))
  }))

  expect answers == [Refusal.too_wide(13), :too_wide(22), :too_wide(22), :too_wide_and_big(1)].map(
    one => Answer.refused(one)
  )

  widest = Contest { found: too_wide() }
  expect decide(widest, with_memory(twelve_bits, 0)) fails :too_wide(33)
}

test "with little memory, a refusal still names just the narrowest word that would do" (seed: u8) {
  set_time_limit(120s)
  var rng = random.new(seed)
  (wanted, taps, search_steps) = drawn_job(edit rng)
  (words, memory) = (1 + rng.below(4), rng.below(24))
  answer =
    answer_of(() => compile(wanted, taps, with_memory(with_words(1, words), memory), search_steps))
  match answer {
    :refused(:too_wide(bits)) if bits <= 32 => {
      (named, narrower) = (with_words(bits, words), with_words(bits - 1, words))
      expect compile(wanted, taps, with_memory(named, memory), search_steps) succeeds
      expect compile(wanted, taps, with_memory(narrower, memory), search_steps) fails _
    }
    :refused(:too_wide_and_big(least)) => {
      widest = with_memory(with_words(32, words), memory)
      expect answer_of(() => compile(wanted, taps, widest, search_steps))
          is :refused(:too_big(needed))
        and memory < least <= needed
    }
    else => panic("these filters need words of 2 to 32 bits")
  }
}
