import random
import ./choice { choose }
import ./compiler { compile }
import ./compiler_helpers {
  Answer, answer_of, is_met, keep_zero, needs_33_bits, odd_request, plain_choice, processor_of,
  short_request, shortlist_of,
}
import ./response { Filter }

// A few taps can meet it, but only if they're rounded just so, and more often can't.
fn deep_notch(edit rng: random.Rng) -> Request {
  request.parse(4000, ["0:6"], ["{F64(3000 + rng.below(16_000)) / 10.0}:{160 + rng.below(41)}"])
}

// Its filters need from 12 to 21 bits. Any of them may meet `keep_zero`, whatever they cost, as
// happens on rare requests when the search does better than rounding.
fn made_up_shortlist(edit rng: random.Rng) -> Shortlist {
  var filters = List<Filter>()
  for _ in 0..=rng.below(3) {
    (scale_bits, second) = (rng.below(7), rng.below(12))
    sum = (1 << scale_bits) * if rng.chance(0.4) { 1 } else { 3 }
    filters.push(Filter { coefficients: [sum - second, second], scale_bits })
  }

  is_enough = filters.all(filter => is_met(keep_zero(), filter))
  least_error = if is_enough { 0.5 } else { [1.01, 1.02][rng.below(2)] }
  shortlist_of(filters, least_error)
}

fn Answer.meets(self, wanted: Request) -> Bool {
  self is :program(filter, _) and is_met(wanted, filter)
}

// Takes the answers for words of 12 bits and up, as far as a program or the word just before one.
fn expect_refusals_name_narrowest_word(answers: [Answer]) {
  narrowest = answers.find_where(answer => answer is :program(_, _)) else answers.size
  for answer in answers {
    if answer is :refused(:too_wide(word_bits)) { expect word_bits == 12 + narrowest }
  }
}

// The usual lengths

test "the usual lengths are odd and in order, and a limit only cuts them short" (seed: u8) {
  set_time_limit(120s)
  var rng = random.new(seed)
  wanted = if rng.chance(0.3) { deep_notch(edit rng) } else { short_request(edit rng) }
  (all, most) = (usual_lengths(wanted), rng.between(-1, 20))
  expect all.is_sorted() and all.all(count => count % 2 == 1)
  expect usual_lengths(wanted, most) == all.filter(count => count <= most)
}

test "the lengths start no later than any whose design meets the request" (seed: u8) {
  var rng = random.new(seed)
  (edge, gap) = (50 + rng.below(200), 120 + rng.below(100))
  ripple = [0.01, 0.5, 6.0, 20.0][rng.below(4)]
  suppression = [0.01, 0.1, 3.0, 20.0][rng.below(4)]
  wanted = request.parse(1000, ["0-{edge}:{ripple}"], ["{edge + gap}-500:{suppression}"])
  first = usual_lengths(wanted).min() else panic("there's a length")
  for taps in 1..first by 2 { expect design.design(wanted, taps).error > 1.0 }
}

test "a chosen length isn't far longer than one that meets a shallow request" {
  wanted = request.parse(4000, ["0-1000:0.01"], ["1040-2000:0.02"])
  expect is_met(wanted, compile(wanted, 9, processor_of(32), 0).filter)
  expect compile(wanted, none, processor_of(32), 0).filter.coefficients.size <= 11
}

// Which length answers a number of taps

// The rule in the README's words.
fn plain_shortlist_for(wanted: Request, taps: Taps, search_steps: Size) -> Shortlist {
  var closest = Shortlist(wanted, [taps], search_steps)
  if closest.is_met { return closest }
  if taps % 2 == 0 {
    odd = Shortlist(wanted, [taps - 1], search_steps)
    if odd.is_met { return odd }
    if odd.least_error < closest.least_error { closest = odd }
  }

  // Finding the usual lengths is slow for a request that's out of reach.
  odd_counts = List.filled_by(taps / 2, at => Taps(2 * at + 1))
  if not odd_counts.any(count => Shortlist(wanted, [count], search_steps).is_met) { return closest }

  for count in usual_lengths(wanted).sorted() {
    if count >= taps { break }
    alone = Shortlist(wanted, [count], search_steps)
    if alone.is_met { return alone }
  }

  closest
}

test "an even number of taps doesn't silence a filter that keeps half the rate" {
  wanted = request.parse(1000, ["250-500"], ["0-100:30"])
  expect is_met(wanted, compile(wanted, 16, processor_of(32), 2000).filter)
}

test "an even length that falls short gives way to one fewer, just if that's closer" (seed: u16) {
  set_time_limit(120s)
  var rng = random.new(seed)
  wanted = if rng.chance(0.3) { odd_request(edit rng) } else { short_request(edit rng) }
  (taps, processor) = (2 + 2 * rng.below(6), processor_of([14, 18, 32][rng.below(3)]))
  for count in [taps, taps - 1] {
    found = plain_shortlist_for(wanted, count, 0)
    expect answer_of(() => compile(wanted, count, processor, 0))
      == answer_of(() => choose(found, processor))

    // With no search, the least error alone says whether a length meets the request.
    expect found.is_met == (found.least_error <= 1.0)
  }
}

test "no word makes the choice of two lengths give up the response, or misname a word" (seed: u16) {
  var rng = random.new(seed)
  (wanted, even, odd) = (keep_zero(), made_up_shortlist(edit rng), made_up_shortlist(edit rng))
  processors = List.filled_by(10, at => processor_of(12 + at))
  evens = processors.map(processor => answer_of(() => choose(even, processor)))
  odds = processors.map(processor => answer_of(() => choose(odd, processor)))
  var answers = List<Answer>()
  for at, processor in processors {
    if evens.any(one => one.meets(wanted)) {
      expect even.is_met and (evens[at].meets(wanted) or evens[at] is :refused(:too_wide(_)))
      answers.push(evens[at])
      continue
    }

    answer = answer_of(() => choose(even_or_odd(even, odd), processor))
    is_odd_better = odd.least_error < even.least_error or odds.any(one => one.meets(wanted))
    expect answer == if is_odd_better { odds[at] } else { evens[at] }
    answers.push(answer)
  }

  expect_refusals_name_narrowest_word(answers)
}

test "a shortfall gives way to the first usual length below that's met, even to be refused" (
  seed: u8,
) {
  set_time_limit(120s)
  var rng = random.new(seed)
  (wanted, taps, search_steps) = (deep_notch(edit rng), 1 + rng.below(20), [0, 200][rng.below(2)])
  processor = [processor_of(32, 8), processor_of(32), processor_of(20)][rng.below(3)]
  found = plain_shortlist_for(wanted, taps, search_steps)
  expect answer_of(() => compile(wanted, taps, processor, search_steps))
    == answer_of(() => choose(found, processor))
}

test "more taps never fall short where a usual length below them meets the request" (seed: u8) {
  set_time_limit(120s)
  var rng = random.new(seed)
  wanted = if rng.chance(0.8) { deep_notch(edit rng) } else { short_request(edit rng) }
  (taps, search_steps) = (4 + rng.below(16), [0, 200][rng.below(2)])
  if is_met(wanted, compile(wanted, taps, processor_of(32, 8), search_steps).filter) { return }

  for fewer in usual_lengths(wanted).filter(count => count < taps) {
    expect not is_met(wanted, compile(wanted, fewer, processor_of(32, 8), search_steps).filter)
  }
}

// The spare lengths

// The spare lengths, as far as a short request can reach.
const first_spares = [3, 5, 7, 9, 11, 13, 15, 17, 21, 25, 29, 33, 41, 49, 57, 65]

// It measures their filters, in place of trusting what each shortlist says of itself.
fn meeting(wanted: Request, spares: [Shortlist]) -> List<Shortlist> {
  spares.filter(spare => spare.filters.any(filter => is_met(wanted, filter)))
}

test spare_lengths {
  1   => [3]
  3   => [3, 5, 7, 9]
  11  => [11, 13, 15, 17, 21, 25, 29, 33]
  35  => [41, 49, 57, 65, 81, 97]
  107 => [113, 129, 161, 193, 225, 257, 321]
  323 => [385, 449, 511]
  511 => [511]
}

test "a request is refused only if no spare length meets it and fits" (seed: u8) {
  set_time_limit(120s)
  var rng = random.new(seed)
  (wanted, search_steps) = (short_request(edit rng), [0, 200][rng.below(2)])
  usual = Shortlist(wanted, usual_lengths(wanted), search_steps)
  usual_bits =
    answer_of(() => choose(usual, processor_of(1))).named_word() else panic("it's refused")
  processor = processor_of(usual_bits - [0, 1, 1, 2][rng.below(4)])

  shortest = design.fewest_taps(wanted, 1.0)
  spares = first_spares
    .filter(taps => shortest <= taps <= 3 * shortest)
    .map(taps => Shortlist(wanted, [taps], search_steps))
  met = meeting(wanted, spares)
  var narrowest = 12
  while narrowest < usual_bits and plain_choice(met, processor_of(narrowest)) is none {
    narrowest += 1
  }

  expected = if processor.word_bits == usual_bits {
    answer_of(() => choose(usual, processor))
  } else {
    plain_choice(met, processor) else Answer.refused(:too_wide(narrowest))
  }

  expect answer_of(() => compile(wanted, none, processor, search_steps)) == expected
}

test "the cheapest spare that meets the request is taken, and never one that doesn't" (seed: u16) {
  var rng = random.new(seed)
  (wanted, usual, usual_bits) = (keep_zero(), shortlist_of([needs_33_bits]), 13 + rng.below(9))
  spares = List.filled_by(rng.below(4), _ => made_up_shortlist(edit rng))
  met = meeting(wanted, spares)
  var answers = List<Answer>()
  for bits in 12..usual_bits {
    answer =
      answer_of(() => Contest.with_spares(usual, usual_bits, spares).choose(processor_of(bits)))

    if plain_choice(met, processor_of(bits)) is some(expected) {
      expect answer == expected
    } else {
      expect answer is :refused(:too_wide(_))
    }

    answers.push(answer)
  }

  expect_refusals_name_narrowest_word(answers)
}

test "a tie between spares goes to the fewest bits, and then to the shorter length" {
  (wanted, usual) = (keep_zero(), shortlist_of([needs_33_bits]))
  wide = Filter { coefficients: [2, -1], scale_bits: 0 }
  narrow = Filter { coefficients: [1, 1], scale_bits: 1 }
  spares = [(wide, wide), (narrow, narrow), (narrow, wide)].map(((filter, plain_rounding)) => {
    Shortlist.of(wanted, [filter], plain_rounding, 0.5)
  })

  expect answer_of(() => Contest.with_spares(usual, 33, spares).choose(processor_of(32)))
    == :program(narrow, narrow)
}

test "a usual length wins a tie with a spare, but not against fewer bits" {
  narrow = Filter { coefficients: [3, 1], scale_bits: 2 }
  twin = Filter { coefficients: [3, 1, 0], scale_bits: 2 }
  wide = Filter { coefficients: [7, 1], scale_bits: 3 }
  for (usual, spare, winner) in [
    (narrow, twin, narrow),
    (twin, narrow, twin),
    (wide, narrow, narrow),
  ] {
    contest = Contest.with_spares(shortlist_of([usual]), 15, [shortlist_of([spare])])
    expect contest.choose(processor_of(8, 2)).filter == winner
  }
}

test "a usual length that falls short isn't taken because a spare that doesn't is too wide" {
  short = Filter { coefficients: [2], scale_bits: 0 }
  both = Contest.with_spares(shortlist_of([short]), 13, [shortlist_of([needs_33_bits])])
  expect both.choose(processor_of(8, 5)).filter == needs_33_bits
  expect both.choose(processor_of(8, 3)) fails :too_wide(11)

  // In 13 bits the spares aren't tried, so that's the narrowest word that gives a program.
  expect both.choose(processor_of(8, 2)) fails :too_wide(13)

  silent = Filter { coefficients: [0], scale_bits: 0 }
  neither = Contest.with_spares(shortlist_of([short]), 13, [shortlist_of([silent])])
  expect neither.choose(processor_of(8, 2)).filter == short
}

test "the response isn't given up to fit the memory" {
  short = Filter { coefficients: [2], scale_bits: 0 }
  met = Filter { coefficients: [7, 1], scale_bits: 3 }
  processor = processor_of(8, 2, memory: 0)
  expect choose(shortlist_of([short, met], least_error: 1.01), processor) fails :too_big(2)

  contest = Contest.with_spares(shortlist_of([short]), 13, [shortlist_of([met])])
  expect contest.choose(processor) fails :too_big(2)
}
