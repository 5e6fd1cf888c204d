import random
import ./contrast { Finding }
import ./helpers { firmware_for }
import ./ranges { InputRange }
import ./scene { Coin, Scene }

test "a whole report, worked by hand" {
  wanted = request.parse(4000, ["0-400:1"], ["1600-2000:30"])
  filter = Filter { coefficients: [1, 2, 1], scale_bits: 2 }
  processor = Processor { input: InputRange { low: -8, high: 7 }, word_bits: 16 }
  compiled = Compiled {
    filter,
    firmware: firmware_for(filter.coefficients, processor),
    plain_rounding: Filter { coefficients: [7, 14, 7], scale_bits: 5 },
  }

  expect describe(wanted, compiled, response.measure(wanted, filter)) == """
    Filter: 3 taps at 4000 Hz, with its output scaled by 2^2
      1 2 1

    Response: FALLS SHORT of the request
      band                   asked             worst         at
      keep 0-400 Hz          within 1 dB    -0.87 dB   400.0 Hz  met
      suppress 1600-2000 Hz  below -30 dB  -20.40 dB  1600.0 Hz  SHORT by 9.60 dB
      elsewhere              nothing        -0.87 dB   400.1 Hz

    Additions: 2 for each sample, which saves 3
      5  with rounded coefficients, each built by itself
      3  with their repeated subexpressions merged
      2  after searching for cheaper coefficients

    Widths: 6 of the processor's 16 bits are needed
      An input from -8 to 7 gives an output from -32 to 28.
      bits       4  5  6
      registers  2  1  3

    """
}

test "the additions and widths of values that may take several words, worked by hand" {
  (word_bits, additions, taken) = each((5, 4, "2 words of 5"), (6, 2, "1 word of 6"))
  filter = Filter { coefficients: [1, 2, 1], scale_bits: 2 }
  processor = Processor { input: InputRange { low: -8, high: 7 }, word_bits, words: 3 }
  built = firmware_for(filter.coefficients, processor)
  plain_rounding = Filter { coefficients: [7, 14, 7], scale_bits: 5 }

  wanted = request.parse(4000, ["0-400:3"], [])
  expect additions_section(wanted, Compiled { filter, firmware: built, plain_rounding }) == """
    Additions: {additions} for each sample, counting each word
    Sums: 2 for each sample, which saves 3
      5  with rounded coefficients, each built by itself
      3  with their repeated subexpressions merged
      2  after searching for cheaper coefficients

    """
  expect widths_section(built) == """
    Widths: 6 bits are needed, in {taken}
      An input from -8 to 7 gives an output from -32 to 28.
      bits    4  5  6
      values  2  1  3

    """
}

test "the saving is measured against a plain rounding just if that's fair, worked by hand" {
  filter = Filter { coefficients: [7, 2, 7], scale_bits: 4 }
  processor = Processor { input: InputRange { low: -8, high: 7 }, word_bits: 16, words: 2 }
  built = firmware_for(filter.coefficients, processor)
  (met, missed) = (request.parse(4000, ["0"], []), request.parse(4000, ["0-2000"], []))
  cheaper = Filter { coefficients: [1, 2, 1], scale_bits: 2 }
  as_dear = Filter { coefficients: [1, 6, 1], scale_bits: 3 }
  merges_cheaper = Filter { coefficients: [3, 3], scale_bits: 3 }
  loud = Filter { coefficients: [7, 14, 7], scale_bits: 0 }

  (wanted, plain_rounding) = each((met, cheaper), (missed, cheaper), (met, loud))
  expect additions_section(wanted, Compiled { filter, firmware: built, plain_rounding }) == """
    Additions: 3 for each sample, counting each word
    Sums: 3 for each sample, which saves 1
      4  with these coefficients, each built by itself
      3  with their repeated subexpressions merged

    """

  for (asked, fair) in [(met, as_dear), (missed, loud), (missed, merges_cheaper)] {
    expect baseline(asked, Compiled { filter, firmware: built, plain_rounding: fair }) == fair
  }
}

// Only the sum of its coefficients matters to a request that keeps 0 Hz, and half of these meet it.
fn made_up_filter(edit rng: random.Rng) -> Filter {
  (scale_bits, second, third) = (rng.below(8), rng.below(50), rng.below(3))
  sum = (1 << scale_bits) * if rng.chance(0.5) { 1 } else { 3 }
  Filter { coefficients: [sum - second - third, second, third], scale_bits }
}

test "the saving is never below 0, or measured against a filter that does worse" (seed: u16) {
  var rng = random.new(seed)
  wanted = request.parse(4000, ["0"], [])
  (filter, plain_rounding) = (made_up_filter(edit rng), made_up_filter(edit rng))
  processor = Processor {
    input: InputRange { low: -8, high: 7 },
    word_bits: 32,
    words: 1 + rng.below(2),
  }

  built = firmware_for(filter.coefficients, processor)
  text = additions_section(wanted, Compiled { filter, firmware: built, plain_rounding })
  (_, some(rest)) = text.cut_text("which saves ") else panic("it gives a saving")
  saving = rest.cut('\n').0.to_int() else panic("a saving is a number")

  verdicts =
    [filter, plain_rounding].map(one => response.are_all_met(response.measure(wanted, one)))
  fair = if verdicts[0] and not verdicts[1] { [filter, filter] } else { [filter, plain_rounding] }
  expect saving >= 0
  expect fair.any(one => saving == digits.unshared_sums(one.coefficients) - built.sums())
}

test "a limit on memory adds one section to the end, and changes nothing else" {
  wanted = request.parse(4000, ["0-400:1"], [])
  filter = Filter { coefficients: [1, 2, 1], scale_bits: 2 }
  processor = Processor { input: InputRange { low: -8, high: 7 }, word_bits: 4, words: 2 }
  reports = [processor, Processor { ..processor, memory: 4096 }].map(given => {
    built = firmware_for(filter.coefficients, given)
    compiled = Compiled { filter, firmware: built, plain_rounding: filter }
    describe(wanted, compiled, response.measure(wanted, filter))
  })

  // It delays a value of 4 bits, and one of 6.
  expect reports[1] == reports[0] + "\nMemory: 3 words, and the processor has 4096\n"
}

test words_text {
  0    => "0 words"
  1    => "1 word"
  1022 => "1022 words"
}

test gain_text {
  0.0     => "silent"
  0.99999 => "0.00 dB"
  2.0     => "+6.02 dB"
  0.01    => "-40.00 dB"
}

test "a sweep's report, worked by hand" {
  before = Power { without_coin: 10.0, with_coin: 20.0 }
  swept = Sweep {
    scene: Scene { rate: 1000, mains: 60, input: InputRange { low: -8, high: 7 } },
    samples: 12_288,
    findings: Map.of_pairs([
      (Coin.slug, Finding { passes: 2, before, after: Power {} }),
      (
        Coin.ducat,
        Finding { passes: 1, before, after: Power { without_coin: 1.0, with_coin: 100.0 } },
      ),
    ]),
  }

  expect describe_sweep(request.parse(1000, ["200-300"], []), swept) == """
    Sweep: 12,288 samples of coins in 60 Hz hum
      Every output equals multiplying and summing, and no register overflowed.
      How much louder it gets over each coin, before and after the filter:
      coin        heard at  asked    passes    before      after
      iron slug     110 Hz  nothing       2  +3.01 dB     silent
      gold ducat    220 Hz  keep          1  +3.01 dB  +20.00 dB

    """
}

test "a tiny shortfall and a total one are both shown" {
  wanted = request.parse(4000, ["100:6.02"], [])
  half = Filter { coefficients: [1], scale_bits: 1 }
  silent = Filter { coefficients: [0], scale_bits: 0 }
  expect verdict_on(response.measure(wanted, half)[0]) == "SHORT by 0.01 dB"
  expect verdict_on(response.measure(wanted, silent)[0]) == "SHORT altogether"
}

test "a shortfall's place is given at a rate of 1" {
  wanted = request.parse(1, ["0-0.11"], ["0.14-0.5"])
  filter = Filter { coefficients: [1, 2, 1], scale_bits: 2 }
  text = response_section(wanted, filter, response.measure(wanted, filter))
  expect text.contains(" 0.11 Hz  SHORT") and text.contains(" 0.14 Hz  SHORT")
}

// What a row of the response's table gives as the place of its reading.
fn place_in(row: Str) -> F64 {
  words = row.words().list()
  unit = words.find_last_where(word => word == "Hz") else panic("a row has a place")
  words[unit - 1].to_float() else panic("a place is a number")
}

test "each place is in its row's band, and by its reading, at any rate and width" (seed: u16) {
  var rng = random.new(seed)
  rate = [1, 2, 100, 4000, 1_000_000][rng.below(5)]
  low = F64(rate) * (0.05 + 0.2 * rng.float())
  width = F64(rate) * [0.0, 1e-7, 1e-4, 0.02][rng.below(4)]
  wanted = request.parse(rate, ["{low}-{low + width}"], [])
  filter = Filter { coefficients: List.filled_by(4, _ => rng.between(-9, 9)), scale_bits: 3 }
  responses = response.measure(wanted, filter)
  text = response_section(wanted, filter, responses)
  [_, _, kept, elsewhere] = text.lines() else panic("there's one band")

  step = F64(rate) / 16_384.0
  peak = response.peak_between_bands(wanted, filter) else panic("there's a gap")
  expect wanted.bands[0].has(place_in(kept)) and not wanted.bands[0].has(place_in(elsewhere))
  expect (place_in(kept) - responses[0].worst().hz).abs() <= min(step, width / 256.0)
  expect (place_in(elsewhere) - peak.hz).abs() <= step
}
