import ./firmware { Processor }
import ./ranges { InputRange }
import ./scene { Coin, Scene }
import ./sweep { Finding }

test "a whole report, worked by hand" {
  wanted = request.parse(4000, ["0-400:1"], ["1600-2000:30"])
  filter = Filter { coefficients: [1, 2, 1], scale_bits: 2 }
  processor = Processor { input: InputRange { low: -8, high: 7 }, word_bits: 16 }
  compiled = Compiled {
    filter,
    firmware: firmware.verify(emit(filter.coefficients), filter.coefficients, processor),
    rounded: Filter { coefficients: [7, 14, 7], scale_bits: 5 },
  }

  expect describe(wanted, compiled, response.measure(wanted, filter)) == """
    Filter: 3 taps at 4000 Hz, with its output scaled by 2^2
      1 2 1

    Response: FALLS SHORT of the request
      band                   asked             worst         at
      keep 0-400 Hz          within 1 dB    -0.87 dB   400.0 Hz  met
      suppress 1600-2000 Hz  below -30 dB  -20.40 dB  1600.0 Hz  SHORT by 9.60 dB
      elsewhere              nothing        -0.87 dB   400.1 Hz

    Additions: 2 for each sample, which saves 3
      5  with rounded coefficients, each built by itself
      3  with their repeated subexpressions merged
      2  after searching for cheaper coefficients

    Widths: 6 of the processor's 16 bits are needed
      An input from -8 to 7 gives an output from -32 to 28.
      bits       4  5  6
      registers  2  1  3

    """
}

test gain_text {
  0.0     => "silent"
  0.99999 => "0.00 dB"
  2.0     => "+6.02 dB"
  0.01    => "-40.00 dB"
}

test "a sweep's report, worked by hand" {
  before = Power { quiet: 10.0, with_coin: 20.0 }
  swept = Sweep {
    scene: Scene { rate: 1000, mains: 60, input: InputRange { low: -8, high: 7 } },
    samples: 12_288,
    findings: Map.of_pairs([
      (Coin.slug, Finding { passes: 2, before, after: Power {} }),
      (Coin.ducat, Finding { passes: 1, before, after: Power { quiet: 1.0, with_coin: 100.0 } }),
    ]),
  }

  expect describe_sweep(request.parse(1000, ["200-300"], []), swept) == """
    Sweep: 12,288 samples of coins in 60 Hz hum
      Every output equals multiplying and summing, and no register overflowed.
      How much louder it gets over each coin, before and after the filter:
      coin        heard at  asked    passes    before      after
      iron slug     110 Hz  nothing       2  +3.01 dB     silent
      gold ducat    220 Hz  keep          1  +3.01 dB  +20.00 dB

    """
}

test "a tiny shortfall and a total one are both shown" {
  wanted = request.parse(4000, ["100:6.02"], [])
  half = Filter { coefficients: [1], scale_bits: 1 }
  silent = Filter { coefficients: [0], scale_bits: 0 }
  expect verdict_on(response.measure(wanted, half)[0]) == "SHORT by 0.01 dB"
  expect verdict_on(response.measure(wanted, silent)[0]) == "SHORT altogether"
}

test "a shortfall's place is given at a rate of 1" {
  wanted = request.parse(1, ["0-0.11"], ["0.14-0.5"])
  filter = Filter { coefficients: [1, 2, 1], scale_bits: 2 }
  text = response_section(wanted, filter, response.measure(wanted, filter))
  expect text.contains(" 0.11 Hz  SHORT") and text.contains(" 0.14 Hz  SHORT")
}
