import random
import ./digits { Coefficient, max_coefficient }
import ./firmware { Processor }
import ./helpers { firmware_for }
import ./ranges { InputRange }

// The samples start with those that drive the output to each end of its range.
fn expect_exact(taps: [Coefficient], processor: Processor, edit rng: random.Rng) {
  built = firmware_for(taps, processor)
  InputRange { low, high } = processor.input
  samples = taps.reversed().map(tap => if tap > 0 { high } else { low })
    + taps.reversed().map(tap => if tap > 0 { low } else { high })
    + List.filled_by(30, _ => i32(rng.between(low, high)))

  var simulator = WordSimulator(lowering.lower(built))
  var outputs = List.filled(samples.size, i128(0))
  cut = rng.below(samples.size)
  simulator.run(samples[..cut], edit outputs[..cut])
  simulator.run(samples[cut..], edit outputs[cut..])
  for time, output in outputs {
    var sum = i128(0)
    for age in 0..min(taps.size, time + 1) { sum += i128(taps[age]) * samples[time - age] }
    expect output == sum
  }

  expect built.additions() == simulator.program.code.count(instruction => {
    instruction is :add(_, _)
      | :add_with_carry(_, _)
      | :subtract(_, _)
      | :subtract_with_borrow(_, _)
  })
}

test "the output is that of multiplying and summing, in any word that fits" (seed: u16) {
  var rng = random.new(seed)
  taps = List.filled_by(1 + rng.below(6), _ => {
    Coefficient(rng.between(-max_coefficient, max_coefficient) / (1 << rng.below(31)))
  })

  half = 1 << rng.below(32)
  low = if rng.chance(0.5) { -half } else { rng.between(-half, half - 2) }
  input = InputRange { low: i32(low), high: i32(half - 1) }
  roomy = Processor { input, word_bits: 32, words: 8 }
  widest = firmware_for(taps, roomy).widths.max() else panic("there's a value")
  expect_exact(
    taps,
    Processor { ..roomy, word_bits: rng.between(widest.ceil_div(8), 32) },
    edit rng,
  )
}

test "the same holds for every small pair of taps, in words as narrow as one bit" {
  var rng = random.new(1)
  input = InputRange { low: -2, high: 1 }
  processor = Processor { input, word_bits: each(1, 2, 3), words: 8 }
  for a in -9..=9 {
    for b in -9..=9 { expect_exact([a, b], processor, edit rng) }
  }
}

test "the same holds for an output of more than 64 bits" {
  var rng = random.new(1)
  input = InputRange { low: i32.min_value(), high: i32.max_value() }
  processor = Processor { input, word_bits: each(9, 16, 31, 32), words: 8 }
  expect_exact(List.filled(40, Coefficient(-max_coefficient)), processor, edit rng)
}
