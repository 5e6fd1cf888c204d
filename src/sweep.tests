import random
import ./digits { Coefficient }
import ./firmware { Processor }
import ./helpers { firmware_for }
import ./program
import ./ranges { InputRange }
import ./scene { coin_in, coin_start, pass_size, stretch_size }
import ./traced_sweep

const leg_size = leg_passes * pass_size
const unsigned = InputRange { low: 0, high: 4095 }
const bench = Scene { rate: 4000, mains: 50, input: unsigned }

const one_word = Processor { input: unsigned, word_bits: 32 }
const bytes = Processor { input: unsigned, word_bits: 8, words: 8 }

// The plain version: one pass after another, multiplying and summing.
fn plain_run(
  taps: [Coefficient],
  scene: Scene,
  samples: Size,
  with_coin: Bool,
) -> (List<i32>, List<i128>) {
  var inputs = List<i32>(), outputs = List<i128>()
  for pass in 0..samples.ceil_div(pass_size) {
    inputs.append(scene.pass(pass, with_coin: with_coin))
  }

  inputs.truncate(samples)
  for at in 0..samples {
    var sum = 0
    for age in 0..min(taps.size, at + 1) { sum += taps[age] * inputs[at - age] }
    outputs.push(sum)
  }

  (inputs, outputs)
}

// It runs the whole scene twice, with its coins and without them.
fn plain_sweep(taps: [Coefficient], scene: Scene, samples: Size) -> (Sweep, List<i32>, List<i128>) {
  (inputs, outputs) = plain_run(taps, scene, samples, with_coin: true)
  (inputs_without_coin, outputs_without_coin) = plain_run(taps, scene, samples, with_coin: false)
  heard = inputs.map(sample => i128(sample))
  heard_without_coin = inputs_without_coin.map(sample => i128(sample))
  var findings = Map<Coin, Finding>()
  for pass in 0..samples / pass_size {
    start = pass * pass_size + coin_start
    delayed = start + (taps.size - 1) / 2
    edit finding = findings.get_or_insert(coin_in(pass), Finding {})
    finding.passes += 1
    finding.before.without_coin += plain_variance(heard_without_coin[start..][..stretch_size])
    finding.before.with_coin += plain_variance(heard[start..][..stretch_size])
    finding.after.without_coin += plain_variance(outputs_without_coin[delayed..][..stretch_size])
    finding.after.with_coin += plain_variance(outputs[delayed..][..stretch_size])
  }

  (Sweep { scene, samples, findings }, inputs, outputs)
}

fn plain_variance(samples: [i128]) -> F64 {
  mean = F64(samples.sum(sample => Int(sample))) / F64(samples.size)
  var total = 0.0
  for sample in samples { total += (F64(sample) - mean).powi(2) }
  total / F64(samples.size)
}

test "every sample is run, only whole passes are measured, and the legs join up" {
  samples = each(0, 1, pass_size, 2 * pass_size + 7, leg_size + 2, 2 * leg_size + 9)
  processor = each(one_word, bytes)
  taps: List<Coefficient> = [3, -5, 0, if processor == bytes { 1_000_000_007 } else { 40 }, 3]
  (swept, inputs, outputs) = plain_sweep(taps, bench, samples)
  expect sweep(firmware_for(taps, processor), bench, samples) == swept

  passes_in_leg = each(traced_sweep.several_words_leg_passes, traced_sweep.one_word_leg_passes)
  course = Course(firmware_for(taps, processor), bench, samples, passes_in_leg)
  var seen = List<i32>(), made = List<i128>()
  for leg in 0..course.legs() {
    _ = course.run(leg, (some_inputs, some_outputs) => {
      seen.extend(some_inputs)
      match some_outputs {
        :narrow(numbers) => made.append(numbers.map(number => i128(number)))
        :wide(numbers) => made.extend(numbers)
      }
    })
  }

  expect seen == inputs and made == outputs
}

test "a filter that only delays and doubles has four times the power" {
  swept = sweep(firmware_for([0, 2, 0], one_word), bench, pass_size)
  finding = swept.findings[:slug]
  expect finding.after.with_coin == 4.0 * finding.before.with_coin
  expect finding.after.without_coin == 4.0 * finding.before.without_coin
}

// Subtracting the sample from one mains cycle ago cancels the hum and all of its harmonics.
test "a coin is lost in the hum, and stands out once that's canceled" {
  var comb = List.filled(81, Coefficient(0))
  (comb[0], comb[80]) = (1, -1)
  finding = sweep(firmware_for(comb, one_word), bench, pass_size).findings[:slug]
  expect finding.before.with_coin < 1.2 * finding.before.without_coin
  expect finding.after.with_coin > 30.0 * finding.after.without_coin
}

test "the longest filter's legs join up" {
  set_time_limit(120s)
  var taps = List.filled(max_taps, Coefficient(0))
  (taps[0], taps[200], taps[max_taps - 1]) = (3, -7, 5)
  samples = leg_size + pass_size
  built = firmware_for(taps, each(one_word, Processor { ..bytes, word_bits: 16 }))
  expect sweep(built, bench, samples) == plain_sweep(taps, bench, samples).0
}

test "a program may have more delays than its filter has taps" {
  var code: List<program.Instruction> = [:input]
  for register in 0..600 { code.push(:delay(register)) }
  code.push(:shift(0, 1))
  built = firmware.verify(code, [2], one_word)
  expect sweep(built, bench, pass_size) == plain_sweep([2], bench, pass_size).0
}

// Two stretches that differ only by a coin can't differ in size by more than the coin does. At its
// loudest that's a quarter of the swing, and the coil is near for only some of the stretch.
test "at any rate, the sweep shows no more of a difference than a coin can make" (seed: u8) {
  var rng = random.new(seed)
  scene = Scene { rate: 1 + rng.below(2.pow(rng.below(22))), mains: 50, input: unsigned }
  coin_size = 0.25 * 2048.0 * (3.0 / 8.0).sqrt() + 1.0
  for _, finding in sweep(firmware_for([0, 1, 0], one_word), scene, 2 * pass_size).findings {
    for power in [finding.before, finding.after] {
      expect (power.with_coin.sqrt() - power.without_coin.sqrt()).abs() <= coin_size
    }
  }
}

test "the sweep is the plain one at any rate, for any length of filter" (seed: u8) {
  set_time_limit(120s)
  var rng = random.new(seed)
  scene = Scene { rate: 1 + rng.below(2.pow(rng.below(22))), mains: 60, input: unsigned }
  taps: List<Coefficient> = [5] + List.filled_by(rng.below(8), _ => Coefficient(rng.between(-9, 9)))
  built = firmware_for(taps, if rng.chance(0.2) { bytes } else { one_word })
  expect sweep(built, scene, pass_size) == plain_sweep(taps, scene, pass_size).0
}
