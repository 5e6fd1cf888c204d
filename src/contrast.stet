// Measures how far each coin stands out from the hum, before and after the filter.
import ./design
import ./firmware { Firmware }
import ./machine { Machine, Outputs }
import ./scene { Coin, coin_in, coin_start, pass_size, stretch_size }

// The signal's power in a coin's stretch, and what it would be there without the coin, added up
// over the passes.
pub data Power { without_coin: F64 = 0.0, with_coin: F64 = 0.0 }

pub data Finding { passes: Size = 0, before: Power = Power {}, after: Power = Power {} }

// Compares the coin's stretch of one pass with the same stretch as it would be without the coin.
// `outputs` are those of `with_coin`, and `reset` is the machine that gave them, just after a
// reset.
pub fn measure(
  reset: Machine,
  built: ProofOnly<Firmware>,
  run_up: Size,
  without_coin: [i32],
  with_coin: [i32],
  outputs: Outputs,
) -> Finding {
  require with_coin.size == pass_size, without_coin.size == pass_size
  proved require reset.is_running(built, []) and run_up == built.coefficients.size - 1
  proved require run_up < design.max_taps
  claim if built.processor.input.allows(without_coin) { succeeds }

  // Without the coin, it only runs the samples that the delayed stretch depends on.
  delayed_start = coin_start + run_up / 2
  needed = without_coin[delayed_start - run_up..delayed_start + stretch_size]
  var running = copy reset
  rerun = running.run(built, List.filled(run_up, i32(0)) + needed, 0, needed.size)

  match (rerun, outputs) {
    (:narrow(outputs_without_coin), :narrow(outputs_with_coin)) => Finding.of_narrow(
      without_coin[coin_start..],
      with_coin[coin_start..],
      outputs_without_coin[run_up..],
      outputs_with_coin[delayed_start..],
    )
    (:wide(outputs_without_coin), :wide(outputs_with_coin)) => Finding {
      passes: 1,
      before: Power.of(widened(without_coin[coin_start..]), widened(with_coin[coin_start..])),
      after: Power.of(outputs_without_coin[run_up..], outputs_with_coin[delayed_start..]),
    }
    else => panic("one machine's outputs are all of one kind")
  }
}

fn widened(samples: [i32]) -> List<i128> { samples.map(sample => i128(sample)) }

// Floats round differently in another order, so the passes have to be added in turn.
pub fn tally(edit findings: Map<Coin, Finding>, first_pass: Size, passes: [Finding]) {
  for number, found in passes {
    edit finding = findings.get_or_insert(coin_in(first_pass + number), Finding {})
    finding.passes += found.passes
    finding.before.add(found.before)
    finding.after.add(found.after)
  }
}

fn Power.add(edit self, other: Power) {
  @without_coin += other.without_coin
  @with_coin += other.with_coin
}

// Each starts with its stretch. The power there is its variance, since a steady offset isn't heard.
fn Power.of(without_coin: [i128], with_coin: [i128]) -> Power {
  Power {
    without_coin: variance(without_coin[..stretch_size]),
    with_coin: variance(with_coin[..stretch_size]),
  }
}

fn variance(stretch: [i128]) -> F64 {
  middle = F64(stretch.sum()) / stretch_size
  var total = 0.0
  for number in stretch { total += (F64(number) - middle).powi(2) }
  total / stretch_size
}

// Each of the four sums is added up in order, and they're interleaved so that no addition waits for
// the one before.
simd fn Finding.of_narrow(
  inputs_without_coin: [i32],
  inputs_with_coin: [i32],
  outputs_without_coin: [i32],
  outputs_with_coin: [i32],
) -> Finding {
  (a, b) = (inputs_without_coin[..stretch_size], inputs_with_coin[..stretch_size])
  (c, d) = (outputs_without_coin[..stretch_size], outputs_with_coin[..stretch_size])
  means = [mean(a), mean(b), mean(c), mean(d)]
  var totals = [0.0; 4]
  for block in 0..stretch_size / 4 {
    var squares = [[0.0; 4]; 4]
    for k in 0..4 {
      squares[0][k] = (F64(a[4 * block + k]) - means[0]).powi(2)
      squares[1][k] = (F64(b[4 * block + k]) - means[1]).powi(2)
      squares[2][k] = (F64(c[4 * block + k]) - means[2]).powi(2)
      squares[3][k] = (F64(d[4 * block + k]) - means[3]).powi(2)
    }

    for at in 0..4 {
      for k in 0..4 { totals[k] += squares[k][at] }
    }
  }

  Finding {
    passes: 1,
    before: Power { without_coin: totals[0] / stretch_size, with_coin: totals[1] / stretch_size },
    after: Power { without_coin: totals[2] / stretch_size, with_coin: totals[3] / stretch_size },
  }
}

inline fn mean(samples: [i32]) -> F64 {
  require samples.size == stretch_size

  var total = 0
  for sample in samples { total += sample }
  F64(total) / stretch_size
}
