import random
import ./digits { Term }

// The whole estimate, from scratch.
fn total(taps: Taps, half: [Coefficient]) -> Int {
  joined = design.mirrored(half, taps).filter(tap => tap != 0)
  odds = Set.of(joined.map(tap => Term.of(tap).odd.abs())).keys().filter(odd => odd > 1)
  eighths * joined.size + odds.sum(odd => 6 + digits.signed_digits(odd).size)
}

test "the cost of two changes is the difference that they make" (seed: u16, is_odd: Bool) {
  var rng = random.new(seed)
  size = 2 + rng.below(20)
  taps = Taps(2 * size - Int(is_odd))
  before = List.filled_by(size, _ => Coefficient(rng.between(-20, 20)))
  [first, second] = rng.sample(List.filled_by(size, index => index), 2).map(index => {
    Change { index, from: before[index], to: rng.between(-20, 20) }
  }) else panic("two were picked")

  var estimate = Estimate(taps, before)
  cost = estimate.cost(first, second)
  estimate.apply(first)
  estimate.apply(second)
  expect cost == total(taps, estimate.half) - total(taps, before)
}

test "the least cost is never above the cost" (seed: u16) {
  var rng = random.new(seed)
  (size, largest) = (2 + rng.below(70), min(1 << (2 + rng.below(22)), entry_limit - 1))
  half = List.filled_by(size, _ => Coefficient(rng.between(-largest, largest) >> rng.below(3)))
  estimate = Estimate(2 * size - rng.below(2), half)
  var firsts = Nudges { indexes: [0; lanes], offsets: [0; lanes], masks: [-1; lanes] }
  var seconds = copy firsts
  for k in 0..lanes {
    firsts.indexes[k] = i32(rng.below(size))
    seconds.indexes[k] = i32((firsts.indexes[k] + 1 + rng.below(size - 1)) % size)
    (firsts.offsets[k], seconds.offsets[k]) = (i32(rng.between(-3, 3)), i32(rng.between(-3, 3)))
  }

  outcomes = estimate.outcomes(firsts, seconds)
  for k in 0..lanes {
    (a, b) = (Int(firsts.indexes[k]), Int(seconds.indexes[k]))
    cost = estimate.cost(
      Change { index: a, from: half[a], to: half[a] + outcomes.firsts[k] },
      Change { index: b, from: half[b], to: half[b] + outcomes.seconds[k] },
    )
    expect outcomes.firsts[k] == firsts.offsets[k] and outcomes.seconds[k] == seconds.offsets[k]
    expect outcomes.least_costs[k] <= cost
  }
}

expect price(0x55_5555) == highest_price and 0x55_5555 * 2 > entry_limit
