import random
import ./digits { Term }

// The whole estimate, from scratch.
fn total(taps: Taps, half: [Coefficient]) -> Int {
  joined = design.mirrored(half, taps).filter(tap => tap != 0)
  odds = Set.of(joined.map(tap => Term.of(tap).odd.abs())).keys().filter(odd => odd > 1)
  eighths * joined.size + odds.sum(odd => 6 + digits.signed_digits(odd).size)
}

test "the cost of two changes is the difference that they make" (seed: u16, is_odd: Bool) {
  var rng = random.new(seed)
  size = 2 + rng.below(20)
  taps = Taps(2 * size - Int(is_odd))
  before = List.filled_by(size, _ => Coefficient(rng.between(-20, 20)))
  [first, second] = rng.sample(List.filled_by(size, index => index), 2).map(index => {
    Change { index, from: before[index], to: rng.between(-20, 20) }
  }) else panic("two were picked")

  var estimate = Estimate(taps, before)
  cost = estimate.cost(first, second)
  estimate.apply(first)
  estimate.apply(second)
  expect cost == total(taps, estimate.half) - total(taps, before)
}
