import random
import ./digits { Coefficient }
import ./estimate { Change }
import ./moves { Nudge }
import ./script { Script }

fn change_by(nudge: Nudge?, half: [Coefficient]) -> Change {
  some(made) = nudge else return Change { index: 0, from: 0, to: 0 }
  Change { index: made.index, from: half[made.index], to: made.applied_to(half[made.index]) }
}

test "a move that's ruled out changes nothing, or costs more than its luck allows" (seed: u16) {
  var rng = random.new(seed)
  count = 1 + rng.below(1 << rng.below(9))
  (reach, largest) = (1 + rng.below(1 << rng.below(17)), 1 << rng.below(25))
  half = List.filled_by(count, _ => Coefficient(rng.between(-largest, largest)))
  estimate = Estimate(2 * count - rng.below(2), half)
  (temperature, excess) = (rng.float(), rng.float() * F64(rng.below(2)))
  var script = Script(count), screen = Screen.new()
  script.advance(3 * block_steps)
  for number, block in script.blocks {
    screen.load(block, reach, temperature)
    terms = Terms { excess, penalty: 2.0, unit: 1.0, probe_slack: 0.0 }
    hopeful = screen.hopeful(u64.max_value(), estimate, terms)
    for at in 0..block_steps {
      move = script.move(number * block_steps + at, reach) else panic("it's in the script")
      (least, most) = luck_bounds(block, at)
      expect screen.is_unsure(at) or least <= -(1.0 - move.luck).ln() <= most
      if (hopeful >> at) & 1 == 1 { continue }
      (first, second) = (change_by(move.first, half), change_by(move.second, half))
      allowance = -temperature * (1.0 - move.luck).ln() + 2.0 * excess
      expect (first.from == first.to and second.from == second.to)
        or F64(estimate.cost(first, second)) / eighths > allowance
    }
  }
}

test "an outline whose draw might be thrown away is unsure" {
  expect read_nudge(0x0000_1230, 5, 5).is_unsure and read_nudge(0x1234_0000, 5, 5).is_unsure
  expect read_nudge(0x3333_1230, 5, 5).is_unsure and not read_nudge(0x3334_1230, 5, 5).is_unsure
}

test "the bound on luck is never too low, and is close" {
  for luck in 0..unknown_luck {
    most = -(1.0 - F64(luck + 1) / F64(1 << 15)).log2()
    expect most - 1e-5 <= F64(most_doublings(u32(luck))) < most + curve_gap - 1e-4
  }
}
