// At a scale that's too coarse, a walk often gets stuck outside the limit. The penalty is then at
// its highest, and nothing changes until the next move is made. So it's worth trying every possible
// move once, to find how much luck the next one will need.
part of walk

// So few moves have this allowance that there's no point in looking higher.
const highest_barrier = 8.0 * hottest

// Whether it has waited for more steps than there are moves to try.
fn Walk.is_stuck(self, step: Size) -> Bool {
  changes = F64(@estimate.half.size) * 2.0 * F64(moves.furthest(@reach))
  @penalty == highest_penalty
    and @errors.excess > 0.0
    and F64(step - @last_move) > changes * changes / 2.0
}

// Returns an allowance that's too low for any move, as things stand.
simd fn Walk.find_barrier(edit self, shapes: Shapes) -> F32 {
  (furthest, probe_slack) = (moves.furthest(@reach), F64(@probe_slack(shapes)))
  var changes = List<Change>(), barrier = highest_barrier
  for index, from in @estimate.half {
    for distance in -furthest..=furthest {
      if distance != 0 and Coefficient.of(from + distance) is some(to) {
        changes.push(Change { index, from, to })
      }
    }
  }

  for number, first in changes {
    for other in changes[..number + 1] {
      if other.index == first.index and other != first { continue }
      second = if other == first { Change { ..first, to: first.from } } else { other }
      (a, b) = (@shove(first), @shove(second))
      cost = F64(@estimate.cost(first, second)) / eighths
      most = (@errors.excess + (barrier - cost) / @penalty) * excess_slack
      if F64(@probes.excess_after(a, b)) > most + probe_slack { continue }

      // The two orders can round differently.
      excess = min(@errors.try_change(shapes, a, b, most), @errors.try_change(shapes, b, a, most))
      barrier = min(barrier, cost + (excess / excess_slack - @errors.excess) * @penalty)
    }
  }

  F32(barrier)
}
