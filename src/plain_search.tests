// The plain version of the search, which the tests compare the fast one with. It draws, costs and
// measures every step in full.
import math
import random { Rng }
import ./design { Design }
import ./digits { Coefficient, Term }
import ./response { Filter, ScaleBits }
import ./rounding

// A ripple's peak can fall between the design's points, so the search keeps this far inside.
const margin: F32 = 0.99

// These were tuned by trial. A walk that starts with a low penalty strays, and never gets back.
const hottest = 0.5  // in sums
const coolest = 0.1
const first_penalty = 30.0
const stride = 0.1  // of the tightest tolerance

const proposals = 4
const lanes = 16

type Row = [F32; lanes]

data Change { index: Size, from: Coefficient, to: Coefficient }

type Walk {
  taps: design.Taps,
  half: List<Coefficient>,
  shapes: List<List<Row>>,  // what adding 1 to each coefficient does to the errors
  errors: List<Row>,        // at the design's points, in units of the limit
  excess: F64,              // the total of the errors beyond the margin
  uses: Map<Int, Int>,      // how many coefficients have each odd part
  reach: Int,               // how far a coefficient can usefully move in one step
}

// Returns the last few filters that were the cheapest so far. The same arguments give the same
// ones.
pub fn search(ideal: Design, scale_bits: ScaleBits, error_limit: F64, steps: Size) -> List<Filter> {
  start = rounding.rounded_half(ideal, scale_bits) else return []
  var walk = Walk(ideal, start, scale_bits, error_limit)
  var rng = random.new(1), found = List<Filter>()
  var cost = 0.0, best_cost = F64.infinity(), penalty = first_penalty
  for step in 0..steps {
    if walk.excess == 0.0 and cost < best_cost {
      best_cost = cost
      found.push(rounding.filter_of(walk.half, ideal.taps, scale_bits))
    }

    if step % 64 == 0 {
      penalty = (penalty * if walk.excess > 0.0 { 1.01 } else { 0.97 }).clamp(0.01, 1000.0)
    }

    temperature = hottest + (coolest - hottest) * F64(step) / F64(steps)
    cost += walk.try_step(edit rng, penalty, -temperature * (1.0 - rng.float()).ln())
  }

  copy found.last_items(proposals)
}

fn Walk.new(ideal: Design, half: [Coefficient], scale_bits: ScaleBits, error_limit: F64) -> Walk {
  unit = 1.0 / F64(1 << scale_bits)
  shapes = design.shapes_at(ideal.points, ideal.taps)
  reals = half.map(coefficient => F64(coefficient) * unit)
  errors = in_rows(design.errors_of(reals, shapes, ideal.points), 1.0 / error_limit)
  tightest = ideal.points.min_by(point => point.goal.tolerance) else panic("a request has a band")
  reach = (tightest.goal.tolerance * error_limit / unit * stride).to_int_clamped(
    1,
    digits.max_coefficient,
  )
  var walk = Walk {
    taps: ideal.taps,
    half,
    shapes: shapes.map(shape => in_rows(shape, unit / error_limit)),
    excess: excess_after(errors, errors, 0.0, errors, 0.0, F64.infinity()),
    errors,
    uses: Map(),
    reach,
  }

  for index, coefficient in half { _ = walk.recount(Change { index, from: 0, to: coefficient }) }
  walk
}

// The last row is padded with zeros, which are never in excess.
fn in_rows(numbers: [F64], factor: F64) -> List<Row> {
  numbers.chunks(lanes).map(chunk => {
    var row = [F32(0); lanes]
    for lane, number in chunk { row[lane] = F32(number * factor) }
    row
  })
}

// Takes a random step if it's worse by no more than the allowance, and returns the change in cost.
fn Walk.try_step(edit self, edit rng: Rng, penalty: F64, allowance: F64) -> F64 {
  first = @propose(edit rng, rng.below(@half.size))
  other = rng.below(@half.size)
  second = if other != first.index and rng.chance(0.5) {
    @propose(edit rng, other)
  } else {
    Change { index: other, from: @half[other], to: @half[other] }
  }

  cost = @recount(first) + @recount(second)
  most_excess = @excess + (allowance - cost) / penalty
  (a, b) = (F32(first.to - first.from), F32(second.to - second.from))
  excess = excess_after(@errors, @shapes[first.index], a, @shapes[second.index], b, most_excess)
  if excess > most_excess {
    _ = @recount(second.undone()) + @recount(first.undone())
    return 0.0
  }

  add_shapes(edit @errors, @shapes[first.index], a, @shapes[second.index], b)
  @excess = excess
  @half[first.index] += first.to - first.from
  @half[second.index] += second.to - second.from
  cost
}

fn Change.undone(self) -> Change { Change { index: @index, from: @to, to: @from } }

// Picks a value nearby. It often clears some low bits, since that leaves fewer signed digits.
fn Walk.propose(self, edit rng: Rng, index: Size) -> Change {
  from = @half[index]
  distance = 1 + rng.below(@reach)
  near = if rng.chance(0.5) { from + distance } else { from - distance }
  step = 1 << rng.below(u64(@reach).bit_width() + 2)
  to = (near + (step - rng.below(2)) / 2).floor_div(step) * step
  Change { index, from, to: Coefficient.of(to) else from }
}

// Keeps `uses` up to date, and returns the change in the estimated sums.
fn Walk.recount(edit self, change: Change) -> F64 {
  if change.from == change.to { return 0.0 }
  @count(change.index, change.to, 1) - @count(change.index, change.from, -1)
}

// A tap that isn't 0 takes a sum to join the total. Its odd part takes at least one more, once
// for all that share it, and is likelier to need helpers the more signed digits it has.
fn Walk.count(edit self, index: Size, coefficient: Coefficient, uses: Int) -> F64 {
  if coefficient == 0 { return 0.0 }
  odd = Term.of(coefficient).odd.abs()
  edit count = @uses.get_or_insert(odd, 0)
  is_alone = min(count, count + uses) == 0
  count += uses
  joining = F64(design.copies(@taps, index))
  if odd > 1 and is_alone { joining + 0.75 + 0.125 * F64(digits.digit_count(odd)) } else { joining }
}

// What the excess would be with multiples of two shapes added. Most steps are bad ones, so it stops
// counting once it's past the most that the caller would accept.
fn excess_after(errors: [Row], first: [Row], a: F32, second: [Row], b: F32, most: F64) -> F64 {
  require first.size == errors.size, second.size == errors.size

  var total = 0.0, at: Size = 0
  while at < errors.size and total <= most {
    end = min(at + 8, errors.size)
    var sums = [F32(0); lanes]
    for i in at..end {
      for k in 0..lanes {
        beyond = (errors[i][k] + a * first[i][k] + b * second[i][k]).abs() - margin
        sums[k] += if beyond > 0.0 { beyond } else { 0.0 }
      }
    }

    total += F64(math.sum(sums))
    at = end
  }

  total
}

fn add_shapes(edit errors: [Row], first: [Row], a: F32, second: [Row], b: F32) {
  require first.size == errors.size, second.size == errors.size

  for i in 0..errors.size {
    for k in 0..lanes {
      errors[i][k] = errors[i][k] + a * first[i][k] + b * second[i][k]
    }
  }
}
