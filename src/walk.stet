// One search for cheap coefficients, at one length and one scale.
//
// It anneals. A step changes a coefficient or two, and is judged by an estimate of the sums,
// plus a penalty for any error beyond the limit. The penalty rises while the coefficients are
// outside the limit and falls while they're inside, so the walk keeps to the edge, where the cheap
// ones are. The results are only proposals, which the compiler measures and costs properly.
//
// `finish_alone` says what a walk does. `follow` makes just the same moves, but only a few in a
// hundred are made, so it turns the rest down as cheaply as it can: first by a screen of their
// costs, and then by a few probes of their errors.
import random
import ./design
import ./digits { Coefficient }
import ./estimate { Change, Estimate, eighths }
import ./excess { Errors, Ground, Shapes, Shove }
import ./moves { Move, Nudge }
import ./probes { Probes }
import ./response { Filter, ScaleBits }
import ./rounding
import ./screen { Prospect, Screen, Terms, excess_slack, luck_bounds }
import ./script { Script, block_steps }

part barrier

// These were tuned by trial. A walk that starts with a low penalty strays, and never gets back.
const hottest = 0.5  // in sums
const coolest = 0.1
const first_penalty = 30.0
const highest_penalty = 1000.0
const stride = 0.1  // of the tightest tolerance

const proposals = 4

pub type Walk {
  taps: design.Taps,
  pub readonly scale_bits: ScaleBits,
  unit: F32,  // what a coefficient of 1 stands for
  steps: Size,
  reach: Int,  // how far a coefficient can usefully move in one step
  estimate: Estimate,
  errors: Errors,
  probes: Probes,
  penalty: F64 = first_penalty,
  cost: Int = 0,  // what the estimate has gained since the start
  best_cost: Int = Int.max_value(),
  pub readonly found: List<Filter> = [],  // the last few filters that were the cheapest so far
  last_move: Size = 0,  // the step at which it was made
  barrier: F32? = none,  // if the walk is stuck, no move with a lower allowance can be made
  // Set if a draw was thrown away, which happens to fewer than one in 10^10. The walk's moves are
  // no longer the script's then, so it has to start again by itself.
  pub readonly has_left_script: Bool = false,
}

// It's none if a coefficient would be too large at this scale.
pub fn Walk.start(ground: Ground, shapes: Shapes, scale_bits: ScaleBits, steps: Size) -> Walk? {
  ideal = ground.ideal
  half = try rounding.rounded_half(ideal, scale_bits)
  tightest = ideal.points.min_by(point => point.goal.tolerance) else panic("a request has a band")
  reach = tightest.goal.tolerance * ground.error_limit * F64(1 << scale_bits) * stride
  errors = Errors(ground, half, scale_bits)
  var walk = Walk {
    taps: ideal.taps,
    scale_bits,
    unit: 1.0 / F32(1 << scale_bits),
    steps,
    reach: reach.to_int_clamped(1, digits.max_coefficient),
    estimate: Estimate(ideal.taps, half),
    probes: Probes(shapes, errors),
    errors,
  }

  if steps > 0 { walk.propose_if_best() }
  walk
}

pub simd fn Walk.follow(edit self, shapes: Shapes, script: Script) {
  if @has_left_script { return }
  if @barrier is none and @is_stuck(script.first_step) { @barrier = @find_barrier(shapes) }
  var screen = Screen.new()
  probe_slack = @probe_slack(shapes)
  for number, block in script.blocks {
    first_step = script.first_step + number * block_steps
    @adjust_penalty()
    screen.load(block, @reach, @temperature(first_step))
    in_search = u64.max_value() >> max(first_step + block_steps - @steps, 0)
    var pending = if @barrier is some(least) { in_search & screen.lucky(least) } else { in_search }
    while pending != 0 {
      terms = Terms { excess: @errors.excess, penalty: @penalty, unit: @unit, probe_slack }
      var hopeful = screen.hopeful(pending, @estimate, terms)
      pending = 0
      while hopeful != 0 {
        at = hopeful.trailing_zeros()
        hopeful &= hopeful - 1
        prospect = screen.prospect(at)
        has_moved = if screen.is_unsure(at) {
          move = script.move(number * block_steps + at, @reach) else {
            @has_left_script = true
            return
          }

          @try_move(shapes, first_step + at, move)
        } else {
          @probes.excess_after(prospect.first, prospect.second) <= prospect.most_excess
            and @try_prospect(shapes, script, number, at, prospect)
        }

        if has_moved {
          pending = in_search & (~u64(1) <<% at)
          break
        }
      }
    }
  }
}

fn Walk.probe_slack(self, shapes: Shapes) -> F32 {
  probes.slack(shapes, F32(moves.furthest(@reach)) * @unit)
}

// Takes every step in full, with draws of its own.
pub fn Walk.finish_alone(edit self, shapes: Shapes) {
  var rng = random.new(1)
  for step in 0..@steps {
    if step % block_steps == 0 { @adjust_penalty() }
    _ = @try_move(shapes, step, Move.draw(() => rng.next(), @estimate.half.size, @reach))
  }
}

// It's called once for each block, so a block's size is part of the search's tuning.
fn Walk.adjust_penalty(edit self) {
  @penalty =
    (@penalty * if @errors.excess > 0.0 { 1.01 } else { 0.97 }).clamp(0.01, highest_penalty)
}

fn Walk.temperature(self, step: Size) -> F64 {
  hottest + (coolest - hottest) * F64(step) / F64(@steps)
}

// Makes a move if it's worse by no more than its luck allows. Returns whether anything changed.
simd fn Walk.try_move(edit self, shapes: Shapes, step: Size, move: Move) -> Bool {
  first = @change_by(move.first)
  second = if move.second is some(nudge) {
    @change_by(nudge)
  } else {
    Change { ..first, to: first.from }
  }

  if first.from == first.to and second.from == second.to { return false }

  cost = @estimate.cost(first, second)
  most_excess = @most_excess(step, -(1.0 - move.luck).ln(), cost)
  excess = @errors.try_change(shapes, @shove(first), @shove(second), most_excess)
  if excess > most_excess { return false }
  @make(step, first, second, cost, excess)
  true
}

// The same, for a move that the screen has worked out. Many of those fail without an exact cost.
simd fn Walk.try_prospect(
  edit self,
  shapes: Shapes,
  script: Script,
  block: Size,
  at: Size,
  prospect: Prospect,
) -> Bool {
  var a = prospect.first, b = prospect.second
  if a.amount == 0.0 { swap(edit a, edit b) }
  excess = @errors.try_change(shapes, a, b, F64(prospect.most_excess))
  if excess > F64(prospect.most_excess) {
    @probes.note_miss(shapes, @errors)
    return false
  }

  (first, second) = (@change_for(a), @change_for(b))
  cost = @estimate.cost(first, second)
  step = script.first_step + block * block_steps + at

  // The exact luck takes a logarithm, and is seldom needed.
  (least, most) = luck_bounds(script.blocks[block], at)
  if excess > @most_excess(step, least, cost) {
    if excess > @most_excess(step, most, cost) { return false }
    luck = script.luck(block * block_steps + at)
    if excess > @most_excess(step, -(1.0 - luck).ln(), cost) { return false }
  }

  @make(step, first, second, cost, excess)
  true
}

// A move may be worse by `temperatures` times the temperature.
inline fn Walk.most_excess(self, step: Size, temperatures: F64, cost: Int) -> F64 {
  allowance = @temperature(step) * temperatures
  @errors.excess + (allowance - F64(cost) / eighths) / @penalty
}

inline fn Walk.make(edit self, step: Size, first: Change, second: Change, cost: Int, excess: F64) {
  @errors.keep_change(excess)
  @probes.change(@shove(first), @shove(second))
  if first.from != first.to { @estimate.apply(first) }
  if second.from != second.to { @estimate.apply(second) }
  @cost += cost
  (@last_move, @barrier) = (step, none)
  if step + 1 < @steps { @propose_if_best() }
}

inline fn Walk.change_for(self, shove: Shove) -> Change {
  from = @estimate.half[shove.index]
  distance = (shove.amount * F32(1 << @scale_bits)).to_int() else panic("a nudge is a whole number")
  Change { index: shove.index, from, to: from + distance }
}

inline fn Walk.change_by(self, nudge: Nudge) -> Change {
  from = @estimate.half[nudge.index]
  Change { index: nudge.index, from, to: Coefficient.of(nudge.applied_to(from)) else from }
}

inline fn Walk.shove(self, change: Change) -> Shove {
  Shove { index: change.index, amount: F32(change.to - change.from) * @unit }
}

inline fn Walk.propose_if_best(edit self) {
  if (@errors.excess == 0.0) & (@cost < @best_cost) {
    @best_cost = @cost
    if @found.size == proposals { _ = @found.remove(0) }
    @found.push(rounding.filter_of(@estimate.half, @taps, @scale_bits))
  }
}
