// Rules out most of a block's moves at once, from their outlines. It only ever rules out a move
// that changes nothing or would be refused, so the walk goes just where it would without it.
import masks
import ./estimate { Estimate, Nudges, eighths }
import ./excess { Shove }
import ./moves
import ./script { Block, block_rows, block_steps, lanes, unknown_luck }

// An outline has 16 bits for the distance, which is too few for a longer reach than this.
const longest_reach = 1 << 15

// These are far more than the rounding errors here, so the bounds hold in spite of them.
const allowance_slack = 1e-3
pub const excess_slack = 1.0001

// `most_doublings` is never too high by this much.
const curve_gap = 0.087

const ln_2 = 2.0.ln()

type Floats = [F32; block_steps]

pub type Screen {
  firsts: [Nudges; block_rows],
  seconds: [Nudges; block_rows],
  allowances: Floats = [0.0; block_steps],  // no move's is higher
  unsure: u64 = 0,                          // a bit for each move that its outline doesn't settle
  // What `hopeful` found: each move's two changes, and the most excess that it could be allowed.
  first_amounts: Floats = [0.0; block_steps],
  second_amounts: Floats = [0.0; block_steps],
  most_excess: Floats = [0.0; block_steps],
}

pub fn Screen.new() -> Screen {
  nothing = [Nudges { indexes: [0; lanes], offsets: [0; lanes], masks: [0; lanes] }; block_rows]
  Screen { firsts: nothing, seconds: nothing }
}

// Reads a block's moves, none of which is made at a higher temperature than this.
pub inline fn Screen.load(edit self, block: Block, reach: Int, temperature: F64) {
  @unsure = if reach > longest_reach { u64.max_value() } else { 0 }
  (distances, clearings) = (u32(min(reach, longest_reach)), u32(moves.clearings(reach)))
  per_doubling = F32(temperature * ln_2)
  for row in 0..block_rows {
    var unsure = u16(0)
    for k in 0..lanes {
      head = block.heads[row * lanes + k]
      has_second = head & (1 << 16) != 0
      first = read_nudge(block.firsts[row * lanes + k], distances, clearings)
      second = read_nudge(block.seconds[row * lanes + k], distances, clearings)
      @firsts[row].indexes[k] = i32((head >> 8) & 255)
      @firsts[row].offsets[k] = first.offset
      @firsts[row].masks[k] = first.mask
      @seconds[row].indexes[k] = i32(head & 255)
      @seconds[row].offsets[k] = if has_second { second.offset } else { 0 }
      @seconds[row].masks[k] = if has_second { second.mask } else { -1 }
      @allowances[row * lanes + k] = most_doublings(head >> 17) * per_doubling + allowance_slack
      is_unsure = (head >> 17 == unknown_luck) | first.is_unsure | (has_second & second.is_unsure)
      unsure |= if is_unsure { u16(1) << k } else { 0 }
    }

    @unsure |= u64(unsure) << (row * lanes)
  }
}

data Reading { offset: i32, mask: i32, is_unsure: Bool }

// The numbers are all small, so nothing wraps.
inline fn read_nudge(outline: u32, distances: u32, clearings: u32) -> Reading {
  scaled_distance = (outline >> 16) *% distances
  scaled_clearing = ((outline & 0xffff) >> 2) *% clearings
  distance = i32.wrap(scaled_distance >> 16) +% 1
  step = i32(1) <<% ((scaled_clearing >> 14) & 31)
  rounding = (step -% i32(outline & 1)) >> 1
  Reading {
    offset: if outline & 2 == 0 { rounding +% distance } else { rounding -% distance },
    mask: 0 -% step,
    is_unsure: is_on_edge(scaled_distance, distances, 16)
      | is_on_edge(scaled_clearing, clearings, 14),
  }
}

// Whether the rest of a draw could carry into the next choice, or get the draw thrown away.
inline fn is_on_edge(scaled: u32, choices: u32, bits: Int) -> Bool {
  (0 -% scaled) & ((1 << bits) - 1) < choices
}

// At least -log2(1 - luck). A float's bits are its logarithm with the curve cut straight.
inline fn most_doublings(luck: u32) -> F32 {
  left = F32(i32(luck ^ unknown_luck))
  F32(i32.wrap(F32(1 << 15).bits() -% left.bits())) * (1.0 / F32(1 << 23))
}

// Bounds on -ln(1 - luck) for one of a block's moves that isn't unsure.
pub inline fn luck_bounds(block: Block, at: Size) -> (F64, F64) {
  luck = block.heads[at] >> 17
  least = if luck == 0 { 0.0 } else { max(F64(most_doublings(luck - 1)) - curve_gap, 0.0) }
  (least * ln_2, F64(most_doublings(luck)) * ln_2 + allowance_slack)
}

// What a walk's moves are judged by. `unit` is what a coefficient of 1 stands for.
pub data Terms { excess: F64, penalty: F64, unit: F32, probe_slack: F32 }

// Of the moves whose bits are pending, returns those that aren't too dear to be made.
pub inline fn Screen.hopeful(edit self, pending: u64, estimate: Estimate, terms: Terms) -> u64 {
  if not estimate.can_screen() { @unsure = u64.max_value() }
  most_now = F32(terms.excess * excess_slack) + terms.probe_slack
  per_sum = F32(excess_slack / terms.penalty)
  var found = @unsure
  for row in pending.trailing_zeros() / lanes..block_rows {
    outcomes = estimate.outcomes(@firsts[row], @seconds[row])
    var bits = u16(0)
    for k in 0..lanes {
      at = row * lanes + k
      spare = @allowances[at] - F32(outcomes.least_costs[k]) * (1.0 / eighths)
      most = spare * per_sum + most_now
      @first_amounts[at] = F32(outcomes.firsts[k]) * terms.unit
      @second_amounts[at] = F32(outcomes.seconds[k]) * terms.unit
      @most_excess[at] = most
      is_hopeful = (most >= 0.0) & (outcomes.firsts[k] | outcomes.seconds[k] != 0)
      bits |= if is_hopeful { u16(1) << k } else { 0 }
    }

    found |= u64(bits) << (row * lanes)
  }

  found & pending
}

// A hopeful move's two changes, and the most excess that it could be allowed.
pub data Prospect { first: Shove, second: Shove, most_excess: F32 }

pub inline fn Screen.prospect(self, at: Size) -> Prospect {
  Prospect {
    first: Shove { index: @firsts[at / lanes].indexes[at % lanes], amount: @first_amounts[at] },
    second: Shove { index: @seconds[at / lanes].indexes[at % lanes], amount: @second_amounts[at] },
    most_excess: @most_excess[at],
  }
}

// If so, its prospect means nothing.
pub inline fn Screen.is_unsure(self, at: Size) -> Bool { (@unsure >> at) & 1 == 1 }

// The moves that might be allowed to be this much worse.
pub inline fn Screen.lucky(self, least_allowance: F32) -> u64 {
  @unsure | masks.bitmask_x64(at => @allowances[at] >= least_allowance)
}
