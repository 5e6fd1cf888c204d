// A quick estimate of a symmetric filter's sums, in eighths of one.
//
// A tap that isn't 0 takes a sum to join the total. Its odd part takes at least one more, once
// for all that share it, and is likelier to need helpers the more signed digits it has.
import ./design { Taps }
import ./digits { Coefficient }
import ./script { lanes }

pub const eighths = 8

// A table is read this many entries at a time, by shuffles.
const bank_size = 32

// A coefficient fits in an entry, and exactly in an F32, if it's smaller than this.
const entry_limit = 1 << 23
const refund_bits = 6
const highest_price = 6 + 12  // for such a coefficient's odd part

// Odd parts are sorted into this many classes, by their leading bits.
const classes = 512

pub type Lanes = [i32; lanes]
type Bank = [i32; bank_size]

pub data Change { index: Size, from: Coefficient, to: Coefficient }

// What's known of 32 coefficients. The last group is padded with zeros.
data Group {
  odds: Bank,
  sharers: Bank,  // how many coefficients have the same odd part, including this one
  prices: Bank,   // of the odd part
  bases: Bank,    // the entries, as they'd be if every odd part were widely shared
  entries: Bank,  // the coefficient, above the most that dropping it alone can save
}

pub type Estimate {
  taps: Taps,
  pub readonly half: List<Coefficient>,
  groups: List<Group>,
  class_uses: [u16; classes] = [0; classes],
  used_classes: [u32; lanes] = [0; lanes],  // a bit for each
  too_large: Int = 0,                       // how many coefficients don't fit in an entry
}

Estimate is Equal

pub fn Estimate.new(taps: Taps, half: [Coefficient]) -> Estimate {
  zeros = [i32(0); bank_size]
  size = half.size.ceil_div(bank_size)
  sharers = [i32(size * bank_size); bank_size]
  empty = Group { odds: zeros, sharers, prices: zeros, bases: zeros, entries: zeros }
  var estimate = Estimate {
    taps,
    half: List.filled(half.size, Coefficient(0)),
    groups: List.filled(size, empty),
  }

  // The class of 0 and 1 always counts as used, since they cost nothing to build.
  estimate.class_uses[0] = u16(half.size + 1)
  for index, coefficient in half { estimate.apply(Change { index, from: 0, to: coefficient }) }
  estimate
}

// What two changes to different coefficients would add to the estimate.
pub inline fn Estimate.cost(self, first: Change, second: Change) -> Int {
  alone = @cost_after(first, 0, 0)
  if second.from == second.to { return alone }
  alone + @cost_after(second, odd_part(first.from), odd_part(first.to))
}

// The cost of a change, if another has already swapped a use of one odd part for a use of another.
inline fn Estimate.cost_after(self, change: Change, dropped: i32, added: i32) -> Int {
  (from, to) = (odd_part(change.from), odd_part(change.to))
  joining = @joining(change.index) * (Int(to != 0) - Int(from != 0))
  sharers = @groups[change.index / bank_size].sharers[change.index % bank_size]
  others_from = sharers - Int(from == dropped) + Int(from == added) - 1
  others_to = @uses(to) - Int(to == dropped) + Int(to == added)
  building = price(to) * Int(others_to == 0) - price(from) * Int(others_from == 0)
  joining + building * Int(from != to)
}

inline fn Estimate.joining(self, index: Size) -> Int { eighths * design.copies(@taps, index) }

pub inline fn Estimate.apply(edit self, change: Change) {
  (from, to) = (odd_part(change.from), odd_part(change.to))
  @half[change.index] = change.to
  @too_large += Int(change.to.abs() >= entry_limit) - Int(change.from.abs() >= entry_limit)
  @count_class(class_of(from), -1)
  @count_class(class_of(to), 1)

  // `least_cost` charges two sums for joining, so the middle tap gets one of them back.
  refund = if change.to == 0 { 2 * eighths - @joining(change.index) } else { 2 * eighths }
  base = i32.wrap(change.to << refund_bits | refund)
  (sharers, to_price) = (i32(@uses(to) + Int(from != to)), i32(price(to)))
  for number, edit group in @groups {
    place = i32(change.index - number * bank_size)
    for k in 0..bank_size {
      is_changed = i32(k) == place
      odd = group.odds[k]
      shared = group.sharers[k] +% i32(odd == to) -% i32(odd == from)
      group.odds[k] = if is_changed { to } else { odd }
      group.sharers[k] = if is_changed { sharers } else { shared }
      group.prices[k] = if is_changed { to_price } else { group.prices[k] }
      group.bases[k] = if is_changed { base } else { group.bases[k] }
      group.entries[k] = group.bases[k] +% if group.sharers[k] <= 1 { group.prices[k] } else { 0 }
    }
  }
}

inline fn Estimate.count_class(edit self, class: u32, uses: Int) {
  @class_uses[class] = u16(@class_uses[class] + uses)
  edit word = @used_classes[class / 32]
  word = word & ~(1 << (class % 32)) | u32(@class_uses[class] > 0) << (class % 32)
}

inline fn Estimate.uses(self, odd: i32) -> Int {
  var count = 0
  for group in @groups {
    var same = u32(0)
    for k in 0..bank_size {
      same |= if group.odds[k] == odd { u32(1) << k } else { 0 }
    }

    count += same.count_ones()
  }

  count
}

// One nudge of each of 16 moves. It adds the offset, and keeps the bits that are in the mask.
pub data Nudges { indexes: Lanes, offsets: Lanes, masks: Lanes }

// How far two nudges move their coefficients, and a number that their `cost` is never below.
pub data Outcomes { firsts: Lanes, seconds: Lanes, least_costs: Lanes }

pub fn Estimate.can_screen(self) -> Bool { @too_large == 0 }

// It means nothing unless `can_screen()` is true and the offsets are below 2^23. Then no arithmetic
// here wraps.
pub inline fn Estimate.outcomes(self, firsts: Nudges, seconds: Nudges) -> Outcomes {
  var first = [i32(0); lanes], second = [i32(0); lanes]
  for number, group in @groups {
    for k in 0..lanes {
      (a, b) = (firsts.indexes[k], seconds.indexes[k])
      first[k] = if a >> 5 == i32.wrap(number) { group.entries[a & 31] } else { first[k] }
      second[k] = if b >> 5 == i32.wrap(number) { group.entries[b & 31] } else { second[k] }
    }
  }

  var found = Outcomes { firsts: [0; lanes], seconds: [0; lanes], least_costs: [0; lanes] }
  used = @used_classes
  for k in 0..lanes {
    (from_a, from_b) = (first[k] >> refund_bits, second[k] >> refund_bits)
    to_a = (from_a +% firsts.offsets[k]) & firsts.masks[k]
    to_b = (from_b +% seconds.offsets[k]) & seconds.masks[k]
    (class_a, class_b) = (class_of(to_a), class_of(to_b))
    new_a = (~used[class_a / 32] >> (class_a % 32)) & 1
    new_b = (~used[class_b / 32] >> (class_b % 32)) & 1
    cost_a = least_cost(first[k], to_a, new_a)
    alone_b = least_cost(second[k], to_b, if class_a == class_b { 0 } else { new_b })

    // Together they may drop the only two uses of an odd part.
    may_share = (mantissa(from_a) == mantissa(from_b)) & (mantissa(from_a) != 0)
    cost_b = if may_share { alone_b -% highest_price } else { alone_b }
    found.firsts[k] = to_a -% from_a
    found.seconds[k] = to_b -% from_b
    found.least_costs[k] = (if to_a == from_a { 0 } else { cost_a })
      +% if to_b == from_b { 0 } else { cost_b }
  }

  found
}

// `new_odds` is 1 if the odd part's class is unused, and otherwise 0.
inline fn least_cost(entry: i32, to: i32, new_odds: u32) -> i32 {
  building = i32.wrap((u32.wrap(to) ^ u32.wrap(to +% to +% to)).count_ones()) +% 6
  charge = if to == 0 { 0 } else { 2 * eighths +% (building & (0 -% i32.wrap(new_odds))) }
  charge -% (entry & ((1 << refund_bits) - 1))
}

// It depends on neither the sign nor any factors of two.
inline fn mantissa(number: i32) -> u32 { F32(number).bits() % (1 << 23) }

inline fn class_of(number: i32) -> u32 { (F32(number).bits() >> 14) % classes }

// It's never negative, and it's 0 for 0.
inline fn odd_part(coefficient: Coefficient) -> i32 {
  size = u32(coefficient.abs())
  i32(size >> (size | 1 << 31).trailing_zeros())
}

// What it takes to build an odd part.
inline fn price(odd: i32) -> Int { (6 + digits.digit_count(odd)) * Int(odd > 1) }
