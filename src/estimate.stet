// A quick estimate of a symmetric filter's additions, in eighths of one.
//
// A tap that isn't 0 takes an addition to join the sum. Its odd part takes at least one more, once
// for all that share it, and is likelier to need helpers the more signed digits it has.
import ./design { Taps }
import ./digits { Coefficient }

pub const eighths = 8

const lanes = 16

pub data Change { index: Size, from: Coefficient, to: Coefficient }

pub type Estimate {
  taps: Taps,
  pub readonly half: List<Coefficient>,
  odds: List<[i32; lanes]>,  // each coefficient's odd part, padded with zeros
}

Estimate is Equal

pub fn Estimate.new(taps: Taps, half: [Coefficient]) -> Estimate {
  var estimate = Estimate {
    taps,
    half: List.filled(half.size, Coefficient(0)),
    odds: List.filled(half.size.ceil_div(lanes), [i32(0); lanes]),
  }

  for index, coefficient in half { estimate.apply(Change { index, from: 0, to: coefficient }) }
  estimate
}

// What two changes to different coefficients would add to the estimate.
pub inline fn Estimate.cost(self, first: Change, second: Change) -> Int {
  alone = @cost_after(first, 0, 0)
  if second.from == second.to { return alone }
  alone + @cost_after(second, odd_part(first.from), odd_part(first.to))
}

// The cost of a change, if another has already swapped a use of one odd part for a use of another.
inline fn Estimate.cost_after(self, change: Change, dropped: i32, added: i32) -> Int {
  (from, to) = (odd_part(change.from), odd_part(change.to))
  joining = eighths * design.copies(@taps, change.index) * (Int(to != 0) - Int(from != 0))
  others_from = @uses(from) - Int(from == dropped) + Int(from == added) - 1
  others_to = @uses(to) - Int(to == dropped) + Int(to == added)
  building = price(to) * Int(others_to == 0) - price(from) * Int(others_from == 0)
  joining + building * Int(from != to)
}

pub inline fn Estimate.apply(edit self, change: Change) {
  @half[change.index] = change.to
  @odds[change.index / lanes][change.index % lanes] = odd_part(change.to)
}

inline fn Estimate.uses(self, odd: i32) -> Int {
  var count = 0
  for row in @odds {
    var same = u16(0)
    for k in 0..lanes {
      same |= if row[k] == odd { u16(1) << k } else { 0 }
    }

    count += same.count_ones()
  }

  count
}

// It's never negative, and it's 0 for 0.
inline fn odd_part(coefficient: Coefficient) -> i32 {
  size = u32(coefficient.abs())
  i32(size >> (size | 1 << 31).trailing_zeros())
}

// What it takes to build an odd part.
inline fn price(odd: i32) -> Int { (6 + digits.digit_count(odd)) * Int(odd > 1) }
