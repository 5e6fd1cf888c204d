// The search's random moves. A move doesn't depend on the coefficients that it's tried on.
import ./generators { fraction_of }

// Adds the offset to a coefficient, and then clears that many low bits.
pub data Nudge { index: Size, offset: Int, cleared_bits: Int where 0 <= it <= 32 }

// `luck` is from 0 up to 1, and the higher it is, the worse a move may be and still be taken.
pub data Move { luck: F64, first: Nudge, second: Nudge? }

// Picks among `count` coefficients, and moves each by about `reach` at most. `next` gives 64 random
// bits.
pub inline fn Move.draw(next: fn() -> u64, count: Int, reach: Int) -> Move {
  luck = fraction_of(next())
  index = below(next, count)
  first = Nudge.draw(next, index, reach)
  other = below(next, count)
  if other == index or next() >> 63 == 1 { return Move { luck, first, second: none } }
  Move { luck, first, second: Nudge.draw(next, other, reach) }
}

// It often clears some low bits, since that leaves fewer signed digits.
inline fn Nudge.draw(next: fn() -> u64, index: Size, reach: Int) -> Nudge {
  distance = 1 + below(next, reach)
  signed = distance * (1 - 2 * Int(next() >> 63))
  cleared_bits = below(next, clearings(reach))
  rounding = ((1 << cleared_bits) - Int(next() >> 63)) >> 1
  Nudge { index, offset: signed + rounding, cleared_bits }
}

// How many choices there are for the number of bits to clear.
pub fn clearings(reach: Int) -> Int { u64(reach).bit_width() + 2 }

// No nudge moves a number further than this.
pub fn furthest(reach: Int) -> Int { reach + (1 << (clearings(reach) - 2)) }

pub fn Nudge.applied_to(self, number: Int) -> Int { (number + @offset) & -(1 << @cleared_bits) }

// What `Rng.below` gives. It throws away the rare draw that would make some numbers likelier.
inline fn below(next: fn() -> u64, limit: Int) -> Int {
  require limit >= 1

  loop {
    draw = next()
    fraction = draw *% u64(limit)
    if fraction >= u64(limit) or fraction >= (0 -% u64(limit)) % u64(limit) {
      return Int(draw.mul_high(u64(limit)))
    }
  }
}
