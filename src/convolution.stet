// Compares a program's outputs with ordinary multiplication and summing.

const lanes = 16

// This many rows of sums stay in vector registers while all of the taps are added to them.
const rows = 8
const span = rows * lanes

// Two taps with the same coefficient, as a symmetric filter has, need only one multiplication.
// Places count from the oldest sample that the filter can see.
data Pair { coefficient: i32, place: u16, other_place: u16 }
data Single { coefficient: i32, place: u16 }

// The sums are taken modulo 2^32. That loses nothing for a verified firmware's coefficients, since
// it's proved that their sum fits in 32 bits for any input in range.
pub type Convolution { pub readonly taps: Size, pairs: List<Pair>, singles: List<Single> }

pub fn Convolution.new(coefficients: [Int]) -> Convolution {
  var pairs = List<Pair>(), unpaired = Map<Int, u16>()
  for place, coefficient in coefficients.reversed() {
    if coefficient == 0 { continue }
    if unpaired.swap_remove(coefficient) is some(other_place) {
      pairs.push(Pair { coefficient: i32.wrap(coefficient), place: u16(place), other_place })
    } else {
      unpaired[coefficient] = u16(place)
    }
  }

  singles =
    unpaired.map((coefficient, place) => Single { coefficient: i32.wrap(coefficient), place })
  Convolution { taps: coefficients.size, pairs, singles }
}

// The history ends with the outputs' own samples, and starts with those that the first one needs.
pub simd fn Convolution.gives(self, history: [i32], outputs: [i32]) -> Bool {
  require history.size == outputs.size + @taps - 1

  var differences = [i32(0); lanes]
  for at in 0..outputs.size - span + 1 by span {
    var sums = [[i32(0); lanes]; rows]
    for pair in @pairs {
      (xs, ys) = (history[at + pair.place..][..span], history[at + pair.other_place..][..span])
      for row in 0..rows {
        for k in 0..lanes {
          sums[row][k] +%= pair.coefficient *% (xs[row * lanes + k] +% ys[row * lanes + k])
        }
      }
    }

    for single in @singles {
      xs = history[at + single.place..][..span]
      for row in 0..rows {
        for k in 0..lanes { sums[row][k] +%= single.coefficient *% xs[row * lanes + k] }
      }
    }

    made = outputs[at..][..span]
    for row in 0..rows {
      for k in 0..lanes { differences[k] |= sums[row][k] ^ made[row * lanes + k] }
    }
  }

  for at in outputs.size / span * span..outputs.size {
    if @sum_for(history[at..]) != outputs[at] { return false }
  }

  differences == [0; lanes]
}

inline fn Convolution.sum_for(self, samples: [i32]) -> i32 {
  var sum = i32(0)
  for pair in @pairs {
    sum +%= pair.coefficient *% (samples[pair.place] +% samples[pair.other_place])
  }

  for single in @singles { sum +%= single.coefficient *% samples[single.place] }
  sum
}
