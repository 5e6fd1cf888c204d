// Compares a program's outputs with ordinary multiplication and summing.
import ./program { convolution }

part proofs/convolution

const lanes = 16

// This many rows of sums stay in vector registers while all of the taps are added to them.
const rows = 8
const span = rows * lanes

type Sums = [[i32; lanes]; rows]

// Two taps with the same coefficient, as a symmetric filter has, need only one multiplication.
// Places count from the oldest sample that the filter can see.
data Pair { coefficient: Int, place: u16, other_place: u16 }
data Single { coefficient: Int, place: u16 }

// The sums are taken modulo 2^32. That loses nothing for a firmware whose values take one word,
// since it's proved that its sum fits in 32 bits for any input in range.
pub type Convolution {
  pub readonly taps: Size,
  pairs: List<Pair>,
  singles: List<Single>,
  pub readonly coefficients: ProofOnly<List<Int>>,
}
  claim @taps == @coefficients.size
  claim every window: List<i32> {
    if window.size >= @taps {
      sum_of_pairs(@pairs, window) + sum_of_singles(@singles, window)
        == convolution(@coefficients, window[..@taps])
    }
  }

pub fn Convolution.new(coefficients: [Int]) -> Convolution {
  claim result.coefficients == coefficients

  var pairs = List<Pair>(), unpaired = Map<Int, u16>()
  for place in 0..coefficients.size {
    invariant every window: List<i32> {
      if window.size >= coefficients.size {
        sum_of_pairs(pairs, window) + sum_of_unpaired(unpaired, window)
          == sum_of_oldest(coefficients, window, place)
      }
    }

    coefficient = coefficients[coefficients.size - 1 - place]
    if coefficient == 0 { continue }
    if unpaired.swap_remove(coefficient) is some(other_place) {
      pairs.push(Pair { coefficient, place: u16(place), other_place })
    } else {
      unpaired[coefficient] = u16(place)
    }
  }

  singles =
    unpaired.entry_list().map(entry => Single { coefficient: entry.key, place: entry.value })
  Convolution { taps: coefficients.size, pairs, singles, coefficients: proof_only(coefficients) }
}

// The history ends with the outputs' own samples, and starts with those that the first one needs.
pub simd fn Convolution.gives(self, history: [i32], outputs: [i32]) -> Bool {
  require history.size == outputs.size + @taps - 1
  claim result == every at, output in outputs {
    output == i32.wrap(convolution(@coefficients, history[at..][..@taps]))
  }

  var differences = [i32(0); lanes]
  for number in 0..outputs.size / span {
    invariant are_zeros(differences) == @agrees(history, outputs, number * span)

    sums = @sums_for(history[number * span..])
    made = outputs[number * span..][..span]
    for row in 0..rows {
      invariant are_zeros(differences) == @agrees(history, outputs, number * span + row * lanes)

      for k in 0..lanes {
        invariant are_zeros(differences)
          == @agrees(history, outputs, number * span + row * lanes + k)

        proof difference_stays(differences[k], sums[row][k], made[row * lanes + k])
        differences[k] |= sums[row][k] ^ made[row * lanes + k]
      }
    }
  }

  for at in outputs.size / span * span..outputs.size {
    if @sum_for(history[at..]) != outputs[at] { return false }
  }

  differences == [0; lanes]
}

// What `sum_for` gives from each of the first samples on.
inline fn Convolution.sums_for(self, samples: [i32]) -> Sums {
  require samples.size >= span + @taps - 1
  claim every at in 0..span {
    result[at / lanes][at % lanes] == i32.wrap(convolution(@coefficients, samples[at..][..@taps]))
  }

  var sums = [[i32(0); lanes]; rows]
  for done, pair in @pairs {
    invariant every at in 0..span {
      sums[at / lanes][at % lanes] == i32.wrap(sum_of_pairs(@pairs[..done], samples[at..]))
    }

    (xs, ys) = (samples[pair.place..][..span], samples[pair.other_place..][..span])
    spec before = sums
    add_products(edit sums, i32.wrap(pair.coefficient), at => xs[at] +% ys[at])
    prove every at in 0..span {
      sums[at / lanes][at % lanes] == i32.wrap(sum_of_pairs(@pairs[..done + 1], samples[at..]))
    } by {
      prove sums[at / lanes][at % lanes]
        == before[at / lanes][at % lanes] +% i32.wrap(pair.coefficient) *% (xs[at] +% ys[at])
      pair_is_added(@pairs, done, samples[at..])
    }
  }

  for done, single in @singles {
    invariant every at in 0..span {
      sums[at / lanes][at % lanes] == i32.wrap(
        sum_of_pairs(@pairs, samples[at..]) + sum_of_singles(@singles[..done], samples[at..])
      )
    }

    xs = samples[single.place..][..span]
    spec before = sums
    add_products(edit sums, i32.wrap(single.coefficient), at => xs[at])
    prove every at in 0..span {
      sums[at / lanes][at % lanes] == i32.wrap(
        sum_of_pairs(@pairs, samples[at..]) + sum_of_singles(@singles[..done + 1], samples[at..])
      )
    } by {
      prove sums[at / lanes][at % lanes]
        == before[at / lanes][at % lanes] +% i32.wrap(single.coefficient) *% xs[at]
      single_is_added(@singles, done, samples[at..], sum_of_pairs(@pairs, samples[at..]))
    }
  }

  sums
}

inline fn add_products(edit sums: Sums, coefficient: i32, sample_at: fn(Int) -> i32) {
  claim every at in 0..span {
    sums[at / lanes][at % lanes]
      == (old sums)[at / lanes][at % lanes] +% coefficient *% sample_at(at)
  }

  for row in 0..rows {
    for k in 0..lanes { sums[row][k] +%= coefficient *% sample_at(row * lanes + k) }
  }
}

inline fn Convolution.sum_for(self, samples: [i32]) -> i32 {
  require samples.size >= @taps
  claim result == i32.wrap(convolution(@coefficients, samples[..@taps]))

  var sum = i32(0)
  for done, pair in @pairs {
    invariant sum == i32.wrap(sum_of_pairs(@pairs[..done], samples))

    sum +%= i32.wrap(pair.coefficient) *% (samples[pair.place] +% samples[pair.other_place])
    proof pair_is_added(@pairs, done, samples)
  }

  for done, single in @singles {
    invariant sum
      == i32.wrap(sum_of_pairs(@pairs, samples) + sum_of_singles(@singles[..done], samples))

    sum +%= i32.wrap(single.coefficient) *% samples[single.place]
    proof single_is_added(@singles, done, samples, sum_of_pairs(@pairs, samples))
  }

  sum
}

// The comparison for outputs that may pass 32 bits. It takes the same history as `gives`.
pub fn gives_wide(coefficients: [Int], history: [i32], outputs: [i128]) -> Bool {
  require history.size == outputs.size + coefficients.size - 1
  claim result == every at, output in outputs {
    output == convolution(coefficients, history[at..][..coefficients.size])
  }

  for at, output in outputs {
    if output != wide_sum(coefficients, history[at..][..coefficients.size]) { return false }
  }

  true
}

fn wide_sum(coefficients: [Int], window: [i32]) -> i128 {
  require window.size == coefficients.size
  claim result == convolution(coefficients, window)

  var sum = i128(0)
  for place, sample in window {
    invariant sum == sum_of_oldest(coefficients, window, place)

    sum += i128(coefficients[coefficients.size - 1 - place]) * sample
  }

  sum
}
