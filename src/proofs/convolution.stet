part of convolution

spec fn term(coefficient: Int, window: [i32], place: u16) -> Int {
  if place < window.size { coefficient * window[place] } else { 0 }
}

spec fn sum_of_pairs(pairs: [Pair], window: [i32]) -> Int {
  pairs.sum(
    pair => term(pair.coefficient, window, pair.place)
      + term(pair.coefficient, window, pair.other_place)
  )
}

spec fn sum_of_singles(singles: [Single], window: [i32]) -> Int {
  singles.sum(single => term(single.coefficient, window, single.place))
}

spec fn sum_of_unpaired(unpaired: Map<Int, u16>, window: [i32]) -> Int {
  unpaired.entry_list().sum(entry => term(entry.key, window, entry.value))
}

// What the oldest samples add to the sum.
spec fn sum_of_oldest(coefficients: [Int], window: [i32], count: Int) -> Int {
  require 0 <= count <= coefficients.size <= window.size

  convolution(coefficients[coefficients.size - count..], window[..count])
}

spec fn are_zeros(differences: [i32]) -> Bool {
  every difference in differences { difference == 0 }
}

// The first outputs are right.
spec fn Convolution.agrees(self, history: [i32], outputs: [i32], count: Int) -> Bool {
  count <= outputs.size and history.size == outputs.size + @taps - 1 and every at in 0..count {
    outputs[at] == i32.wrap(convolution(@coefficients, history[at..][..@taps]))
  }
}

proof fn difference_stays(before: i32, a: i32, b: i32) {
  claim (before | (a ^ b) == 0) == (before == 0 and a == b)
}

proof fn product_wraps(sum: Int, coefficient: Int, sample: Int) {
  claim i32.wrap(sum) +% i32.wrap(coefficient) *% i32.wrap(sample)
    == i32.wrap(sum + coefficient * sample)
}

proof fn pair_is_added(pairs: [Pair], done: Int, window: [i32]) {
  require 0 <= done < pairs.size,
    pairs[done].place < window.size,
    pairs[done].other_place < window.size
  claim i32.wrap(sum_of_pairs(pairs[..done + 1], window))
    == i32.wrap(sum_of_pairs(pairs[..done], window)) +% i32.wrap(pairs[done].coefficient) *% (
      window[pairs[done].place] +% window[pairs[done].other_place]
    )

  pair = pairs[done]
  product_wraps(
    sum_of_pairs(pairs[..done], window),
    pair.coefficient,
    window[pair.place] + window[pair.other_place],
  )
}

proof fn single_is_added(singles: [Single], done: Int, window: [i32], start: Int) {
  require 0 <= done < singles.size, singles[done].place < window.size
  claim i32.wrap(start + sum_of_singles(singles[..done + 1], window))
    == i32.wrap(start + sum_of_singles(singles[..done], window))
      +% i32.wrap(singles[done].coefficient) *% window[singles[done].place]
}
