test "a range, worked by hand" {
  expect worst_case([3, -2], InputRange { low: -8, high: 7 }) == Range { low: -38, high: 37 }
  expect worst_case([], InputRange { low: -8, high: 7 }) == Range { low: 0, high: 0 }
}

test "the first sample can be the worst case, if the input is never 0" {
  // Once both samples have arrived, their difference is at most 1.
  expect worst_case([1, -1], InputRange { low: 100, high: 101 }) == Range { low: -1, high: 101 }
}

test "a range can be wider than 64 bits" {
  input = InputRange { low: i32.min_value(), high: i32.max_value() }
  expect worst_case(List.filled(512, 1 << 30), input).width() == 71
}

test "widths at the edges of a byte" {
  expect Range { low: 0, high: 0 }.width() == 1
  expect Range { low: -128, high: 127 }.width() == 8
  expect Range { low: -129, high: 0 }.width() == 9
  expect Range { low: 0, high: 128 }.width() == 9
}

type FewWeights = List<i8> where it.size <= 6

// The proof shows that the range is both wide enough and tight. This checks the same by brute
// force, without the definition of `convolution` that the proof rests on.
test "some input reaches each end of the range" (weights: FewWeights, input: InputRange) {
  var sums = List<Int>()
  for arrived in 0..=weights.size {
    for corner in 0..1 << arrived {
      var sum = 0
      for age in 0..arrived {
        sum += Int(weights[age]) * if (corner >> age) & 1 == 1 { input.high } else { input.low }
      }

      sums.push(sum)
    }
  }

  range = worst_case(weights.map(weight => Int(weight)), input)
  expect sums.min() == Int(range.low) and sums.max() == Int(range.high)
}
