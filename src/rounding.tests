test "a filter loses its zero ends and its common factors of two" {
  expect filter_of([12, 0, -4, 0], 7, 5)
    == Filter { coefficients: [-1, 0, 3, 0, -1], scale_bits: 3 }
  expect filter_of([8, 0], 4, 1) == Filter { coefficients: [4, 4], scale_bits: 0 }
  expect filter_of([0, 0], 3, 9) == Filter { coefficients: [0], scale_bits: 0 }
}

test "rounding goes to the nearest, and stops before a coefficient is too large" {
  ideal = Design { taps: 3, half: [2.3, -0.45], points: [], error: 0.0 }
  expect rounded_half(ideal, 2) == [9, -2]
  expect roundings(ideal).size == 29
}
