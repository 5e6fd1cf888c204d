fn digit_values(number: Int) -> List<Int> { signed_digits(number).map(digit => digit.value()) }

test digit_values {
  0   => []
  7   => [-1, 8]
  -7  => [1, -8]
  180 => [4, -16, -64, 256]
}

test "the digits add up to the number, and no two are neighbors" (number: Coefficient) {
  digits = signed_digits(number)
  expect digit_values(number).sum() == number
  expect digits.all(digit => digit.odd.abs() == 1)
  for i in 1..digits.size { expect digits[i].shift >= digits[i - 1].shift + 2 }
  expect digit_count(number) == digits.size
}

test unshared_sums {
  []         => 0
  [0, 0]     => 0
  [4]        => 0
  [-4]       => 1
  [7, 0, -7] => 3
}
