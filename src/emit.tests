import random
import ./impulse

test "a program, worked by hand" {
  expect emit([7, 0, -14])
    == [:input, :shift(0, 3), :subtract(1, 0), :shift(2, 1), :delay(3), :delay(4), :subtract(2, 5)]
}

test "filters with no sum, or nothing positive" {
  expect emit([]) == [:zero] and emit([0, 0]) == [:zero]
  expect emit([1]) == [:input]
  expect emit([0, 1, 0]) == [:input, :delay(0)]
  expect emit([-1, -1]) == [:input, :delay(0), :add(1, 0), :zero, :subtract(3, 2)]
}

fn expect_right_and_no_dearer(coefficients: [Coefficient]) {
  code = emit(coefficients)
  expect impulse.is_same_filter(impulse.responses(code)[code.size - 1], coefficients)
  expect program.count_sums(code) <= digits.unshared_sums(coefficients)
}

test "any program is right, and sharing never costs more" (coefficients: List<Coefficient>) {
  expect_right_and_no_dearer(coefficients)
}

test "the same holds for every small pair" {
  for a in -24..=24 {
    for b in -24..=24 { expect_right_and_no_dearer([a, b]) }
  }
}

test "the same holds for long filters, up to the widest coefficients" {
  var rng = random.new(1)
  for bits in [4, 10, 16, 22, 30] {
    largest = (1 << bits) - 1
    var coefficients: List<Coefficient> = [largest]
    for _ in 0..60 { coefficients.push(rng.between(-largest, largest)) }
    expect_right_and_no_dearer(coefficients)
  }
}
