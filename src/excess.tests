import math

test "the vector loop agrees with a plain one" (numbers: List<(i8, i8, i8)>, a: i8, b: i8) {
  var plain = 0.0
  for (error, first, second) in numbers {
    plain += max(0.0, (F64(Int(error) + Int(a) * first + Int(b) * second) / 64.0).abs() - 0.99)
  }

  rows = in_rows(numbers.map(each => F64(each.0)), 64.0)
  firsts = in_rows(numbers.map(each => F64(each.1)), 64.0)
  seconds = in_rows(numbers.map(each => F64(each.2)), 64.0)
  shapes = Shapes {
    count: 2,
    size: rows.size,
    largest: 2.0,
    tolerances: [],
    rows: firsts + seconds,
  }

  var errors = Errors { excess: 0.0, rows, spare: rows }
  (one, other) = (Shove { index: 0, amount: F32(a) }, Shove { index: 1, amount: F32(b) })
  fast = errors.try_change(shapes, one, other, F64.infinity())
  expect (fast - plain).abs() <= 1e-5 * (1.0 + plain)
}

test "a row is added up as the library would" (numbers: [i32; lanes]) {
  var row = [F32(0); lanes]
  for k, number in numbers { row[k] = F32(number) / 7.0 }
  expect sum_of(row) == math.sum(row)
}
