import ./digits { Coefficient }
import ./response { Filter }

fn finely_rounded(found: Design) -> Filter {
  coefficients = mirrored(found.half, found.taps).map(tap => {
    Coefficient((tap * F64(1 << 28)).round().to_int() else panic("a tap is finite"))
  })

  Filter { coefficients, scale_bits: 28 }
}

test "taps are mirrored around the middle" {
  expect mirrored([5, 6], 3) == [6, 5, 6]
  expect mirrored([5, 6], 4) == [6, 5, 5, 6]
  expect mirrored([5], 1) == [5]
}

test "equations, worked by hand" {
  answer = solve([[4.0], [2.0, 10.0]], [8.0, 22.0])
  expect answer == [1.0, 2.0]
}

test "the error that a design reports is the one on the dense grid" {
  wanted = request.parse(1000, ["0-100:0.2"], ["180-500:50"])
  found = design(wanted, each(8, 9, 30, 31))
  measured = response.largest_error(response.measure(wanted, finely_rounded(found)))
  expect (measured / found.error - 1.0).abs() < 0.01
}

// With a single frequency kept, the best filter is a Chebyshev polynomial, whose gain is known.
test "a design comes within 3% of the best that's possible" {
  found = design(request.parse(1000, ["0:0.0001"], ["100-500:40"]), 17)
  x = 1.0 / (pi * 0.1).cos()
  best_gain = 1.0 / (16.0 * x.acosh()).cosh()
  expect 0.999 < found.error * 0.01 / best_gain < 1.03
}

test "the shortest design is enough, and two taps fewer aren't" {
  wanted = request.parse(1000, ["300-500"], ["0-200"])
  taps = fewest_taps(wanted, 1.0)
  expect design(wanted, taps).error <= 1.0 and design(wanted, taps - 2).error > 1.0
  expect fewest_taps(request.parse(1000, ["0-500"], []), 1.0) == 1
}

test "a wide gap between bands isn't amplified" {
  wanted = request.parse(1000, ["100-120"], ["0-50", "450-500"])
  peak = response.peak_between_bands(wanted, finely_rounded(design(wanted, 41)))
    else panic("there's a gap")
  expect peak.gain < 1.5
}

test "the most lopsided request still gives finite coefficients" {
  found = design(request.parse(1000, ["0:20"], ["400:200"]), 21)
  expect found.half.all(tap => tap.abs() < 10.0)
}

test "the errors are just those of adding one shape after another" {
  found = design(request.parse(1000, ["0-100"], ["180-500"]), each(8, 15))
  shapes = shapes_at(found.points, found.taps)
  var plain = found.points.map(point => -point.goal.center / point.goal.tolerance)
  for index, coefficient in found.half {
    for i, amount in shapes[index] { plain[i] += coefficient * amount }
  }

  expect errors_of(found.half, shapes, found.points) == plain and largest(plain) == found.error
}

test "an even number of taps, and a tight band at half the rate" {
  wanted =
    request.parse(100, ["0-8.239349805366:0.01"], ["33.815356438795-44.143130731694:6", "50:200"])
  expect design(wanted, 40, good_enough: 1.0).error <= 1.0
}

test "the careful equations are the quick ones, apart from rounding" {
  taps = each(1, 6, 7)
  points = choose_points(request.parse(1000, ["0-100"], ["200-500:20"]), taps)
  weights = List.filled_by(points.size, i => F64(1 + i % 3) / 100.0)
  quick = normal_matrix(
    taps,
    points,
    List.filled_by(taps, n => cosines_at(points, F64(n))),
    weights,
  ).flatten()
  careful = careful_matrix(taps, shapes_at(points, taps), weights).flatten()
  expect careful.size == quick.size
  for at, entry in careful { expect (entry - quick[at]).abs() < 1e-9 }
}
