import ./emit { emit }
import ./program
import ./request { Request }

fn low_pass() -> Request { request.parse(1000, ["0-100"], ["170-500:40"]) }

fn additions(filter: Filter) -> Int { program.count_additions(emit(filter.coefficients)) }

test "the search finds coefficients that are cheaper than rounding, and still meet the request" {
  ideal = design.design(low_pass(), each(26, 27))
  found = search(ideal, 10, 1.0, 20_000)
  best = found.last() else panic("the search finds something")
  expect response.measure(low_pass(), best).all(band => band.is_met())
  expect additions(best) + 4 <= additions(rounding.roundings(ideal)[10])
  expect search(ideal, 10, 1.0, 20_000) == found
}

test "it proposes nothing at a scale that's too coarse" {
  expect search(design.design(low_pass(), 27), 3, 1.0, 2000) == []
}

test "what a walk keeps up to date matches a fresh start" (seed: u8) {
  ideal = design.design(low_pass(), 9)
  start = rounding.rounded_half(ideal, 12) else panic("the taps are below 1")
  var walk = Walk(ideal, start, 12, 4.0), rng = random.new(seed)
  for _ in 0..300 { _ = walk.try_step(edit rng, 1.0, 2.0) }

  fresh = Walk(ideal, walk.half, 12, 4.0)
  expect walk.half != start
  expect (walk.excess - fresh.excess).abs() < 1e-3
  for odd, count in walk.uses { expect count == (fresh.uses.get(odd) else 0) }
}

test "the vector loop agrees with a plain one" (numbers: List<(i8, i8, i8)>, a: i8, b: i8) {
  var plain = 0.0
  for (error, first, second) in numbers {
    plain += max(0.0, (F64(Int(error) + Int(a) * first + Int(b) * second) / 64.0).abs() - 0.99)
  }

  errors = in_rows(numbers.map(each => F64(each.0)), 1.0 / 64.0)
  firsts = in_rows(numbers.map(each => F64(each.1)), 1.0 / 64.0)
  seconds = in_rows(numbers.map(each => F64(each.2)), 1.0 / 64.0)
  fast = excess_after(errors, firsts, F32(a), seconds, F32(b), F64.infinity())
  expect (fast - plain).abs() <= 1e-5 * (1.0 + plain)
}
