import random
import ./emit { emit }
import ./plain_search
import ./program
import ./request { Request }
import ./response
import ./rounding

fn low_pass() -> Request { request.parse(1000, ["0-100"], ["170-500:40"]) }

fn sums(filter: Filter) -> Int { program.count_sums(emit(filter.coefficients)) }

fn search_at(ideal: Design, scales: [ScaleBits], error_limit: F64, steps: Size) -> List<Filter> {
  search([Start { ideal, scales }], error_limit, steps, 1)
}

test "the search finds coefficients that are cheaper than rounding, and still meet the request" {
  ideal = design.design(low_pass(), each(26, 27))
  found = search_at(ideal, [10], 1.0, 20_000)
  best = found.last() else panic("the search finds something")
  expect response.measure(low_pass(), best).all(band => band.is_met())
  expect sums(best) + 4 <= sums(rounding.roundings(ideal)[10])
  expect search_at(ideal, [10], 1.0, 20_000) == found
}

test "it proposes nothing at a scale that's too coarse" {
  expect search_at(design.design(low_pass(), 27), [3], 1.0, 2000) == []
}

test "it finds just what the plain search finds" {
  ideal = design.design(low_pass(), each(26, 27))
  (scale_bits, steps) = each((9, 3000), (10, 1), (12, 3000), (16, 2000), (30, 500))
  expect search_at(ideal, [scale_bits], 1.0, steps)
    == plain_search.search(ideal, scale_bits, 1.0, steps)
}

test "however the walks are shared out, they find what each would find by itself" {
  starts =
    [25, 28].map(taps => Start { ideal: design.design(low_pass(), taps), scales: [9, 10, 11] })
  alone = starts.flat_map(start => {
    start.scales.flat_map(scale_bits => plain_search.search(start.ideal, scale_bits, 1.0, 2100))
  })

  expect search(starts, 1.0, 2100, each(1, 3, 64)) == alone
}

test "it finds just what the plain search finds, for any request" (seed: u16) {
  var rng = random.new(seed)
  (edge, gap) = (20 + rng.below(200), 30 + rng.below(200))
  (ripple, suppression) = ([0.001, 0.1, 1.0][rng.below(3)], [10, 40, 200][rng.below(3)])
  wanted = request.parse(1000, ["0-{edge}:{ripple}"], ["{edge + gap}-500:{suppression}"])
  ideal = design.design(wanted, 1 + rng.below(12), good_enough: 1.0)
  error_limit = ideal.error * (0.9 + rng.float()) + 0.01
  (scale_bits, steps) = (rng.below(31), rng.below(400))
  expect search_at(ideal, [scale_bits], error_limit, steps)
    == plain_search.search(ideal, scale_bits, error_limit, steps)
}

// These reaches were found by looking through the search's own draws for one that would be thrown
// away. With 14 coefficients, that happens at steps 181, 332 and 598.
test "a search that has to start again finds just what the plain one does" {
  reach = each(456_319_697, 1_024_972_554, 413_831_551)
  ideal = design.design(low_pass(), 27)
  tolerance = low_pass().bands[1].goal().tolerance
  (error_limit, steps) = ((F64(reach) + 0.5) / (0.1 * tolerance * F64(1 << 30)), 2000)
  plain = plain_search.search(ideal, 30, error_limit, steps)

  // The walk does leave the script, and it hasn't found everything by then.
  ground = Ground(ideal, error_limit)
  shapes = [Shapes(ground)]
  walk = Walk.start(ground, shapes[0], 30, steps) else panic("the taps are below 1")
  crew = take_turn(Crew { start: 0, walks: [walk], script: Script(14) }, shapes, steps)
  expect crew.walks[0].has_left_script and crew.walks[0].found != plain

  // The other walks aren't disturbed, and the proposals stay in order.
  starts = [
    Start { ideal: design.design(low_pass(), 9), scales: [12] },
    Start { ideal, scales: [29, 30] },
  ]
  expect search(starts, error_limit, steps, each(1, 3))
    == plain_search.search(starts[0].ideal, 12, error_limit, steps)
      + plain_search.search(ideal, 29, error_limit, steps)
      + plain
}

test "a search that takes several turns finds just what the plain one does" {
  set_time_limit(120s)
  (ideal, steps) = (design.design(low_pass(), 25), steps_per_turn + 8000)
  plain = [9, 10].flat_map(scale_bits => plain_search.search(ideal, scale_bits, 1.0, steps))
  expect not plain.is_empty()
  for cores in [1, 2] {
    expect search([Start { ideal, scales: [9, 10] }], 1.0, steps, cores) == plain
  }
}
