import ./emit { emit }
import ./plain_search
import ./program
import ./request { Request }

fn low_pass() -> Request { request.parse(1000, ["0-100"], ["170-500:40"]) }

fn additions(filter: Filter) -> Int { program.count_additions(emit(filter.coefficients)) }

test "the search finds coefficients that are cheaper than rounding, and still meet the request" {
  ideal = design.design(low_pass(), each(26, 27))
  found = search(ideal, [10], 1.0, 20_000)
  best = found.last() else panic("the search finds something")
  expect response.measure(low_pass(), best).all(band => band.is_met())
  expect additions(best) + 4 <= additions(rounding.roundings(ideal)[10])
  expect search(ideal, [10], 1.0, 20_000) == found
}

test "it proposes nothing at a scale that's too coarse" {
  expect search(design.design(low_pass(), 27), [3], 1.0, 2000) == []
}

test "it finds just what the plain search finds" {
  ideal = design.design(low_pass(), each(26, 27))
  (scale_bits, steps) = each((9, 3000), (10, 1), (12, 3000), (16, 2000), (30, 500))
  expect search(ideal, [scale_bits], 1.0, steps)
    == plain_search.search(ideal, scale_bits, 1.0, steps)
}

test "what a walk keeps up to date matches a fresh start" (seed: u8) {
  ideal = design.design(low_pass(), 9)
  shapes = Shapes(ideal, 4.0)
  var walk = Walk.start(ideal, shapes, 12, 4.0, 300) else panic("the taps are below 1")
  var rng = random.new(seed)
  start = copy walk.estimate.half
  walk.penalty = 1.0
  for step in 0..300 {
    move = Move.draw(() => rng.next(), start.size, walk.reach)
    _ = walk.try_move(shapes, step, Move { ..move, luck: 0.999 })
  }

  half = walk.estimate.half
  expect half != start
  expect (walk.errors.excess - Errors(ideal, half, 12, 4.0).excess).abs() < 1e-3
  expect walk.estimate == Estimate(9, half)
}

test "a walk that leaves the script gets the same filters alone" {
  ideal = design.design(low_pass(), 27)
  shapes = Shapes(ideal, 1.0)
  var walk = Walk.start(ideal, shapes, 10, 1.0, 2000) else panic("the taps are below 1")
  walk.finish_alone(shapes)
  expect walk.found == search(ideal, [10], 1.0, 2000)
}

test "walks that share a script find what each would find by itself" {
  ideal = design.design(low_pass(), 25)
  alone = [9, 10, 11].flat_map(scale_bits => plain_search.search(ideal, scale_bits, 1.0, 2100))
  expect search(ideal, [9, 10, 11], 1.0, 2100) == alone
}

test "a walk that's stuck gets out at just the step where the plain one does" {
  ideal = design.design(low_pass(), each(7, 9))
  error_limit = ideal.error * each(1.0, 1.03)
  var stuck = 0
  for scale_bits in [4, 6, 8] {
    shapes = Shapes(ideal, error_limit)
    var walk =
      Walk.start(ideal, shapes, scale_bits, error_limit, 9000) else panic("the taps are small")
    walk.penalty = highest_penalty
    var alone = copy walk, current = Script(ideal.half.size), next = copy current
    while current.end_step() < walk.steps {
      next.write_after(current, walk.steps)
      swap(edit current, edit next)
      walk.follow(shapes, current)
      stuck += Int(walk.barrier is not none)
    }

    alone.finish_alone(shapes)
    expect walk.last_move == alone.last_move and walk.estimate == alone.estimate
  }

  expect stuck > 0
}

test "no move is made with less than the barrier's allowance" (seed: u8) {
  ideal = design.design(low_pass(), 5)
  error_limit = ideal.error * (0.8 + F64(seed) / 512.0)
  shapes = Shapes(ideal, error_limit)
  var walk = Walk.start(ideal, shapes, 5, error_limit, 200) else panic("the taps are small")
  walk.penalty = 1.0
  var rng = random.new(seed), barrier = F64(walk.find_barrier(shapes))
  for _ in 0..100 {
    move = Move.draw(() => rng.next(), ideal.half.size, walk.reach)
    if not walk.try_move(shapes, 0, move) { continue }
    expect -hottest * (1.0 - move.luck).ln() >= barrier
    barrier = F64(walk.find_barrier(shapes))
  }
}
