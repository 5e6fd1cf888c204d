import ./plain_search
import ./request { Request }

fn low_pass() -> Request { request.parse(1000, ["0-100"], ["170-500:40"]) }

test "what a walk keeps up to date matches a fresh start" (seed: u8) {
  ideal = design.design(low_pass(), 9)
  ground = Ground(ideal, 4.0)
  shapes = Shapes(ground)
  var walk = Walk.start(ground, shapes, 12, 300) else panic("the taps are below 1")
  var rng = random.new(seed)
  start = copy walk.estimate.half
  walk.penalty = 1.0
  for step in 0..300 {
    move = Move.draw(() => rng.next(), start.size, walk.reach)
    _ = walk.try_move(shapes, step, Move { ..move, luck: 0.999 })
  }

  half = walk.estimate.half
  expect half != start
  expect (walk.errors.excess - Errors(ground, half, 12).excess).abs() < 1e-3
  expect walk.estimate == Estimate(9, half)
}

test "a walk that leaves the script gets the same filters alone" {
  ideal = design.design(low_pass(), 27)
  ground = Ground(ideal, 1.0)
  shapes = Shapes(ground)
  var walk = Walk.start(ground, shapes, 10, 2000) else panic("the taps are below 1")
  walk.finish_alone(shapes)
  expect walk.found == plain_search.search(ideal, 10, 1.0, 2000)
}

test "a walk that's stuck gets out at just the step where the plain one does" {
  ideal = design.design(low_pass(), each(7, 9))
  error_limit = ideal.error * each(1.0, 1.03)
  var stuck = 0
  for scale_bits in [4, 6, 8] {
    ground = Ground(ideal, error_limit)
    shapes = Shapes(ground)
    var walk = Walk.start(ground, shapes, scale_bits, 9000) else panic("the taps are small")
    walk.penalty = highest_penalty
    var alone = copy walk, script = Script(ideal.half.size)
    while script.end_step() < walk.steps {
      script.advance(walk.steps)
      walk.follow(shapes, script)
      stuck += Int(walk.barrier is not none)
    }

    alone.finish_alone(shapes)
    expect walk.last_move == alone.last_move and walk.estimate == alone.estimate
  }

  expect stuck > 0
}

test "no move is made with less than the barrier's allowance" (seed: u8) {
  ideal = design.design(low_pass(), 5)
  error_limit = ideal.error * (0.8 + F64(seed) / 512.0)
  ground = Ground(ideal, error_limit)
  shapes = Shapes(ground)
  var walk = Walk.start(ground, shapes, 5, 200) else panic("the taps are small")
  walk.penalty = 1.0
  var rng = random.new(seed), barrier = F64(walk.find_barrier(shapes))
  for _ in 0..100 {
    move = Move.draw(() => rng.next(), ideal.half.size, walk.reach)
    if not walk.try_move(shapes, 0, move) { continue }
    expect -hottest * (1.0 - move.luck).ln() >= barrier
    barrier = F64(walk.find_barrier(shapes))
  }
}
