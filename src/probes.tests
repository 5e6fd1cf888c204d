import random
import ./design
import ./excess { Ground }
import ./request
import ./rounding

test "the probes never show more excess than there is, and find the peaks" (seed: u8) {
  ideal = design.design(request.parse(1000, ["0-100"], ["220-500:35"]), 15)
  ground = Ground(ideal, ideal.error)
  shapes = Shapes(ground)
  half = rounding.rounded_half(ideal, 12) else panic("the taps are below 1")
  var errors = Errors(ground, half, 12), probes = Probes(shapes, errors)
  var rng = random.new(seed)
  for _ in 0..2 * misses_per_choice {
    [a, b] = [0, 4].map(first => {
      Shove { index: first + rng.below(4), amount: F32(rng.between(-2, 2)) / 4096.0 }
    }) else panic("there are two")

    least = probes.excess_after(a, b) - slack(shapes, 2.0 / 4096.0)
    excess = errors.try_change(shapes, a, b, F64.infinity())
    errors.keep_change(excess)
    expect F64(least) <= errors.excess * 1.00001
    probes.change(a, b)
    probes.note_miss(shapes, errors)
  }

  // The peaks have wandered, and the probes follow them.
  for _ in 0..10 { probes.choose(shapes, errors) }
  nothing = Shove { index: 0, amount: 0.0 }
  expect F64(probes.excess_after(nothing, nothing)) >= errors.excess / 3.0
}
