import random

test "the generators are the library's streams" (seed: u64, first: u32) {
  var generators = Generators.of_streams(seed, first), draws = [u64(0); 16 * generator_count]
  opening = generators.next()
  generators.fill(edit draws)
  for k in 0..generator_count {
    var rng = random.stream(seed, Int(first) + k)
    expect opening[k] == rng.next()
    for draw in draws[16 * k..][..16] { expect draw == rng.next() }
  }
}

test "a stream's batches are one generator's draws" {
  seed = each(u64(1), 77)
  var stream = Stream(seed), rng = random.new(seed), draws = List.filled(batch_size, u64(0))
  for _ in 0..3 {
    stream.fill(edit draws)
    expect draws == List.filled_by(batch_size, _ => rng.next())
  }
}
