import random

test "a number below a limit is the library's, even if draws are often thrown away" (seed: u8) {
  limit = each(1, 2, 37, 1 << 30, (1 << 62) + 12345)
  var ours = random.new(seed), theirs = random.new(seed)
  for _ in 0..20 {
    expect below(() => ours.next(), limit) == theirs.below(limit)
  }
}
