// Eight of the library's random generators, run side by side. Their state is private there, so this
// repeats the published algorithms that it promises to keep: xoshiro256**, seeded by SplitMix64.

pub const generator_count = 8

const golden_gamma: u64 = 0x9e37_79b9_7f4a_7c15

type Row = [u64; generator_count]

pub type Generators { a: Row, b: Row, c: Row, d: Row }

// Generator k is `random.stream(seed, first + k)`.
pub fn Generators.of_streams(seed: u64, first: Size) -> Generators {
  var words = [[u64(0); generator_count]; 4]
  for word in 0..4 {
    for k in 0..generator_count {
      words[word][k] = split_mix(seed +% golden_gamma *% u64(4 * (first + k) + word + 1))
    }
  }

  Generators { a: words[0], b: words[1], c: words[2], d: words[3] }
}

fn split_mix(state: u64) -> u64 {
  once = (state ^ (state >> 30)) *% 0xbf58_476d_1ce4_e5b9
  twice = (once ^ (once >> 27)) *% 0x94d0_49bb_1331_11eb
  twice ^ (twice >> 31)
}

// Fills the first eighth of the slice from the first generator, and so on.
pub simd fn Generators.fill(edit self, edit draws: [u64]) {
  require draws.size % (generator_count * generator_count) == 0

  each_size = draws.size / generator_count
  var state = copy self
  for at in 0..each_size by generator_count {
    var rows = [[u64(0); generator_count]; generator_count]
    for turn in 0..generator_count { rows[turn] = state.next() }

    columns = interleaved(interleaved(interleaved(rows)))
    for k in 0..generator_count {
      draws[k * each_size + at..][..generator_count].copy_from(columns[k])
    }
  }

  self = state
}

// A draw from each generator.
pub inline fn Generators.next(edit self) -> [u64; generator_count] {
  var draws = [u64(0); generator_count]
  for k in 0..generator_count { draws[k] = (@b[k] *% 5).rotate_left(7) *% 9 }
  @advance()
  draws
}

inline fn Generators.advance(edit self) {
  for k in 0..generator_count {
    (a, b, c, d) = (@a[k], @b[k], @c[k], @d[k])
    @a[k] = a ^ d ^ b
    @b[k] = b ^ c ^ a
    @c[k] = c ^ a ^ (b <<% 17)
    @d[k] = (d ^ b).rotate_left(45)
  }
}

// Doing this three times turns the rows into columns.
inline fn interleaved(rows: [Row; 8]) -> [Row; 8] {
  var mixed = [[u64(0); 8]; 8]
  for i in 0..4 {
    for k in 0..8 {
      mixed[2 * i][k] = if k % 2 == 0 { rows[i][k / 2] } else { rows[i + 4][k / 2] }
    }

    for k in 0..8 {
      mixed[2 * i + 1][k] = if k % 2 == 0 { rows[i][4 + k / 2] } else { rows[i + 4][4 + k / 2] }
    }
  }

  mixed
}
