// Eight of the library's random generators, run side by side. Their state is private there, so this
// repeats the published algorithms that it promises to keep: xoshiro256**, seeded by SplitMix64.

pub const generator_count = 8

const golden_gamma: u64 = 0x9e37_79b9_7f4a_7c15

type Row = [u64; generator_count]

pub type Generators { a: Row, b: Row, c: Row, d: Row }

// Generator k is `random.stream(seed, first + k)`.
pub fn Generators.of_streams(seed: u64, first: Size) -> Generators {
  var words = [[u64(0); generator_count]; 4]
  for word in 0..4 {
    for k in 0..generator_count {
      words[word][k] = split_mix(seed +% golden_gamma *% u64(4 * (first + k) + word + 1))
    }
  }

  Generators { a: words[0], b: words[1], c: words[2], d: words[3] }
}

fn split_mix(state: u64) -> u64 {
  once = (state ^ (state >> 30)) *% 0xbf58_476d_1ce4_e5b9
  twice = (once ^ (once >> 27)) *% 0x94d0_49bb_1331_11eb
  twice ^ (twice >> 31)
}

// Fills the first eighth of the slice from the first generator, and so on.
pub simd fn Generators.fill(edit self, edit draws: [u64]) {
  require draws.size % (generator_count * generator_count) == 0

  each_size = draws.size / generator_count
  var state = copy self
  for at in 0..each_size by generator_count {
    var rows = [[u64(0); generator_count]; generator_count]
    for turn in 0..generator_count { rows[turn] = state.next() }

    columns = interleaved(interleaved(interleaved(rows)))
    for k in 0..generator_count {
      draws[k * each_size + at..][..generator_count].copy_from(columns[k])
    }
  }

  self = state
}

// A draw from each generator.
pub inline fn Generators.next(edit self) -> [u64; generator_count] {
  var draws = [u64(0); generator_count]
  for k in 0..generator_count { draws[k] = (@b[k] *% 5).rotate_left(7) *% 9 }
  @advance()
  draws
}

inline fn Generators.advance(edit self) {
  for k in 0..generator_count {
    (a, b, c, d) = (@a[k], @b[k], @c[k], @d[k])
    @a[k] = a ^ d ^ b
    @b[k] = b ^ c ^ a
    @c[k] = c ^ a ^ (b <<% 17)
    @d[k] = (d ^ b).rotate_left(45)
  }
}

// The generator's step is linear, and this is its characteristic polynomial, without the x^256.
const characteristic: Polynomial = [
  0x9d11_6f2b_b0f0_f001, 0x0280_002b_cefd_1a5e, 0x04b4_edcf_2625_9f85, 0x0003_c03c_3f3e_cb19,
]

// Its coefficients are bits, with the lowest first.
pub type Polynomial = [u64; 4]

// x to this power, modulo the characteristic polynomial.
pub fn power_of_x(power: Size) -> Polynomial {
  var bits: Polynomial = [1, 0, 0, 0]
  for _ in 0..power {
    carry = bits[3] >> 63
    for word in reverse 0..4 {
      below = if word > 0 { bits[word - 1] >> 63 } else { 0 }
      bits[word] = ((bits[word] <<% 1) | below) ^ (characteristic[word] * carry)
    }
  }

  bits
}

// Skips n draws in the time of 256, given `power_of_x(n)`.
simd fn Generators.leap(edit self, power: Polynomial) {
  zeros = [u64(0); generator_count]
  var state = copy self, sum = Generators { a: zeros, b: zeros, c: zeros, d: zeros }
  for bit in 0..256 {
    mask = 0 -% ((power[bit / 64] >> (bit % 64)) & 1)
    for k in 0..generator_count {
      sum.a[k] ^= state.a[k] & mask
      sum.b[k] ^= state.b[k] & mask
      sum.c[k] ^= state.c[k] & mask
      sum.d[k] ^= state.d[k] & mask
    }

    state.advance()
  }

  self = sum
}

// Replaces the second half of the generators with the first half, as they'll be after a leap.
pub fn Generators.split(edit self, power: Polynomial) {
  var ahead = copy self
  ahead.leap(power)
  for k in 0..generator_count / 2 { @copy_one(generator_count / 2 + k, ahead, k) }
}

fn Generators.copy_one(edit self, to: Size, other: Generators, from: Size) {
  (@a[to], @b[to], @c[to], @d[to]) = (other.a[from], other.b[from], other.c[from], other.d[from])
}

const run_size = 2048
const one_run = power_of_x(run_size)
const other_runs = power_of_x((generator_count - 1) * run_size)

pub const batch_size = generator_count * run_size

// The draws of `random.new(seed)`, a batch at a time. Each generator makes one run of a batch.
pub type Stream { generators: Generators }

pub fn Stream.new(seed: u64) -> Stream {
  var generators = Generators.of_streams(seed, 0), ahead = copy generators
  for k in 1..generator_count {
    ahead.leap(one_run)
    generators.copy_one(k, ahead, 0)
  }

  Stream { generators }
}

pub fn Stream.fill(edit self, edit draws: [u64]) {
  require draws.size == batch_size

  @generators.fill(edit draws)
  @generators.leap(other_runs)
}

// Doing this three times turns the rows into columns.
inline fn interleaved(rows: [Row; 8]) -> [Row; 8] {
  var mixed = [[u64(0); 8]; 8]
  for i in 0..4 {
    for k in 0..8 {
      mixed[2 * i][k] = if k % 2 == 0 { rows[i][k / 2] } else { rows[i + 4][k / 2] }
    }

    for k in 0..8 {
      mixed[2 * i + 1][k] = if k % 2 == 0 { rows[i][4 + k / 2] } else { rows[i + 4][4 + k / 2] }
    }
  }

  mixed
}

// What `Rng.float` makes of a draw.
pub inline fn fraction_of(draw: u64) -> F64 { F64(Int(draw >> 11)) / F64(1 << 53) }
