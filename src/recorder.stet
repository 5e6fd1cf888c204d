// Makes the same samples as `Scene.pass`, four passes at a time, from tables of one second of each
// tone. Its sums are in the same order, so that they round in the same way.
part of scene

// Each half of a pass has a generator of its own.
pub const passes_at_once = generator_count / 2
const half_pass = power_of_x(pass_size / 2)

// A pass is made in pieces of this size. The coin's stretch starts and ends between two.
const piece_size = 256

const lanes = 8

// The tables take 72 bytes for each hertz. Above this rate, they're left out.
const highest_tabled_rate = 200_000

// Each wave goes on for a piece after the end of the second.
type Tables { hum: List<List<F64>>, coins: List<List<F64>>, nearness: List<F64> }

pub type Recorder { scene: Scene, tables: Tables? }

// `samples` is how many will be wanted, since a short run doesn't repay making the tables.
pub fn Recorder.new(scene: Scene, samples: Size) -> Recorder {
  if scene.rate > highest_tabled_rate or samples < scene.rate + pass_size {
    return Recorder { scene, tables: none }
  }

  hum = parallel.filled_by(hum_harmonics.size, index => {
    scene.wave(scene.mains * (index + 1), hum_harmonics[index])
  })

  coins = parallel.map(Coin.all, coin => scene.wave(coin.hz, 1.0))
  Recorder {
    scene,
    tables: Tables { hum, coins, nearness: List.filled_by(stretch_size, nearness) },
  }
}

fn Scene.wave(self, hz: Int, share: F64) -> List<F64> {
  List.filled_by(@rate + piece_size, time => share * tone(hz, @seconds_at(time)))
}

// Fills a slice with the samples from the start of a pass on.
pub fn Recorder.record(self, first_pass: Size, edit samples: [i32], with_coin: Bool = true) {
  var done = 0
  if @tables is some(tables) {
    while samples.size - done >= passes_at_once * pass_size {
      @scene.record_group(tables, first_pass + done / pass_size, edit samples[done..], with_coin)
      done += passes_at_once * pass_size
    }

    if samples.size - done > pass_size / 2 {
      var group = List.filled(passes_at_once * pass_size, i32(0))
      @scene.record_group(tables, first_pass + done / pass_size, edit group, with_coin)
      samples[done..].copy_from(group[..samples.size - done])
      return
    }
  }

  for at in done..samples.size by pass_size {
    size = min(samples.size - at, pass_size)
    samples[at..][..size].copy_from(@scene.pass(first_pass + at / pass_size, size, with_coin))
  }
}

simd fn Scene.record_group(
  self,
  tables: Tables,
  first_pass: Size,
  edit samples: [i32],
  with_coin: Bool,
) {
  require samples.size >= passes_at_once * pass_size

  var generators = Generators.of_streams(0, first_pass)
  var draws = [u64(0); generator_count * piece_size]
  loudnesses = generators.next()
  generators.split(half_pass)
  middle = (F64(@input.high) + F64(@input.low)) / 2.0
  swing = (F64(@input.high) - F64(@input.low)) / 2.0
  var lowest = [middle; lanes], highest = [middle; lanes]
  for start in 0..pass_size / 2 by piece_size {
    generators.fill(edit draws)
    for generator in 0..generator_count {
      number = generator % passes_at_once
      (pass, offset) = (first_pass + number, start + generator / passes_at_once * (pass_size / 2))
      has_coin = with_coin and coin_start <= offset < coin_start + stretch_size
      nearnesses = tables.nearness[if has_coin { offset - coin_start } else { 0 }..][..piece_size]
      time = (pass * pass_size + offset) % @rate
      first = tables.hum[0][time..][..piece_size]
      second = tables.hum[1][time..][..piece_size]
      third = tables.hum[2][time..][..piece_size]
      ring = tables.coins[Int(coin_in(pass))][time..][..piece_size]
      loudness = loudness_for(fraction_of(loudnesses[number]))
      edit piece = samples[number * pass_size + offset..][..piece_size]
      for row in 0..piece_size / lanes {
        var levels = [0.0; lanes]
        for k in 0..lanes {
          at = row * lanes + k
          noise = hiss * (2.0 * fraction_of(draws[generator * piece_size + at]) - 1.0)
          levels[k] = noise + first[at] + second[at] + third[at]
        }

        if has_coin {
          for k in 0..lanes {
            levels[k] += loudness * nearnesses[row * lanes + k] * ring[row * lanes + k]
          }
        }

        for k in 0..lanes {
          sample = (middle + swing * levels[k]).round()
          lowest[k] = if sample < lowest[k] { sample } else { lowest[k] }
          highest[k] = if sample > highest[k] { sample } else { highest[k] }
          piece[row * lanes + k] = low_bits(sample)
        }
      }
    }
  }

  if lowest.any(sample => sample < F64(@input.low))
      or highest.any(sample => sample > F64(@input.high)) {
    panic("the scene stays inside the input range")
  }
}

// Adding this much to a whole number leaves it in the low bits of the float.
inline fn low_bits(whole: F64) -> i32 { i32.wrap((whole + F64(3 << 51)).bits()) }
