// What the detector hears: mains hum and a little hiss, and made-up coins that ring as the coil
// passes over them. Each pass of the coil is quiet at first, and then has one coin.
import math { pi, tau }
import parallel
import random
import ./generators { Generators, fraction_of, generator_count, power_of_x }
import ./ranges { InputRange }
import ./request { Rate }

part recorder

pub table Coin | title: Str     | hz: Int {
  slug         | "iron slug"    | 110
  penny        | "copper penny" | 340
  crown        | "silver crown" | 520
  ducat        | "gold ducat"   | 780
  token        | "nickel token" | 1100
  cap          | "bottle cap"   | 1600
}

pub type Mains = Int where it == 50 or it == 60, "must be 50 or 60"

// The gaps before and after the coin's stretch are long enough for any filter to settle.
pub const pass_size = 4096
pub const coin_start = 2048
pub const stretch_size = 1536

// These are shares of the input's swing. They add up to less than 1, so the input never clips.
const hum_harmonics = [0.45, 0.1, 0.15]
const hiss = 0.005
const faintest_coin = 0.05
const loudest_coin = 0.25

pub data Scene { rate: Rate, mains: Mains, input: InputRange }

pub fn coin_in(pass: Size) -> Coin { Coin.all[pass % Coin.all.size] }

// The first samples of one pass, which are the same each time. Leaving out the coin doesn't change
// the hum or the hiss.
pub fn Scene.pass(self, pass: Size, size: Size = pass_size, with_coin: Bool = true) -> List<i32> {
  var rng = random.stream(0, pass)
  loudness = loudness_for(rng.float())
  middle = (F64(@input.high) + F64(@input.low)) / 2.0
  swing = (F64(@input.high) - F64(@input.low)) / 2.0
  var samples = List<i32>()
  for offset in 0..size {
    seconds = @seconds_at(pass * pass_size + offset)
    var level = hiss * (2.0 * rng.float() - 1.0)
    for index, share in hum_harmonics { level += share * tone(@mains * (index + 1), seconds) }
    if with_coin and coin_start <= offset < coin_start + stretch_size {
      level += loudness * nearness(offset - coin_start) * tone(coin_in(pass).hz, seconds)
    }

    sample = (middle + swing * level).round().to_int(@input.low, @input.high)
      else panic("the scene stays inside the input range")
    samples.push(i32(sample))
  }

  samples
}

fn loudness_for(share: F64) -> F64 { faintest_coin + (loudest_coin - faintest_coin) * share }

// How near the coil is to the coin, this far into the coin's stretch.
fn nearness(offset: Int) -> F64 { (pi * F64(offset) / stretch_size).sin().powi(2) }

// Every tone repeats each second, so dropping whole seconds keeps a long run's angles exact.
fn Scene.seconds_at(self, time: Int) -> F64 { F64(time % @rate) / F64(@rate) }

fn tone(hz: Int, seconds: F64) -> F64 { (tau * F64(hz) * seconds).cos() }

// A tone above half the rate can't be told from a lower one.
pub fn Scene.heard_hz(self, hz: Int) -> Int { min(hz % @rate, @rate - hz % @rate) }
