// Measures a filter against a request, on a dense frequency grid. The designer and the search use
// quicker estimates, but it's only this that decides whether a request is met.
import math { tau }
import ./digits { Coefficient }
import ./gain {
  angle_at, gain_at, gain_for, grid_hz, is_allowed, meets, meets_band, phasor_sum, steps_across,
}
import ./request { Band, Rate, Request }

// The grid has at least this many steps from 0 to half the rate, and every band's edges.
pub const grid_steps = 8192

// It has at least this many across each band, since a deep notch can rise and fall within a hertz.
const band_steps = 256

pub const max_scale_bits = 30

pub type ScaleBits = Int where 0 <= it <= max_scale_bits

// Its output is `1 << scale_bits` times too large, and gains are measured with that taken out.
pub data Filter { coefficients: List<Coefficient>, scale_bits: ScaleBits }

pub data Reading { hz: F64, gain: F64 }

pub data BandResponse { band: Band, lowest: Reading, highest: Reading }

const lanes = 32

// The frequencies of some steps of the grid, as points on the unit circle.
data Phasors { cos: [F64; lanes], sin: [F64; lanes] }

// Evenly spaced frequencies, including both ends. The last phasors are padded.
type Span { low_hz: F64, high_hz: F64, rate: Rate, steps: Size, phasors: List<Phasors> }
  claim @steps == steps_across(@low_hz, @high_hz, @rate) and @phasors.size == @steps / lanes + 1
  claim every step in 0..@steps + 1 {
    has_angle(@phasors, step, angle_at(grid_hz(@low_hz, @high_hz, @steps, step), @rate))
  }

spec fn has_angle(phasors: [Phasors], step: Int, angle: F64) -> Bool {
  0 <= step < phasors.size * lanes
    and identical(phasors[step / lanes].cos[step % lanes], angle.cos())
    and identical(phasors[step / lanes].sin[step % lanes], angle.sin())
}

spec fn Span.covers(self, band: Band, rate: Rate) -> Bool {
  identical(@low_hz, band.low_hz) and identical(@high_hz, band.high_hz) and @rate == rate
}

// The frequencies that a request is measured at. One grid serves any number of filters.
pub type Grid { rate: Rate, bands: List<(Band, Span)> }
  claim every (band, span) in @bands { span.covers(band, @rate) }

pub spec fn Grid.is_for(self, request: Request) -> Bool {
  @rate == request.rate
    and @bands.size == request.bands.size
    and every at, band in request.bands { identical(@bands[at].0, band) }
}

pub fn Grid.new(request: Request) -> Grid {
  claim result.is_for(request)

  bands = request.bands.map(band => (band, Span(band.low_hz, band.high_hz, request.rate)))
  Grid { rate: request.rate, bands }
}

pub fn Grid.measure(self, filter: Filter) -> List<BandResponse> {
  claim result.size == @bands.size
  claim every at, (band, _) in @bands { result[at].is_true_of(filter, band, @rate) }

  @bands.map(((band, span)) => span.measure(band, filter))
}

pub fn measure(request: Request, filter: Filter) -> List<BandResponse> {
  claim are_true_of(result, filter, request)

  Grid(request).measure(filter)
}

pub spec fn are_true_of(responses: [BandResponse], filter: Filter, request: Request) -> Bool {
  responses.size == request.bands.size
    and every at, band in request.bands { responses[at].is_true_of(filter, band, request.rate) }
}

// Both readings are real points of the band's grid, and every other point's gain is between them.
pub spec fn BandResponse.is_true_of(self, filter: Filter, band: Band, rate: Rate) -> Bool {
  steps = steps_across(band.low_hz, band.high_hz, rate)
  identical(@band, band)
    and @lowest.is_on_grid(filter, band, rate)
    and @highest.is_on_grid(filter, band, rate)
    and every step in 0..steps + 1 {
      @lowest.gain
        <= gain_at(filter, grid_hz(band.low_hz, band.high_hz, steps, step), rate)
        <= @highest.gain
    }
}

pub spec fn Reading.is_on_grid(self, filter: Filter, band: Band, rate: Rate) -> Bool {
  steps = steps_across(band.low_hz, band.high_hz, rate)
  identical(@gain, gain_at(filter, @hz, rate)) and any step in 0..steps + 1 {
    identical(@hz, grid_hz(band.low_hz, band.high_hz, steps, step))
  }
}

fn Span.measure(self, band: Band, filter: Filter) -> BandResponse {
  claim if @covers(band, @rate) { result.is_true_of(filter, band, @rate) }

  gains = @gains(filter)
  var lowest = 0, highest = 0, least = gains[0], most = gains[0]
  for step, gain in gains {
    invariant 0 <= lowest < gains.size and identical(least, gains[lowest])
    invariant 0 <= highest < gains.size and identical(most, gains[highest])
    invariant every done in 0..step { least <= gains[done] <= most }
    invariant step > 0 or (lowest == 0 and highest == 0)

    // The comparisons would pass over it, and the band could seem to be met.
    if gain.is_nan() { panic("a gain is a number") }
    if gain < least { (lowest, least) = (step, gain) }
    if gain > most { (highest, most) = (step, gain) }
  }

  BandResponse {
    band,
    lowest: Reading { hz: @hz_at(lowest), gain: least },
    highest: Reading { hz: @hz_at(highest), gain: most },
  }
}

// The highest gain at a frequency that the request doesn't mention, if there is one.
pub fn peak_between_bands(request: Request, filter: Filter) -> Reading? {
  span = Span(0.0, F64(request.rate) / 2.0, request.rate)
  var peak: Reading? = none
  for step, gain in span.gains(filter) {
    hz = span.hz_at(step)
    if peak is some(highest) and gain <= highest.gain { continue }
    if not request.bands.any(band => band.has(hz)) { peak = Reading { hz, gain } }
  }

  peak
}

fn Span.new(low_hz: F64, high_hz: F64, rate: Rate) -> Span {
  claim identical(result.low_hz, low_hz)
    and identical(result.high_hz, high_hz)
    and result.rate == rate

  share = ((high_hz - low_hz) / F64(rate) * 2.0 * grid_steps).ceil().to_int()
    else panic("a band is below half the rate")
  steps = if low_hz < high_hz { max(share, band_steps) } else { share }
  var phasors = List.filled(steps / lanes + 1, Phasors { cos: [0.0; lanes], sin: [0.0; lanes] })
  for step in 0..steps + 1 {
    invariant every done in 0..step {
      has_angle(phasors, done, angle_at(grid_hz(low_hz, high_hz, steps, done), rate))
    }

    angle = tau * (hz_between(low_hz, high_hz, steps, step) / F64(rate))
    phasors[step / lanes].cos[step % lanes] = angle.cos()
    phasors[step / lanes].sin[step % lanes] = angle.sin()
  }

  Span { low_hz, high_hz, rate, steps, phasors }
}

// No two neighbors on the grid are further apart than this, in a band of this width.
pub fn longest_step_hz(width_hz: F64, rate: Rate) -> F64 {
  min(width_hz / band_steps, F64(rate) / 2.0 / grid_steps)
}

fn Span.hz_at(self, step: Size) -> F64 { hz_between(@low_hz, @high_hz, @steps, step) }

fn hz_between(low_hz: F64, high_hz: F64, steps: Size, step: Size) -> F64 {
  if step == steps { high_hz } else { low_hz + (high_hz - low_hz) * F64(step) / F64(steps) }
}

// The gain at each step. This doesn't assume that the filter is symmetric.
simd fn Span.gains(self, filter: Filter) -> List<F64> {
  claim result.size == @steps + 1
  claim every step in 0..@steps + 1 {
    identical(result[step], gain_at(filter, grid_hz(@low_hz, @high_hz, @steps, step), @rate))
  }

  var gains = List<F64>()
  gains.reserve(@phasors.size * lanes)
  for at in @phasors {
    invariant every step in 0..gains.size {
      identical(
        gains[step],
        gain_for(
          filter,
          @phasors[step / lanes].cos[step % lanes],
          @phasors[step / lanes].sin[step % lanes],
        ),
      )
    }

    gains.extend(at.gains(filter))
  }

  gains.truncate(@steps + 1)
  gains
}

inline fn Phasors.gains(self, filter: Filter) -> [F64; lanes] {
  claim every k in 0..lanes { identical(result[k], gain_for(filter, @cos[k], @sin[k])) }

  var real = [0.0; lanes], imaginary = [0.0; lanes]
  for tap, coefficient in filter.coefficients {
    // Each lane makes the plain sum, in the plain order, so it rounds in the same way.
    invariant every k in 0..lanes {
      identical((real[k], imaginary[k]), phasor_sum(filter, tap, @cos[k], @sin[k]))
    }

    for k in 0..lanes {
      invariant every j in 0..lanes {
        identical(
          (real[j], imaginary[j]),
          phasor_sum(filter, if j < k { tap + 1 } else { tap }, @cos[j], @sin[j]),
        )
      }

      (real[k], imaginary[k]) = (
        real[k] * @cos[k] - imaginary[k] * @sin[k] + F64(coefficient),
        real[k] * @sin[k] + imaginary[k] * @cos[k],
      )
    }
  }

  unit = 1.0 / F64(1 << filter.scale_bits)
  var gains = [0.0; lanes]
  for k in 0..lanes {
    gains[k] = (real[k] * real[k] + imaginary[k] * imaginary[k]).sqrt() * unit
  }

  gains
}

pub fn decibels(gain: F64) -> F64 { 20.0 * gain.log10() }

// By how many decibels a reading misses the band's request. It's negative if there's some to spare.
fn miss(band: Band, reading: Reading) -> F64 {
  match band.wish {
    :keep => decibels(reading.gain).abs() - band.db
    :suppress => decibels(reading.gain) + band.db
  }
}

// If the band isn't met, this is a point where it isn't.
pub fn BandResponse.worst(self) -> Reading {
  claim identical(result, @lowest) or identical(result, @highest)
  claim is_allowed(@band, result.gain) == @is_met()

  match (@band.allows(@lowest.gain), @band.allows(@highest.gain)) {
    (false, true) => @lowest
    (true, false) => @highest
    else => if miss(@band, @lowest) > miss(@band, @highest) { @lowest } else { @highest }
  }
}

pub fn BandResponse.shortfall_db(self) -> F64 { miss(@band, @worst()) }

pub fn BandResponse.is_met(self) -> Bool {
  claim every filter: Filter {
    every rate: Rate {
      if @is_true_of(filter, @band, rate) { result == meets_band(filter, @band, rate) }
    }
  }

  @band.allows(@lowest.gain) and @band.allows(@highest.gain)
}

pub fn are_all_met(responses: [BandResponse]) -> Bool {
  claim every filter: Filter {
    every request: Request {
      if are_true_of(responses, filter, request) { result == meets(filter, request) }
    }
  }

  responses.all(response => response.is_met())
}

// The furthest that any band strays from its goal, in units of its tolerance. Up to 1 is enough.
pub fn largest_error(responses: [BandResponse]) -> F64 {
  var largest = 0.0
  for response in responses {
    goal = response.band.goal()
    furthest = max(goal.center - response.lowest.gain, response.highest.gain - goal.center)
    largest = max(largest, furthest / goal.tolerance)
  }

  largest
}
