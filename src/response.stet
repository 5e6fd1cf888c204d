// Measures a filter against a request, on a dense frequency grid. The designer and the search use
// quicker estimates, but it's only this that decides whether a request is met.
import math { tau }
import ./digits { Coefficient }
import ./request { Band, Rate, Request }

// The grid has at least this many steps from 0 to half the rate, and every band's edges.
pub const grid_steps = 8192

pub const max_scale_bits = 30

pub type ScaleBits = Int where 0 <= it <= max_scale_bits

// Its output is `1 << scale_bits` times too large, and gains are measured with that taken out.
pub data Filter { coefficients: List<Coefficient>, scale_bits: ScaleBits }

pub data Reading { hz: F64, gain: F64 }

pub data BandResponse { band: Band, lowest: Reading, highest: Reading }

const lanes = 32

// The frequencies of some steps of the grid, as points on the unit circle.
data Phasors { cos: [F64; lanes], sin: [F64; lanes] }

// Evenly spaced frequencies, including both ends. The last phasors are padded.
type Span { low_hz: F64, high_hz: F64, steps: Size, phasors: List<Phasors> }

// The frequencies that a request is measured at. One grid serves any number of filters.
pub type Grid { bands: List<(Band, Span)> }

pub fn Grid.new(request: Request) -> Grid {
  Grid { bands: request.bands.map(band => (band, Span(band.low_hz, band.high_hz, request.rate))) }
}

pub fn Grid.measure(self, filter: Filter) -> List<BandResponse> {
  @bands.map(((band, span)) => {
    gains = span.gains(filter)
    var lowest = 0, highest = 0, least = gains[0], most = gains[0]
    for step, gain in gains {
      if gain < least { (lowest, least) = (step, gain) }
      if gain > most { (highest, most) = (step, gain) }
    }

    BandResponse {
      band,
      lowest: Reading { hz: span.hz_at(lowest), gain: least },
      highest: Reading { hz: span.hz_at(highest), gain: most },
    }
  })
}

pub fn measure(request: Request, filter: Filter) -> List<BandResponse> {
  Grid(request).measure(filter)
}

// The highest gain at a frequency that the request doesn't mention, if there is one.
pub fn peak_between_bands(request: Request, filter: Filter) -> Reading? {
  span = Span(0.0, F64(request.rate) / 2.0, request.rate)
  var peak: Reading? = none
  for step, gain in span.gains(filter) {
    hz = span.hz_at(step)
    if peak is some(highest) and gain <= highest.gain { continue }
    if not request.bands.any(band => band.has(hz)) { peak = Reading { hz, gain } }
  }

  peak
}

fn Span.new(low_hz: F64, high_hz: F64, rate: Rate) -> Span {
  steps = ((high_hz - low_hz) / F64(rate) * 2.0 * grid_steps).ceil().to_int()
    else panic("a band is below half the rate")
  phasors = List.filled(steps / lanes + 1, Phasors { cos: [0.0; lanes], sin: [0.0; lanes] })
  var span = Span { low_hz, high_hz, steps, phasors }
  for step in 0..=steps {
    angle = tau * (span.hz_at(step) / F64(rate))
    span.phasors[step / lanes].cos[step % lanes] = angle.cos()
    span.phasors[step / lanes].sin[step % lanes] = angle.sin()
  }

  span
}

fn Span.hz_at(self, step: Size) -> F64 {
  if step == @steps { @high_hz } else { @low_hz + (@high_hz - @low_hz) * F64(step) / F64(@steps) }
}

// The gain at each step. This doesn't assume that the filter is symmetric.
simd fn Span.gains(self, filter: Filter) -> List<F64> {
  var gains = List<F64>()
  gains.reserve(@phasors.size * lanes)
  unit = 1.0 / F64(1 << filter.scale_bits)
  for at in @phasors {
    var real = [0.0; lanes], imaginary = [0.0; lanes]
    for coefficient in filter.coefficients {
      for k in 0..lanes {
        (real[k], imaginary[k]) = (
          real[k] * at.cos[k] - imaginary[k] * at.sin[k] + F64(coefficient),
          real[k] * at.sin[k] + imaginary[k] * at.cos[k],
        )
      }
    }

    for k in 0..lanes {
      real[k] = (real[k] * real[k] + imaginary[k] * imaginary[k]).sqrt() * unit
    }

    gains.extend(real)
  }

  gains.truncate(@steps + 1)
  gains
}

pub fn decibels(gain: F64) -> F64 { 20.0 * gain.log10() }

// By how many decibels a reading misses the band's request. It's negative if there's some to spare.
fn miss(band: Band, reading: Reading) -> F64 {
  match band.wish {
    :keep => decibels(reading.gain).abs() - band.db
    :suppress => decibels(reading.gain) + band.db
  }
}

pub fn BandResponse.worst(self) -> Reading {
  if miss(@band, @lowest) > miss(@band, @highest) { @lowest } else { @highest }
}

pub fn BandResponse.shortfall_db(self) -> F64 { miss(@band, @worst()) }

pub fn BandResponse.is_met(self) -> Bool { @shortfall_db() <= 0.0 }

// The furthest that any band strays from its goal, in units of its tolerance. Up to 1 is enough.
pub fn largest_error(responses: [BandResponse]) -> F64 {
  var largest = 0.0
  for response in responses {
    goal = response.band.goal()
    furthest = max(goal.center - response.lowest.gain, response.highest.gain - goal.center)
    largest = max(largest, furthest / goal.tolerance)
  }

  largest
}
