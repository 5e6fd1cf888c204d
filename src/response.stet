// Measures a filter against a request, on a dense frequency grid. The designer and the search use
// quicker estimates, but it's only this that decides whether a request is met.
import math { tau }
import ./digits { Coefficient }
import ./request { Band, Request }

// The grid has at least this many steps from 0 to half the rate, and every band's edges.
pub const grid_steps = 8192

pub const max_scale_bits = 30

pub type ScaleBits = Int where 0 <= it <= max_scale_bits

// Its output is `1 << scale_bits` times too large, and gains are measured with that taken out.
pub data Filter { coefficients: List<Coefficient>, scale_bits: ScaleBits }

pub data Reading { hz: F64, gain: F64 }

pub data BandResponse { band: Band, lowest: Reading, highest: Reading }

pub fn measure(request: Request, filter: Filter) -> List<BandResponse> {
  request.bands.map(band => {
    readings = filter.readings(band.low_hz, band.high_hz, F64(request.rate))
    lowest = readings.min_by(reading => reading.gain) else panic("a band has its edges")
    highest = readings.max_by(reading => reading.gain) else panic("a band has its edges")
    BandResponse { band, lowest, highest }
  })
}

// The highest gain at a frequency that the request doesn't mention, if there is one.
pub fn peak_between_bands(request: Request, filter: Filter) -> Reading? {
  rate = F64(request.rate)
  unmentioned = filter.readings(0.0, rate / 2.0, rate)
    .filter(reading => { not request.bands.any(band => band.has(reading.hz)) })
  unmentioned.max_by(reading => reading.gain)
}

fn Filter.readings(self, low_hz: F64, high_hz: F64, rate: F64) -> List<Reading> {
  steps = ((high_hz - low_hz) / rate * 2.0 * grid_steps).ceil().to_int()
    else panic("a band is below half the rate")
  List.filled_by(steps + 1, step => {
    hz = if step == steps { high_hz } else { low_hz + (high_hz - low_hz) * F64(step) / F64(steps) }
    Reading { hz, gain: @gain(hz / rate) }
  })
}

// The frequency is in cycles for each sample. This doesn't assume that the filter is symmetric.
pub fn Filter.gain(self, frequency: F64) -> F64 {
  (cos, sin) = ((tau * frequency).cos(), (tau * frequency).sin())
  var real = 0.0, imaginary = 0.0
  for coefficient in @coefficients {
    (real, imaginary) =
      (real * cos - imaginary * sin + F64(coefficient), real * sin + imaginary * cos)
  }

  (real * real + imaginary * imaginary).sqrt() / F64(1 << @scale_bits)
}

pub fn decibels(gain: F64) -> F64 { 20.0 * gain.log10() }

// By how many decibels a reading misses the band's request. It's negative if there's some to spare.
fn miss(band: Band, reading: Reading) -> F64 {
  match band.wish {
    :keep => decibels(reading.gain).abs() - band.db
    :suppress => decibels(reading.gain) + band.db
  }
}

pub fn BandResponse.worst(self) -> Reading {
  if miss(@band, @lowest) > miss(@band, @highest) { @lowest } else { @highest }
}

pub fn BandResponse.shortfall_db(self) -> F64 { miss(@band, @worst()) }

pub fn BandResponse.is_met(self) -> Bool { @shortfall_db() <= 0.0 }

// The furthest that any band strays from its goal, in units of its tolerance. Up to 1 is enough.
pub fn largest_error(responses: [BandResponse]) -> F64 {
  var largest = 0.0
  for response in responses {
    goal = response.band.goal()
    furthest = max(goal.center - response.lowest.gain, response.highest.gain - goal.center)
    largest = max(largest, furthest / goal.tolerance)
  }

  largest
}
