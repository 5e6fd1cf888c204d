// What it means for a filter to meet a request, one frequency at a time. This is never compiled:
// src/response.stet is proved to give the same answers, rounded in the same way.
import math { tau }
import ./request { Band, Rate, Request }
import ./response { Filter }

pub spec fn meets(filter: Filter, request: Request) -> Bool {
  every band in request.bands { meets_band(filter, band, request.rate) }
}

pub spec fn meets_band(filter: Filter, band: Band, rate: Rate) -> Bool {
  steps = steps_across(band.low_hz, band.high_hz, rate)
  every step in 0..steps + 1 {
    is_allowed(band, gain_at(filter, grid_hz(band.low_hz, band.high_hz, steps, step), rate))
  }
}

pub spec fn is_allowed(band: Band, gain: F64) -> Bool {
  down = 10.0.pow(-band.db / 20.0)
  match band.wish {
    :keep => down <= gain <= 1.0 / down
    :suppress => gain <= down
  }
}

// There are at least 8,192 steps from 0 to half the rate, and 256 across any band that's more than
// one frequency.
pub spec fn steps_across(low_hz: F64, high_hz: F64, rate: Rate) -> Int {
  share = ((high_hz - low_hz) / F64(rate) * 2.0 * 8192.0).ceil().to_int() else 0
  if low_hz < high_hz { max(share, 256) } else { share }
}

// The steps are even, and include both edges.
pub spec fn grid_hz(low_hz: F64, high_hz: F64, steps: Int, step: Int) -> F64 {
  if step == steps { high_hz } else { low_hz + (high_hz - low_hz) * F64(step) / F64(steps) }
}

pub spec fn angle_at(hz: F64, rate: Rate) -> F64 { tau * (hz / F64(rate)) }

pub spec fn gain_at(filter: Filter, hz: F64, rate: Rate) -> F64 {
  gain_for(filter, angle_at(hz, rate).cos(), angle_at(hz, rate).sin())
}

pub spec fn gain_for(filter: Filter, cos: F64, sin: F64) -> F64 {
  (real, imaginary) = phasor_sum(filter, filter.coefficients.size, cos, sin)
  (real * real + imaginary * imaginary).sqrt() * (1.0 / F64(1 << filter.scale_bits))
}

// The sum of the first taps, each turned by one more angle than the next.
pub spec fn phasor_sum(filter: Filter, taps: Int, cos: F64, sin: F64) -> (F64, F64) {
  decreases taps

  if not 0 < taps <= filter.coefficients.size { return (0.0, 0.0) }
  (real, imaginary) = phasor_sum(filter, taps - 1, cos, sin)
  (real * cos - imaginary * sin + F64(filter.coefficients[taps - 1]), real * sin + imaginary * cos)
}
