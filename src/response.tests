// Its gain is cos²(π f / rate): 1 at 0 Hz, 0.5 (-6.02 dB) at a quarter of the rate, and 0 at half.
const smoother = Filter { coefficients: [1, 2, 1], scale_bits: 2 }

fn is_near(a: F64, b: F64) -> Bool { (a - b).abs() < 1e-4 }

// The plain version: one frequency at a time, in cycles for each sample.
fn Filter.gain(self, frequency: F64) -> F64 {
  (cos, sin) = ((tau * frequency).cos(), (tau * frequency).sin())
  var real = 0.0, imaginary = 0.0
  for coefficient in @coefficients {
    (real, imaginary) =
      (real * cos - imaginary * sin + F64(coefficient), real * sin + imaginary * cos)
  }

  (real * real + imaginary * imaginary).sqrt() / F64(1 << @scale_bits)
}

test "a band's readings are just the plain ones" (taps: List<i16>, low: u8, width: u8) {
  filter = Filter { coefficients: taps.map(tap => Coefficient(tap)), scale_bits: 3 }
  wanted = request.parse(30_000, ["{Int(low) * 50}-{Int(low) * 50 + width}"], [])
  band = wanted.bands[0]
  span = Span(band.low_hz, band.high_hz, wanted.rate)
  readings = List.filled_by(span.steps + 1, step => {
    Reading { hz: span.hz_at(step), gain: filter.gain(span.hz_at(step) / 30_000.0) }
  })

  expect span.gains(filter) == readings.map(reading => reading.gain)
  expect measure(wanted, filter)[0].lowest == readings.min_by(reading => reading.gain)
  expect measure(wanted, filter)[0].highest == readings.max_by(reading => reading.gain)
}

test "the gain is the sum of the taps' phasors" (taps: List<i16>, step: u8) {
  frequency = F64(step) / 510.0
  var real = 0.0, imaginary = 0.0
  for age, tap in taps {
    real += F64(tap) * (tau * frequency * F64(age)).cos()
    imaginary += F64(tap) * (tau * frequency * F64(age)).sin()
  }

  filter = Filter { coefficients: taps.map(tap => Coefficient(tap)), scale_bits: 3 }
  expect is_near(filter.gain(frequency), real.hypot(imaginary) / 8.0)
}

test "a request that's just met" {
  responses = measure(request.parse(4000, ["0-1000:6.03"], ["1001-2000:6.02"]), smoother)
  expect responses.all(response => response.is_met())
  expect 0.99 < largest_error(responses) <= 1.0
}

test "a shortfall says where, and by how much" {
  [kept, suppressed] = measure(request.parse(4000, ["0-1000:6"], ["1500-2000:20"]), smoother)
    else panic("there are two bands")
  expect not kept.is_met() and kept.worst().hz == 1000.0 and is_near(kept.shortfall_db(), 0.0206)
  expect not suppressed.is_met() and suppressed.worst().hz == 1500.0
  expect is_near(suppressed.shortfall_db(), 3.3136)
  expect largest_error([kept]) > 1.0 and is_near(largest_error([suppressed]), 1.4645)
}

test "too much gain in a kept band is a shortfall too" {
  [kept] = measure(request.parse(4000, ["0-100:6"], []), Filter { ..smoother, scale_bits: 1 })
    else panic("there's one band")
  expect kept.worst().hz == 0.0 and is_near(kept.shortfall_db(), 0.0206)
}

test "a peak inside a band is found, though its edges are silent" {
  comb = Filter { coefficients: [1, 0, -1], scale_bits: 1 }
  responses = measure(request.parse(4000, ["2000"], ["0-1999"]), comb)
  expect (responses[0].worst().hz - 1000.0).abs() < 0.25
  expect is_near(responses[0].shortfall_db(), 40.0)
}

test "a silent filter doesn't keep anything" {
  silent = Filter { coefficients: [0], scale_bits: 0 }
  responses = measure(request.parse(4000, ["100"], ["200"]), silent)
  expect responses.map(response => response.is_met()) == [false, true]
}

test "the peak between bands leaves out the bands" {
  peak =
    peak_between_bands(request.parse(4000, ["0-1000"], []), smoother) else panic("there's a gap")
  expect 1000.0 < peak.hz < 1001.0
  expect peak_between_bands(request.parse(4000, ["0-2000"], []), smoother) is none
}

test "a band is met just if its shortfall isn't positive" (taps: List<i8>, tenths: u8) {
  db = (F64(tenths % 200) + 0.5) / 10.0
  filter = Filter { coefficients: taps.map(tap => Coefficient(tap)), scale_bits: 5 }
  for measured in measure(request.parse(4000, ["0-20:{db}"], ["1980-2000:{db}"]), filter) {
    expect measured.is_met() == (measured.shortfall_db() <= 0.0)
  }
}

// It's silent at both frequencies, and has a peak between them. They're in cycles for each sample.
fn notch(low: F64, high: F64) -> Filter {
  (a, b) = (-2.0 * (tau * low).cos(), -2.0 * (tau * high).cos())
  coefficients = [1.0, a + b, 2.0 + a * b, a + b, 1.0].map(tap => {
    Coefficient((tap * F64(1 << 27)).round().to_int() else panic("a tap is at most 6"))
  })

  Filter { coefficients, scale_bits: 27 }
}

test "no peak hides between the grid's points, in a band of any width" (low: u8, halvings: u8) {
  (low_hz, width) = (100.0 + 5.0 * F64(low), 500.0 / F64(1 << (halvings % 16)))
  wanted = request.parse(4000, ["0"], ["{low_hz}-{low_hz + width}"])
  filter = notch(low_hz / 4000.0, (low_hz + width) / 4000.0)
  highest = measure(wanted, filter)[1].highest.gain
  for step in 0..=99 {
    gain = filter.gain((low_hz + width * F64(step) / 99.0) / 4000.0)
    expect decibels(gain) <= decibels(highest) + 0.01
  }
}
