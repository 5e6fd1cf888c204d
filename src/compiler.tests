const twelve_bits = Processor { input: InputRange { low: -2048, high: 2047 }, word_bits: 32 }
const steps = 2000

fn low_pass() -> Request { request.parse(1000, ["0-100"], ["220-500:35"]) }

fn is_met(wanted: Request, filter: Filter) -> Bool {
  response.measure(wanted, filter).all(band => band.is_met())
}

test "a request is met, with any number of taps that's enough" {
  compiled = compile(low_pass(), each(none, 16, 19), twelve_bits, steps)
  expect is_met(low_pass(), compiled.filter)
}

test "too few taps give a shortfall that's close to the least possible" {
  compiled = compile(low_pass(), 7, twelve_bits, steps)
  expect not is_met(low_pass(), compiled.filter)
  expect error_of(Grid(low_pass()), compiled.filter) < design.design(low_pass(), 7).error * 1.04
}

fn bits_asked_for(processor: Processor) -> Int? {
  _ = compile(low_pass(), 15, processor, steps) catch TooWide(refusal) {
    return refusal.needed_bits
  }

  none
}

test "a refusal names the narrowest word that would do" {
  needed = bits_asked_for(Processor { ..twelve_bits, word_bits: 12 }) else panic("it's refused")
  expect needed > 12
  expect compile(
    low_pass(),
    15,
    Processor { ..twelve_bits, word_bits: needed - 1 },
    steps,
  ) fails TooWide { .. }

  compiled = compile(low_pass(), 15, Processor { ..twelve_bits, word_bits: needed }, steps)
  expect compiled.firmware.widths.max() == needed and is_met(low_pass(), compiled.filter)
}

test "the cheapest filter that fits is chosen" {
  wide = Filter { coefficients: [1024, 1], scale_bits: 0 }
  dear = Filter { coefficients: [7, 1], scale_bits: 0 }
  narrow = Filter { coefficients: [2, 1], scale_bits: 0 }
  expect cheapest_that_fits([dear, wide], twelve_bits).0 == wide
  expect cheapest_that_fits([dear, wide], Processor { ..twelve_bits, word_bits: 16 }).0 == dear
  expect cheapest_that_fits([wide, narrow, dear], twelve_bits).0 == narrow
}

test "the search saves additions over rounding, and with no steps, rounding is what's left" {
  searched = compile(low_pass(), 19, twelve_bits, steps)
  unsearched = compile(low_pass(), 19, twelve_bits, 0)
  expect unsearched.filter == unsearched.rounded and searched.rounded == unsearched.rounded
  expect searched.firmware.additions() < unsearched.firmware.additions()
}
