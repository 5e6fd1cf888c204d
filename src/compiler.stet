// Takes a request through every stage, and chooses the cheapest program that's good enough.
import parallel
import ./design { Taps }
import ./emit { emit }
import ./firmware { Firmware, Processor }
import ./request { Request }
import ./response { Filter }
import ./rounding

// If the request can't be met, a filter may have this much more error than the best (0.26 dB).
const shortfall_allowance = 1.03

// The shortest design has to leave this much room for rounding.
const shortest_design_error = 0.97

pub data Compiled {
  filter: Filter,
  firmware: Firmware,
  rounded: Filter,  // what plain rounding gives, to measure the savings against
}

pub data TooWide { needed_bits: Int }

// With no number of taps, it chooses one.
pub fn compile(request: Request, taps: Taps?, processor: Processor) -> Compiled {
  claim if succeeds {
    result.firmware.coefficients == result.filter.coefficients
      and result.firmware.processor == processor
  }

  ideal = if taps is some(count) {
    design.design(request, count)
  } else {
    design.shortest(request, shortest_design_error)
  }

  roundings = rounding.roundings(ideal)
  errors = parallel.map(roundings, filter => error_of(request, filter))
  best = errors.min_by(error => error) else panic("a design's coefficients fit when unscaled")
  error_limit = if best <= 1.0 { 1.0 } else { best * shortfall_allowance }
  coarsest = errors.find_where(error => error <= error_limit) else panic("the best is enough")
  rounded = roundings[coarsest]
  (filter, firmware) = cheapest_that_fits([rounded], processor)
  Compiled { filter, firmware, rounded }
}

fn error_of(request: Request, filter: Filter) -> F64 {
  response.largest_error(response.measure(request, filter))
}

// Of two that take as many additions, it prefers the one with fewer bits in all of its registers.
fn cheapest_that_fits(filters: [Filter], processor: Processor) -> (Filter, Firmware) {
  require not filters.is_empty()
  claim if succeeds {
    result.1.coefficients == result.0.coefficients and result.1.processor == processor
  }

  var best: (Filter, Firmware)? = none, fewest_bits = Int.max_value()
  for filter in filters {
    built = firmware.verify(
      emit(filter.coefficients),
      filter.coefficients,
      processor,
    ) catch refusal {
      :too_wide(bits) = refusal else panic("the emitted program doesn't compute its filter")
      fewest_bits = min(fewest_bits, bits)
      continue
    }

    if best is some((_, rival)) and cost(rival) <= cost(built) { continue }
    best = (filter, built)
  }

  best else fail TooWide { needed_bits: fewest_bits }
}

fn cost(built: Firmware) -> (Int, Int) { (built.additions(), built.widths.sum()) }
