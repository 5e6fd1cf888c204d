// Finds filters for a request at some lengths: it designs, rounds and searches, and keeps those
// that are good enough. The processor has no say in any of this.
import cores
import parallel
import ./design { Design, Taps }
import ./digits
import ./gain
import ./request { Request }
import ./response { Filter, Grid, ScaleBits }
import ./rounding
import ./search { Start }

// If the request can't be met, a filter may have this much more error than the best (0.26 dB).
const shortfall_allowance = 1.03

// A plain rounding is a design rounded at one scale, with no search. Those of a design get no finer
// once one meets the request. The cheapest that's good enough may fall short, even if the search
// found filters that don't.
pub type Shortlist {
  pub readonly request: ProofOnly<Request>,
  pub readonly filters: List<Filter>,
  pub readonly is_met: Bool,
  pub readonly plain_rounding: Filter,  // the cheapest that's good enough
  pub readonly least_error: F64,        // of any plain rounding
}
  claim every filter in @filters { has_allowed_taps(filter) }
  // They all meet the request, or none does.
  claim every filter in @filters { gain.meets(filter, @request) == @is_met }

pub fn Shortlist.new(request: Request, counts: [Taps], search_steps: Size) -> Shortlist {
  claim every filter in result.filters { is_within(filter, counts) }
  claim identical(result.request, request)

  grid = Grid(request)
  ladders = parallel.map(counts, count => Ladder(design.design(request, count), grid))
  best = ladders.flat_map(ladder => ladder.errors).min_by(error => error)
    else panic("a design's coefficients fit when they aren't scaled")
  error_limit = if best <= 1.0 { 1.0 } else { best * shortfall_allowance }

  var rounded = List<Filter>(), starts = List<Start>()
  for ladder in ladders {
    invariant every filter in rounded { is_within(filter, counts) }

    enough = ladder.errors.find_where(error => error <= error_limit) else continue
    rounded.push(ladder.roundings[enough])

    // A finer scale has more to choose from, and a coarser one may fit a narrower word.
    scales = [-2, -1, 0, 1, 2].filter_map(offset => ScaleBits.of(enough + offset))
    starts.push(Start { ideal: ladder.ideal, scales })
  }

  proposed = search.search(starts, error_limit, search_steps, cores.count())
  searched =
    passing(proposed, filter => is_within(filter, counts) and error_of(grid, filter) <= error_limit)
  plain_rounding = rounded.min_by(each => digits.unshared_sums(each.coefficients))
    else panic("the best rounding is within the limit")
  Shortlist.of(request, rounded + searched, plain_rounding, best)
}

// The search may meet a request that rounding just misses. Then what falls short is dropped.
pub fn Shortlist.of(
  request: Request,
  found: [Filter],
  plain_rounding: Filter,
  least_error: F64,
) -> Shortlist {
  proved require every filter in found { has_allowed_taps(filter) }
  claim identical(result.request, request)
  claim every filter in result.filters { found.has(filter) }
  claim result.is_met == any filter in found { gain.meets(filter, request) }
  claim every filter in found {
    if gain.meets(filter, request) == result.is_met { result.filters.has(filter) }
  }

  wanted: ProofOnly<Request> = proof_only(request)
  grid = Grid(request)
  met = passing(found, filter => is_met_on(grid, filter, wanted))
  is_met = not met.is_empty()
  filters = if is_met { met } else { copy found }
  Shortlist { request: wanted, filters, is_met, plain_rounding, least_error }
}

// `parallel.filter` would measure so few filters on one core.
inline fn passing(filters: [Filter], passes: pure fn(Filter) -> Bool) -> List<Filter> {
  verdicts = parallel.map(filters, filter => passes(filter))
  var passed = List<Filter>()
  for at, filter in filters {
    if verdicts[at] { passed.push(filter) }
  }

  passed
}

// A design, with its rounding at each scale, and the errors of those up to the first that meets the
// request.
type Ladder { ideal: Design, roundings: List<Filter>, errors: List<F64> }
  claim every filter in @roundings { 1 <= filter.coefficients.size <= @ideal.taps }

fn Ladder.new(take ideal: Design, grid: Grid) -> Ladder {
  proved require ideal.half.size == (ideal.taps + 1) / 2

  roundings = rounding.roundings(ideal)
  var errors = List<F64>()
  for filter in roundings {
    errors.push(error_of(grid, filter))
    if errors[errors.size - 1] <= 1.0 { break }
  }

  Ladder { ideal, roundings, errors }
}

pub spec fn has_allowed_taps(filter: Filter) -> Bool {
  1 <= filter.coefficients.size <= design.max_taps
}

fn is_within(filter: Filter, counts: [Taps]) -> Bool {
  counts.any(count => 1 <= filter.coefficients.size <= count)
}

fn is_met_on(grid: Grid, filter: Filter, request: ProofOnly<Request>) -> Bool {
  proved require grid.is_for(request)
  claim result == gain.meets(filter, request)

  responses = grid.measure(filter)
  prove response.are_true_of(responses, filter, request)
  response.are_all_met(responses)
}

pub fn error_of(grid: Grid, filter: Filter) -> F64 { response.largest_error(grid.measure(filter)) }
