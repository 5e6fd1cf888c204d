// Designs a symmetric filter with real coefficients, whose largest error is as small as it can
// find.
//
// It uses Lawson's method: solve for least squares, give more weight to the points that came out
// worst, and repeat. Unlike the Remez exchange, that takes any set of bands, even single
// frequencies, and lets a small penalty on the coefficients hold down the gain between the bands.
import math { pi, tau }
import parallel
import ./digits { max_coefficient }
import ./request { Goal, Request }

// No filter has more taps than this, whatever memory the processor has.
pub const max_taps = 512

pub type Taps = Int where 1 <= it <= max_taps, "must be from 1 to 512"

const lanes = 32
const rounds = 100
const points_per_tap = 12
const coefficient_penalty = 0.1

// The frequency is in cycles for each sample.
pub data Point { frequency: F64, goal: Goal }

pub data Design {
  taps: Taps,
  half: List<F64>,  // the coefficients from the middle outward
  points: List<Point>,
  error: F64,  // the largest at any point, in units of its tolerance
}

// It stops early if the error comes down to `good_enough`.
pub fn design(request: Request, taps: Taps, good_enough: F64 = 0.0) -> Design {
  claim result.taps == taps and result.half.size == (taps + 1) / 2

  // It can be rounded to whole numbers, whatever the request.
  claim every real in result.half { real.abs() <= max_coefficient }

  points = choose_points(request, taps)
  cosines = parallel.filled_by(taps, n => cosines_at(points, F64(n)))
  shapes = parallel.filled_by((taps + 1) / 2, index => {
    if taps % 2 == 1 {
      shape_of(cosines[index], points, taps, index)
    } else {
      shape_at(points, taps, index)
    }
  })

  var half = List.filled(shapes.size, 0.0)
  var errors = errors_of(half, shapes, points)
  var weights = List.filled(points.size, 1.0 / F64(points.size))
  var best = Design { taps, half, points, error: largest(errors) }
  for _ in 0..rounds {
    if best.error <= good_enough { break }

    // Solving for a correction lets each round mend the last one's rounding errors.
    weighted_errors = List.filled_by(points.size, i => weights[i] * errors[i])
    slopes = List.filled_by(half.size, index => {
      math.dot(shapes[index], weighted_errors) + penalty(taps, index) * half[index]
    })

    // For an extreme request, rounding errors can grow until nothing can be solved. Then the best
    // so far has to do.
    correction = solve(normal_matrix(taps, points, cosines, weights), slopes)
      else solve(careful_matrix(taps, shapes, weights), slopes)
      else break
    for index, step in correction { half[index] -= step }

    errors = errors_of(half, shapes, points)
    worst = largest(errors)

    // On the way there, huge coefficients can cancel and seem to do well.
    if worst < best.error and half.all(real => real.abs() <= max_coefficient) {
      best.half = half
      best.error = worst
    }

    reweigh(edit weights, errors)
  }

  best
}

// The small term keeps a weight from reaching 0, where it would stay.
simd fn reweigh(edit weights: [F64], errors: [F64]) {
  require errors.size == weights.size

  for i, error in errors { weights[i] = weights[i] * error.abs() + 1e-12 }
  total = math.sum(weights)
  for edit weight in weights { weight /= total }
}

// The fewest taps whose design has an error within the limit, or else the most that there can be.
// It's an odd number, since an even one can't keep half the rate. If it's more than `most`, so is
// the result, but that may not be the same number.
pub fn fewest_taps(request: Request, error_limit: F64, most: Int = max_taps) -> Taps {
  var too_few = -1, enough = 1
  while not is_enough(request, enough, error_limit) {
    if enough > most or enough * 2 + 1 > max_taps { return enough }
    (too_few, enough) = (enough, enough * 2 + 1)
  }

  while enough - too_few > 2 {
    middle = too_few + (enough - too_few) / 4 * 2
    if is_enough(request, middle, error_limit) { enough = middle } else { too_few = middle }
  }

  enough
}

fn is_enough(request: Request, taps: Taps, error_limit: F64) -> Bool {
  design(request, taps, good_enough: error_limit).error <= error_limit
}

// The points crowd toward each band's edges, as the ripples do.
fn choose_points(request: Request, taps: Taps) -> List<Point> {
  request.bands.flat_map(band => {
    low = band.low_hz / F64(request.rate)
    width = (band.high_hz - band.low_hz) / F64(request.rate)
    wanted =
      (2.0 * width * F64(points_per_tap * taps)).to_int() else panic("a width is at most 0.5")
    steps = max(wanted, 24)
    List.filled_by(steps + 1, step => {
      along = (1.0 - (pi * F64(step) / F64(steps)).cos()) / 2.0
      Point { frequency: low + width * along, goal: band.goal() }
    })
  })
}

// How many taps share a coefficient. Only the very middle one has no twin.
pub fn copies(taps: Taps, index: Int) -> Int {
  if index == 0 and taps % 2 == 1 { 1 } else { 2 }
}

// For each coefficient, how much a value of 1 adds to the error at each point.
pub fn shapes_at(points: [Point], taps: Taps) -> List<List<F64>> {
  parallel.filled_by((taps + 1) / 2, index => shape_at(points, taps, index))
}

fn shape_at(points: [Point], taps: Taps, index: Int) -> List<F64> {
  from_middle = F64(index) + if taps % 2 == 0 { 0.5 } else { 0.0 }
  shape_of(cosines_at(points, from_middle), points, taps, index)
}

fn shape_of(cosines: [F64], points: [Point], taps: Taps, index: Int) -> List<F64> {
  List.filled_by(points.size, i => F64(copies(taps, index)) * cosines[i] / points[i].goal.tolerance)
}

fn cosines_at(points: [Point], distance: F64) -> List<F64> {
  points.map(point => (tau * point.frequency * distance).cos())
}

// The signed error at each point, in units of its tolerance.
pub fn errors_of(half: [F64], shapes: [List<F64>], points: [Point]) -> List<F64> {
  var errors = points.map(point => -point.goal.center / point.goal.tolerance)
  add_shapes(edit errors, half, shapes)
  errors
}

simd fn add_shapes(edit errors: [F64], half: [F64], shapes: [List<F64>]) {
  for at in 0..errors.size - lanes + 1 by lanes {
    var sums = [0.0; lanes]
    sums.copy_from(errors[at..][..lanes])
    for index, coefficient in half {
      amounts = shapes[index][at..][..lanes]
      for k in 0..lanes { sums[k] += coefficient * amounts[k] }
    }

    errors[at..][..lanes].copy_from(sums)
  }

  for index, coefficient in half {
    for i in errors.size / lanes * lanes..errors.size {
      errors[i] += coefficient * shapes[index][i]
    }
  }
}

simd fn largest(errors: [F64]) -> F64 {
  var found = 0.0
  for error in errors { found = max(found, error.abs()) }
  found
}

fn penalty(taps: Taps, index: Int) -> F64 { coefficient_penalty * F64(copies(taps, index)) }

// The lower triangle of the least-squares equations. A product of two cosines is the mean of two
// others, so one sum over the points for each tap is enough to fill it.
fn normal_matrix(
  taps: Taps,
  points: [Point],
  cosines: [List<F64>],
  weights: [F64],
) -> List<List<F64>> {
  scaled = List.filled_by(points.size, i => weights[i] / points[i].goal.tolerance.powi(2))
  sums = cosines.map(row => math.dot(row, scaled))
  List.filled_by((taps + 1) / 2, row => List.filled_by(row + 1, column => {
    mean = (sums[row - column] + sums[row + column + 1 - taps % 2]) / 2.0
    entry = F64(copies(taps, row) * copies(taps, column)) * mean
    if row == column { entry + penalty(taps, row) } else { entry }
  }))
}

// The same, with a sum for each entry. It's slow, but the quick one's sums can cancel to leave only
// rounding errors, as they do for an even number of taps and a tight band at half the rate.
fn careful_matrix(taps: Taps, shapes: [List<F64>], weights: [F64]) -> List<List<F64>> {
  parallel.filled_by(shapes.size, row => {
    weighted = List.filled_by(weights.size, i => weights[i] * shapes[row][i])
    List.filled_by(row + 1, column => {
      entry = math.dot(weighted, shapes[column])
      if row == column { entry + penalty(taps, row) } else { entry }
    })
  })
}

// Solves symmetric, positive definite equations. If rounding has made them singular, it adds to
// their diagonal, which only shortens the step that the caller takes. It's none if a little isn't
// enough.
fn solve(matrix: [List<F64>], right_side: [F64]) -> List<F64>? {
  for loading in [0.0, 1e-15, 1e-13, 1e-11, 1e-9, 1e-6] {
    factor = cholesky(matrix, loading * matrix[0][0]) else continue
    var answer = copy right_side
    for i, row in factor {
      answer[i] = (answer[i] - math.dot(row[..i], answer[..i])) / row[i]
    }

    for i, row in reverse factor {
      answer[i] /= row[i]
      for j in 0..i { answer[j] -= row[j] * answer[i] }
    }

    return answer
  }

  none
}

fn cholesky(matrix: [List<F64>], loading: F64) -> List<List<F64>>? {
  var factor = List<List<F64>>()
  for i, entries in matrix {
    var row = List<F64>()
    for j, above in factor {
      row.push((entries[j] - math.dot(row, above[..j])) / above[j])
    }

    square = entries[i] + loading - math.dot(row, row)
    if not square > 0.0 { return none }
    row.push(square.sqrt())
    factor.push(row)
  }

  factor
}

// All of a symmetric filter's taps, from the half that starts in the middle.
pub fn mirrored<T: Copy>(half: [T], taps: Taps) -> List<T> {
  var all = half[taps % 2..].reversed()
  all.extend(half)
  all
}
