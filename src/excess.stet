// How far a filter is outside the error limit at a design's points, as its coefficients change.
import ./design { Design }
import ./digits { Coefficient }
import ./response { ScaleBits }
import ./script { lanes }

// A ripple's peak can fall between the design's points, so the search keeps this far inside.
pub const margin: F32 = 0.99

// The excess is added up this many rows at a time. Another order would round differently, and so
// send the search another way.
const rows_per_sum = 8

pub type Row = [F32; lanes]

// What all of a design's walks start from. It's large, so it's dropped once they have.
pub type Ground {
  pub readonly ideal: Design,
  pub readonly error_limit: F64,
  shapes: List<List<F64>>,
}

pub fn Ground.new(take ideal: Design, error_limit: F64) -> Ground {
  Ground { shapes: design.shapes_at(ideal.points, ideal.taps), ideal, error_limit }
}

// What each coefficient does to the errors, in units of the limit. All scales share it.
pub type Shapes {
  pub readonly count: Size,
  pub readonly size: Size,  // of each, in rows
  pub readonly largest: F32,
  pub readonly tolerances: List<Row>,  // infinite in the padding
  rows: List<Row>,
}

pub fn Shapes.new(ground: Ground) -> Shapes {
  ideal = ground.ideal
  var tolerances = List.filled(rows_for(ideal.points.size), [F32.infinity(); lanes])
  var rows = List<Row>(), largest = F32(0)
  rows.reserve(ground.shapes.size * tolerances.size)
  for shape in ground.shapes { rows.extend(in_rows(shape, ground.error_limit)) }
  for at, point in ideal.points {
    tolerances[at / lanes][at % lanes] = F32(point.goal.tolerance)
  }

  for row in rows {
    for number in row {
      largest = if number.abs() > largest { number.abs() } else { largest }
    }
  }

  Shapes { count: ideal.half.size, size: tolerances.size, largest, tolerances, rows }
}

pub inline fn Shapes.of(self, index: Size) -> [Row] { @rows[index * @size..][..@size] }

pub inline fn Shapes.at(self, index: Size, row: Size, lane: Size) -> F32 {
  @rows[index * @size + row][lane]
}

// How much a coefficient changes by, with its scale taken out.
pub data Shove { index: Size, amount: F32 }

pub type Errors {
  pub readonly excess: F64,      // the total of the errors beyond the margin
  pub readonly rows: List<Row>,  // at the design's points, in units of the limit
  spare: List<Row>,              // where a change is tried
}

pub fn Errors.new(ground: Ground, half: [Coefficient], scale_bits: ScaleBits) -> Errors {
  reals = half.map(coefficient => F64(coefficient) / F64(1 << scale_bits))
  rows = in_rows(design.errors_of(reals, ground.shapes, ground.ideal.points), ground.error_limit)
  var spare = copy rows
  excess = excess_of(edit spare, F64.infinity(), (i, k) => rows[i][k])
  Errors { excess, rows, spare }
}

// There are rows enough for whole sums. The padding is zeros, which are never in excess.
fn rows_for(points: Size) -> Size { points.ceil_div(lanes).round_up(rows_per_sum) }

fn in_rows(numbers: [F64], error_limit: F64) -> List<Row> {
  factor = 1.0 / error_limit
  var rows = List.filled(rows_for(numbers.size), [F32(0); lanes])
  for at, number in numbers { rows[at / lanes][at % lanes] = F32(number * factor) }
  rows
}

// Returns the excess after two changes, or just some number above `most` if it's more than that.
pub simd fn Errors.try_change(edit self, shapes: Shapes, a: Shove, b: Shove, most: F64) -> F64 {
  (rows, first, second) = (@rows[..shapes.size], shapes.of(a.index), shapes.of(b.index))
  edit changed = @spare[..shapes.size]
  if b.amount == 0.0 {
    return excess_of(edit changed, most, (i, k) => rows[i][k] + a.amount * first[i][k])
  }

  excess_of(edit changed, most, (i, k) => {
    rows[i][k] + a.amount * first[i][k] + b.amount * second[i][k]
  })
}

// Keeps what was just tried, which has to have been within its `most`.
pub inline fn Errors.keep_change(edit self, excess: F64) {
  @excess = excess
  swap(edit @rows, edit @spare)
}

// Fills the rows and returns their excess, but stops once that's past `most`.
inline fn excess_of(edit rows: [Row], most: F64, error_at: fn(Size, Size) -> F32) -> F64 {
  var total = 0.0, at: Size = 0
  while at + rows_per_sum <= rows.size and total <= most {
    var sums = [F32(0); lanes]
    for offset in 0..rows_per_sum {
      i = at + offset
      var row = [F32(0); lanes]
      for k in 0..lanes { row[k] = error_at(i, k) }
      rows[i] = row
      for k in 0..lanes {
        beyond = row[k].abs() - margin
        sums[k] += if beyond > 0.0 { beyond } else { 0.0 }
      }
    }

    total += F64(sum_of(sums))
    at += rows_per_sum
  }

  total
}

// It adds in the order that `math.sum` does, but four lanes at a time.
pub inline fn sum_of(row: Row) -> F32 {
  var sums = [F32(0); 4]
  for k in 0..4 { sums[k] = row[k] + row[k + 4] + row[k + 8] + row[k + 12] }
  (sums[0] + sums[2]) + (sums[1] + sums[3])
}
