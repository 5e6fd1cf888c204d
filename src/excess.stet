// How far a filter is outside the error limit at a design's points, as its coefficients change.
import ./design { Design }
import ./digits { Coefficient }
import ./response { ScaleBits }

// A ripple's peak can fall between the design's points, so the search keeps this far inside.
const margin: F32 = 0.99

const lanes = 16

// The excess is added up this many rows at a time. Another order would round differently, and so
// send the search another way.
const rows_per_sum = 8

type Row = [F32; lanes]

// What each coefficient does to the errors, in units of the limit. All scales share it.
pub type Shapes { rows: List<Row>, size: Size }

pub fn Shapes.new(ideal: Design, error_limit: F64) -> Shapes {
  rows = design.shapes_at(ideal.points, ideal.taps).flat_map(shape => in_rows(shape, error_limit))
  Shapes { rows, size: ideal.points.size.ceil_div(lanes) }
}

inline fn Shapes.of(self, index: Size) -> [Row] { @rows[index * @size..][..@size] }

// How much a coefficient changes by, with its scale taken out.
pub data Shove { index: Size, amount: F32 }

pub type Errors {
  pub readonly excess: F64,  // the total of the errors beyond the margin
  rows: List<Row>,           // at the design's points, in units of the limit
  spare: List<Row>,          // where a change is tried
}

pub fn Errors.new(ideal: Design, half: [Coefficient], scale_bits: ScaleBits, limit: F64) -> Errors {
  reals = half.map(coefficient => F64(coefficient) / F64(1 << scale_bits))
  shapes = design.shapes_at(ideal.points, ideal.taps)
  rows = in_rows(design.errors_of(reals, shapes, ideal.points), limit)
  var spare = copy rows
  excess = excess_of(edit spare, F64.infinity(), (i, k) => rows[i][k])
  Errors { excess, rows, spare }
}

// The last row is padded with zeros, which are never in excess.
fn in_rows(numbers: [F64], error_limit: F64) -> List<Row> {
  factor = 1.0 / error_limit
  numbers.chunks(lanes).map(chunk => {
    var row = [F32(0); lanes]
    for lane, number in chunk { row[lane] = F32(number * factor) }
    row
  })
}

// Makes two changes, unless the excess would then be more than `most`. Returns whether it did.
pub simd fn Errors.try_change(edit self, shapes: Shapes, a: Shove, b: Shove, most: F64) -> Bool {
  (rows, first, second) = (@rows[..shapes.size], shapes.of(a.index), shapes.of(b.index))
  edit changed = @spare[..shapes.size]
  excess = if b.amount == 0.0 {
    excess_of(edit changed, most, (i, k) => rows[i][k] + a.amount * first[i][k])
  } else {
    excess_of(edit changed, most, (i, k) => {
      rows[i][k] + a.amount * first[i][k] + b.amount * second[i][k]
    })
  }

  if excess > most { return false }
  @excess = excess
  swap(edit @rows, edit @spare)
  true
}

// Fills the rows and returns their excess, but stops once that's past `most`.
inline fn excess_of(edit rows: [Row], most: F64, error_at: fn(Size, Size) -> F32) -> F64 {
  var total = 0.0, at: Size = 0
  while at < rows.size and total <= most {
    end = min(at + rows_per_sum, rows.size)
    var sums = [F32(0); lanes]
    for i in at..end {
      var row = [F32(0); lanes]
      for k in 0..lanes { row[k] = error_at(i, k) }
      rows[i] = row
      for k in 0..lanes {
        beyond = row[k].abs() - margin
        sums[k] += if beyond > 0.0 { beyond } else { 0.0 }
      }
    }

    total += F64(sum_of(sums))
    at = end
  }

  total
}

// It adds in the order that `math.sum` does, but four lanes at a time.
inline fn sum_of(row: Row) -> F32 {
  var sums = [F32(0); 4]
  for k in 0..4 { sums[k] = row[k] + row[k + 4] + row[k + 8] + row[k + 12] }
  (sums[0] + sums[2]) + (sums[1] + sums[3])
}
