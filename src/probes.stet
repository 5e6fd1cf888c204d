// A few of a design's points, where the errors are nearest to the limit. Most moves push those so
// far out that there's no need to look at the rest.
import ./excess { Errors, Row, Shapes, Shove, margin }
import ./script { lanes }

const probe_rows = 4

// The probes are chosen again after they've let through this many moves that were refused.
const misses_per_choice = 48

// A point's old score is multiplied by this at each choice. The ripples' peaks wander, and return.
const decay = 0.5

type Rows = [Row; probe_rows]

// Probe n is always at a point whose number is n plus a multiple of the number of probes. So the
// points around one peak go to different probes, and all of them can be chosen at once.
pub type Probes {
  rows: [[i32; lanes]; probe_rows],  // which row of points each is at
  errors: Rows,
  shapes: List<Rows>,  // for each coefficient
  sizes: List<Row>,    // how large each point's error has been lately
  misses: Int = 0,
}

pub fn Probes.new(shapes: Shapes, errors: Errors) -> Probes {
  zeros = [[F32(0); lanes]; probe_rows]
  var probes = Probes {
    rows: [[-1; lanes]; probe_rows],
    errors: zeros,
    shapes: List.filled(shapes.count, zeros),
    sizes: List.filled(shapes.size, [F32(0); lanes]),
  }

  probes.choose(shapes, errors)
  probes
}

// The excess at the probes after two changes. Apart from rounding, the whole excess is no lower.
pub inline fn Probes.excess_after(self, a: Shove, b: Shove) -> F32 {
  (first, second) = (@shapes[a.index], @shapes[b.index])
  var sums = [F32(0); lanes]
  for row in 0..probe_rows {
    for k in 0..lanes {
      size =
        b.amount.mul_add(second[row][k], a.amount.mul_add(first[row][k], @errors[row][k])).abs()
      at_least = if size > margin { size } else { margin }
      sums[k] = if row == 0 { at_least - probe_rows * margin } else { sums[k] + at_least }
    }
  }

  var eight = [F32(0); 8], four = [F32(0); 4]
  for k in 0..8 { eight[k] = sums[k] + sums[k + 8] }
  for k in 0..4 { four[k] = eight[k] + eight[k + 4] }
  for k in 0..4 { eight[k] = four[k] + four[k ^ 2] }
  eight[0] + eight[1]
}

// More than the part of that rounding that isn't in proportion to the excess, for changes up to
// this.
pub fn slack(shapes: Shapes, furthest: F32) -> F32 {
  probe_rows * lanes * 4.0 * F32.epsilon() * (1.0 + shapes.largest * furthest)
}

// Keeps the probes' errors just the same as those at their points.
pub inline fn Probes.change(edit self, a: Shove, b: Shove) {
  (first, second) = (@shapes[a.index], @shapes[b.index])
  for row in 0..probe_rows {
    for k in 0..lanes {
      @errors[row][k] = @errors[row][k] + a.amount * first[row][k] + b.amount * second[row][k]
    }
  }
}

pub inline fn Probes.note_miss(edit self, shapes: Shapes, errors: Errors) {
  @misses += 1
  if @misses % misses_per_choice == 0 { @choose(shapes, errors) }
}

simd fn Probes.choose(edit self, shapes: Shapes, errors: Errors) {
  for probe_row in 0..probe_rows {
    var least_room = [F32.infinity(); lanes], best = [i32(probe_row); lanes]
    for row in probe_row..shapes.size by probe_rows {
      (now, tolerances) = (errors.rows[row], shapes.tolerances[row])
      edit sizes = @sizes[row]
      for k in 0..lanes {
        sizes[k] = decay * sizes[k] + (1.0 - decay) * now[k].abs()
        room = (margin - sizes[k]) * tolerances[k]
        best[k] = if room < least_room[k] { i32.wrap(row) } else { best[k] }
        least_room[k] = if room < least_room[k] { room } else { least_room[k] }
      }
    }

    var moved = u16(0)
    for k in 0..lanes {
      moved |= if best[k] != @rows[probe_row][k] { u16(1) << k } else { 0 }
    }

    @rows[probe_row] = best
    while moved != 0 {
      k = moved.trailing_zeros()
      moved &= moved - 1
      row = Size(best[k])
      @errors[probe_row][k] = errors.rows[row][k]
      for index, edit shape in @shapes { shape[probe_row][k] = shapes.at(index, row, k) }
    }
  }
}
