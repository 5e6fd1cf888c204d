import random
import ./compiler_helpers { answer_of, plain_choice, processor_of, shortlist_of }
import ./digits

test "the cheapest filter that fits is chosen" {
  wide = Filter { coefficients: [1024, 1], scale_bits: 0 }
  dear = Filter { coefficients: [7, 1], scale_bits: 0 }
  narrow = Filter { coefficients: [2, 1], scale_bits: 0 }
  expect cheapest_that_fits([dear, wide], processor_of(32)).0 == wide
  expect cheapest_that_fits([dear, wide], processor_of(16)).0 == dear
  expect cheapest_that_fits([wide, narrow, dear], processor_of(32)).0 == narrow
}

test "the filter with the fewest additions of words is chosen, even if it has more sums" {
  wide = Filter { coefficients: [1024, 1, 1024], scale_bits: 0 }
  narrow = Filter { coefficients: [1, 1, 1, 1], scale_bits: 0 }
  expect cheapest_that_fits([narrow, wide], processor_of(32, 2)).0 == wide
  expect cheapest_that_fits([wide, narrow], processor_of(16, 2)).0 == narrow
  expect cheapest_that_fits([wide, narrow], processor_of(4, 3)) fails :too_wide(5)
}

test "a filter that meets the request beats a cheaper and narrower one that doesn't" {
  short = Filter { coefficients: [2], scale_bits: 0 }
  met = Filter { coefficients: [7, 1], scale_bits: 3 }
  found = shortlist_of([short, met], least_error: 1.01)
  expect choose(found, processor_of(32)).filter == met
  expect choose(found, processor_of(each(12, 13, 14))) fails :too_wide(15)
}

test "a filter that needs too much memory is passed over, and one that's too wide isn't named" {
  long = Filter { coefficients: [1, 0, 0, 1], scale_bits: 0 }
  dear = Filter { coefficients: [7, 0, 1], scale_bits: 0 }
  wide = Filter { coefficients: [1024, 1], scale_bits: 0 }
  filters = each([long, dear, wide], [wide, dear, long])
  expect cheapest_that_fits(filters, processor_of(16, memory: 3)).0 == long
  expect cheapest_that_fits(filters, processor_of(16, memory: 2)).0 == dear
  expect cheapest_that_fits(filters, processor_of(16, memory: each(0, 1))) fails :too_big(2)
}

// It meets `keep_zero`. Many of these cost the same, and differ in memory.
fn made_up_filter(edit rng: random.Rng) -> Filter {
  (scale_bits, last) = (rng.below(7), 1 + rng.below(12))
  gap = List.filled(rng.below(4), digits.Coefficient(0))
  Filter { coefficients: [(1 << scale_bits) - last] + gap + [last], scale_bits }
}

test "the cheapest rival in the memory is chosen, or the least memory is named" (seed: u16) {
  var rng = random.new(seed)
  shortlists = List.filled_by(1 + rng.below(3), _ => {
    filters = List.filled_by(1 + rng.below(3), _ => made_up_filter(edit rng))
    shortlist_of(filters)
  })

  processor = processor_of(6 + rng.below(10), 1 + rng.below(3), memory: rng.below(8))
  unlimited = Processor { ..processor, memory: none }
  answer = answer_of(() => cheapest_of(shortlists, processor))
  expect answer
    == (plain_choice(shortlists, processor)
      else answer_of(() => cheapest_of(shortlists, unlimited)))
}
