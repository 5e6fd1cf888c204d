// Coefficients as sums of signed powers of two.

// One more bit would need a shift that the processor doesn't have.
pub const max_coefficient = (1 << 30) - 1

pub type Coefficient = Int where -max_coefficient <= it <= max_coefficient

// A number that isn't 0, as `odd << shift`. The sign is odd's.
pub data Term { odd: Int, shift: Int }

pub fn Term.of(number: Int) -> Term {
  require number != 0

  shift = u64(number.abs()).trailing_zeros()
  Term { odd: number >> shift, shift }
}

pub fn Term.value(self) -> Int { @odd * (1 << @shift) }

// The canonical signed digits, lowest first. No sum of signed powers of two has fewer terms.
pub fn signed_digits(number: Int) -> List<Term> {
  var digits = List<Term>(), rest = number
  while rest != 0 {
    lowest = Term.of(rest)

    // Of 1 and -1, this is the one that leaves a 0 in the next place.
    digit = Term { odd: 2 - lowest.odd.floor_mod(4), shift: lowest.shift }
    digits.push(digit)
    rest -= digit.value()
  }

  digits
}

// The size of `signed_digits(number)`, without making the list.
pub fn digit_count(number: Coefficient) -> Int {
  size = u64(number.abs())
  (size ^ (3 * size)).count_ones()
}

// The sums that a filter takes if each tap is built from its own signed digits, and nothing is
// shared.
pub fn unshared_sums(coefficients: [Coefficient]) -> Int {
  terms = coefficients.sum(coefficient => digit_count(coefficient))
  if terms == 0 { return 0 }

  // With no positive coefficient, the total is built with the wrong sign, and then negated.
  terms - 1 + Int(coefficients.all(coefficient => coefficient <= 0))
}
