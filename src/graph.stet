// Finds one shift-and-add graph that multiplies a sample by all of the coefficients.
//
// Shifts and signs are free, so only each coefficient's odd part has to be built. One that's a
// single sum away from what's already built costs just that. When none is, the pair of terms
// that's repeated most often in the unbuilt ones is built once, and merged wherever it appears.
import ./digits { Coefficient, Term }

// One sum, which gives a positive odd multiple of the sample from two that were built before.
pub data Recipe { shifted: Term, unshifted: Int }

// The sample itself, which is the multiple 1, has no recipe. A recipe may end up unused.
pub type Graph { pub readonly recipes: Map<Int, Recipe> }

// A multiple that's still to be built, as a sum of built ones, in order of their shifts.
type Target { multiple: Int, terms: List<Term> }

type Builder {
  recipes: Map<Int, Recipe> = Map(),
  targets: List<Target>,
  untried: Deque<Int> = Deque(),  // built, but not yet tried as a step to the targets
  largest_term: Int,              // keeps a shortcut from needing a wider register
}

pub fn Graph.of(coefficients: [Coefficient]) -> Graph {
  var multiples = Set<Int>()
  for coefficient in coefficients {
    if coefficient != 0 { multiples.add(Term.of(coefficient).odd.abs()) }
  }

  var builder = Builder {
    targets: multiples.keys()
      .sorted()
      .filter(multiple => multiple > 1)
      .map(multiple => { Target { multiple, terms: digits.signed_digits(multiple) } }),
    largest_term: 1 << u64(multiples.keys().max() else 1).bit_width(),
  }

  builder.untried.push_back(1)
  loop {
    while builder.untried.pop_front() is some(step) { builder.build_targets_near(step) }
    pair = builder.commonest_pair() else return Graph { recipes: take builder.recipes }
    builder.merge(pair)
  }
}

fn Recipe.multiple(self) -> Int { @shifted.value() + @unshifted }

fn Builder.is_built(self, odd: Int) -> Bool { odd.abs() == 1 or @recipes.has(odd.abs()) }

fn Builder.build(edit self, recipe: Recipe) {
  multiple = recipe.multiple()
  if @is_built(multiple) { return }
  @recipes[multiple] = recipe
  @untried.push_back(multiple)
  @targets.retain(target => target.multiple != multiple)
}

fn Builder.build_targets_near(edit self, step: Int) {
  for multiple in @targets.map(target => target.multiple) {
    if @one_sum(multiple, step) is some(recipe) { @build(recipe) }
  }
}

// Looks for a way to get the multiple from `step` and anything else that's built.
fn Builder.one_sum(self, multiple: Int, step: Int) -> Recipe? {
  for odd in [step, -step] {
    other = Term.of(multiple - odd)
    if @is_built(other.odd) and other.value().abs() <= @largest_term {
      return Recipe { shifted: other, unshifted: odd }
    }

    var shifted = Term { odd, shift: 1 }
    while shifted.value().abs() <= @largest_term {
      unshifted = multiple - shifted.value()
      if @is_built(unshifted) { return Recipe { shifted, unshifted } }
      shifted.shift += 1
    }
  }

  none
}

// The sum of two terms, as the recipe for its odd part and the term that can stand in for both.
fn pair_of(low: Term, high: Term) -> (Recipe, Term) {
  require low.shift < high.shift

  sum = Term.of(low.value() + high.value())
  sign = sum.odd.sign()
  shifted = Term { odd: sign * high.odd, shift: high.shift - low.shift }
  (Recipe { shifted, unshifted: sign * low.odd }, sum)
}

// Returns none once every target is built. A pair that's already built comes first, as it's free.
fn Builder.commonest_pair(self) -> Recipe? {
  var counts = Map<Recipe, Int>()
  for target in @targets {
    for i, high in target.terms {
      for low in target.terms[..i] { counts.increment(pair_of(low, high).0) }
    }
  }

  best = try counts.entry_list().min_by(entry => {
    (not @is_built(entry.key.multiple()), -entry.value, entry.key.multiple())
  })

  best.key
}

fn Builder.merge(edit self, pair: Recipe) {
  @build(pair)
  for edit target in @targets {
    while find_pair(target.terms, pair) is some((low, high)) {
      target.terms[low] = pair_of(target.terms[low], target.terms[high]).1
      _ = target.terms.remove(high)
    }
  }
}

fn find_pair(terms: [Term], pair: Recipe) -> (Int, Int)? {
  for high in 0..terms.size {
    for low in 0..high {
      if pair_of(terms[low], terms[high]).0 == pair { return (low, high) }
    }
  }

  none
}
