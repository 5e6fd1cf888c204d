fn multiples_built(coefficients: [Coefficient]) -> List<Int> {
  Graph.of(coefficients).recipes.keys()
}

test "signs, shifts and repeats are free" {
  expect multiples_built([0, 1, -4, 64]) == []
  expect multiples_built([7, -7, 14, 7]) == [7]
}

test "a coefficient is built from the others" {
  // 21 is 14 + 7, and 85 is 84 + 1.
  expect multiples_built([85, 21, 7]) == [7, 21, 85]
}

test "a repeated subexpression is built once" {
  // 85 is 0b101_0101, and 1,285 is 0b101_0000_0101. By themselves they take 3 sums each.
  expect multiples_built([85, 1285]) == [5, 85, 1285]
}

test "every coefficient is built, from multiples built before" (coefficients: List<Coefficient>) {
  var built = Set.of([1])
  for multiple, recipe in Graph.of(coefficients).recipes {
    expect recipe.shifted.odd * 2.pow(recipe.shifted.shift) + recipe.unshifted == multiple
    expect built.has(recipe.shifted.odd.abs()) and built.has(recipe.unshifted.abs())
    built.add(multiple)
  }

  for coefficient in coefficients {
    expect coefficient == 0 or built.has(Term.of(coefficient).odd.abs())
  }
}
