part of impulse

spec fn padded(weights: [Int], age: Int) -> Int {
  if 0 <= age < weights.size { weights[age] } else { 0 }
}

spec fn rest(weights: [Int]) -> [Int] {
  claim every age in 0..weights.size { padded(result, age) == padded(weights, age + 1) }

  if weights.size == 0 { weights } else { weights[1..] }
}

proof fn convolution_is_linear(sum: [Int], a: [Int], b: [Int], factor: Int, samples: [i32]) {
  require every age in 0..max(sum.size, max(a.size, b.size)) {
    padded(sum, age) == padded(a, age) + factor * padded(b, age)
  }

  claim convolution(sum, samples) == convolution(a, samples) + factor * convolution(b, samples)
  decreases samples.size

  if samples.size > 0 {
    prove padded(sum, 0) == padded(a, 0) + factor * padded(b, 0)
    convolution_is_linear(rest(sum), rest(a), rest(b), factor, samples[..samples.size - 1])
  }
}

// A sample of 1, and then this many of 0.
spec fn impulse_at(age: Int) -> [i32] {
  claim result.size == max(age, 0) + 1

  if age <= 0 { [1] } else { impulse_at(age - 1) + [0] }
}

proof fn impulse_gives_weight(weights: [Int], age: Int) {
  require age >= 0
  claim convolution(weights, impulse_at(age)) == padded(weights, age)
  decreases age

  if age > 0 { impulse_gives_weight(rest(weights), age - 1) }
}
