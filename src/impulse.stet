// Works out each register's impulse response: the weight that it gives to the newest sample, to the
// one before, and so on. Every instruction is linear, so that says what it holds for any input.
import ./program { Instruction, convolution, value }

part proofs/impulse

pub fn responses(code: [Instruction]) -> List<List<Int>> {
  require every register, instruction in code { instruction.reads_only_before(register) }
  claim result.size == code.size
  claim every register in 0..code.size { is_response(result[register], code, register) }

  var found = List<List<Int>>()
  for register in 0..code.size {
    // An instruction reads only earlier registers, so the proof goes down the program.
    invariant every earlier in 0..register { is_response(found[earlier], code, earlier) }

    found.push(next_response(code, found))
  }

  found
}

pub spec fn is_response(weights: [Int], code: [Instruction], register: Int) -> Bool {
  every samples: List<i32> {
    value(code, register, samples) == convolution(weights, samples)
  }
}

fn next_response(code: [Instruction], found: [List<Int>]) -> List<Int> {
  require found.size < code.size, code[found.size].reads_only_before(found.size)
  proved require every earlier in 0..found.size { is_response(found[earlier], code, earlier) }
  claim is_response(result, code, found.size)

  match code[found.size] {
    :input => [1]
    :zero => []
    :shift(a, count) => plus_multiple([], found[a], 1 << count)
    :add(a, b) => plus_multiple(found[a], found[b], 1)
    :subtract(a, b) => plus_multiple(found[a], found[b], -1)
    :delay(a) => delayed(found[a])
  }
}

// Whether two lists of weights are the same, apart from any zeros at their ends.
pub fn is_same_filter(a: [Int], b: [Int]) -> Bool {
  claim result == every samples: List<i32> { convolution(a, samples) == convolution(b, samples) }

  for age in 0..max(a.size, b.size) {
    if weight(a, age) != weight(b, age) {
      // The two would differ on a single 1, this many samples later.
      proof impulse_gives_weight(a, age)
      proof impulse_gives_weight(b, age)
      return false
    }
  }

  prove every samples: List<i32> { convolution(a, samples) == convolution(b, samples) } by {
    convolution_is_linear(a, b, [], 0, samples)
  }

  true
}

// Samples that are older than the last weight don't count.
fn weight(weights: [Int], age: Size) -> Int { weights.get(age) else 0 }

fn plus_multiple(a: [Int], b: [Int], factor: Int) -> List<Int> {
  claim every samples: List<i32> {
    convolution(result, samples) == convolution(a, samples) + factor * convolution(b, samples)
  } by {
    convolution_is_linear(result, a, b, factor, samples)
  }

  var sum = List<Int>()
  for age in 0..max(a.size, b.size) { sum.push(weight(a, age) + factor * weight(b, age)) }

  sum
}

fn delayed(weights: [Int]) -> List<Int> {
  claim result.size > 0 and result[0] == 0 and result[1..] == weights

  var later: List<Int> = [0]
  later.extend(weights)
  later
}
