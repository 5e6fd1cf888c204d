import random
import ./digits { Coefficient }
import ./firmware { Processor }
import ./helpers { firmware_for }
import ./program { Instruction }
import ./ranges { InputRange }

// The plain version: one sample at a time, in numbers that are too wide to overflow. It returns
// what every register holds after each sample.
fn plain_run(code: [Instruction], samples: [i32]) -> List<List<Int>> {
  var steps = List<List<Int>>(), before = List.filled(code.size, 0)
  for sample in samples {
    var now = List<Int>()
    for instruction in code {
      now.push(match instruction {
        :input => Int(sample)
        :zero => 0
        :shift(a, count) => now[a] * 2.pow(count)
        :add(a, b) => now[a] + now[b]
        :subtract(a, b) => now[a] - now[b]
        :delay(a) => before[a]
      })
    }

    before = now
    steps.push(now)
  }

  steps
}

// A simulator whose widths haven't been verified.
fn with_widths(code: [Instruction], widths: [Int]) -> Simulator { Simulator.of(Plan(code, widths)) }

fn Simulator.outputs_for(edit self, samples: [i32]) -> List<i32> {
  var outputs = List.filled(samples.size, i32(0))
  @run(samples, edit outputs)
  outputs
}

type FewTaps = List<i16> where it.size <= 8

test "the output is that of multiplying and summing, however the input is cut up" (
  taps: FewTaps,
  seed: u8,
) {
  var rng = random.new(seed)
  samples = List.filled_by(700, _ => i32(rng.between(-2048, 2047)))
  processor = Processor { input: InputRange { low: -2048, high: 2047 }, word_bits: 32 }
  built = firmware_for(taps.map(tap => Coefficient(tap)), processor)
  var simulator = Simulator(built), outputs = List<i32>()
  for piece in samples.chunks(1 + rng.below(700)) { outputs.append(simulator.outputs_for(piece)) }

  expect outputs.size == samples.size
  for time, registers in plain_run(built.code, samples) {
    var sum = 0
    for age in 0..min(taps.size, time + 1) { sum += Int(taps[age]) * samples[time - age] }
    expect outputs[time] == sum and registers.last() == sum
  }
}

test "the worst inputs fill each register's range, and don't overflow it" {
  input = InputRange { low: -100, high: 255 }
  built = firmware_for([-3, 85, 0, -1285, 21], Processor { input, word_bits: 32 })
  var samples = List<i32>()
  for corner in 0..32 {
    for age in 0..5 {
      samples.push(if (corner >> age) & 1 == 1 { input.high } else { input.low })
    }
  }

  steps = plain_run(built.code, samples)
  for register, range in built.ranges {
    held = steps.map(step => step[register])
    expect held.min() == Int(range.low) and held.max() == Int(range.high)

    var widths = copy built.widths
    widths[register] -= 1
    var narrowed = with_widths(built.code, widths)
    expect narrowed.outputs_for(samples) fails Overflow { register }
  }

  var simulator = Simulator(built)
  expect simulator.outputs_for(samples) succeeds
}

test "it traps just when a result doesn't fit, even in 32 bits" {
  edges = [i32.min_value(), -(1 << 30) - 1, -(1 << 30), -1, 0, 1, 1 << 30, i32.max_value()]
  lasts: List<Instruction> = [:add(0, 1), :subtract(0, 1), :shift(0, 1), :shift(0, 31)]
  code: List<Instruction> = [:input, :delay(0), lasts[each(0..4)]]
  width = each(1, 31, 32)
  for first in edges {
    for second in edges {
      exact = plain_run(code, [first, second]).map(step => step[2])
      var simulator = with_widths(code, [32, 32, width])
      if exact.all(number => -(1 << (width - 1)) <= number < 1 << (width - 1)) {
        expect simulator.outputs_for([first, second]).map(number => Int(number)) == exact
      } else {
        expect simulator.outputs_for([first, second]) fails Overflow { register: 2 }
      }
    }
  }
}

fn any_instruction(edit rng: random.Rng, register: Size) -> Instruction {
  (a, b) = (register - 1 - rng.below(min(register, 3)), rng.below(register))
  match rng.below(12) {
    0 => :zero
    1 => :input
    2 | 3 => :shift(a, 1 + rng.below(2))
    4 | 5 => :add(a, b)
    6 | 7 => :subtract(b, a)
    else => :delay(a)
  }
}

test "any program gives the plain outputs, or traps where the plain run overflows" (seed: u16) {
  var rng = random.new(seed), code: List<Instruction> = [:input]
  for register in 1..1 + rng.below(24) { code.push(any_instruction(edit rng, register)) }
  samples = List.filled_by(rng.below(70), _ => i32(rng.between(-50, 50)))
  steps = plain_run(code, samples)
  needed = List.filled_by(code.size, register => {
    held = steps.map(step => step[register])
    ranges.Range { low: held.min() else 0, high: held.max() else 0 }.width()
  })

  widths = needed.map(bits => (bits + [-1, 0, 0, 0, 0, 0, 1, 1, 2, 32][rng.below(10)]).clamp(1, 32))
  var simulator = with_widths(code, widths)
  if List.filled_by(code.size, at => needed[at] > widths[at]).find(true) is some(register) {
    expect simulator.outputs_for(samples) fails Overflow { register }
  } else {
    expect simulator.outputs_for(samples) == steps.map(step => i32(step[code.size - 1]))
  }
}

test "a long run of delays" {
  var taps = List.filled(each(16, 17, 18, 40), Coefficient(0))
  (taps[0], taps[taps.size - 1]) = (3, -4)
  samples = List.filled_by(block_size + 50, at => i32(at % 97))
  built = firmware_for(taps, Processor { input: InputRange { low: 0, high: 100 }, word_bits: 32 })
  var simulator = Simulator(built)
  plain = plain_run(built.code, samples).map(step => i32(step[built.code.size - 1]))
  expect simulator.outputs_for(samples) == plain
}
