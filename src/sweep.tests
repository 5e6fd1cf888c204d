import ./digits { Coefficient }
import ./emit { emit }
import ./firmware { Processor }
import ./ranges { InputRange }

const unsigned = InputRange { low: 0, high: 4095 }
const bench = Scene { rate: 4000, mains: 50, input: unsigned }

fn compiled(coefficients: [Coefficient]) -> Firmware {
  firmware.verify(emit(coefficients), coefficients, Processor { input: unsigned, word_bits: 32 })
}

test "the comparison notices one wrong output" {
  expect is_convolution([2, -1], [5, 1, 3], [-3, 5])
  expect not is_convolution([2, -1], [5, 1, 3], [-3, 6])
  expect not is_convolution([2, -1], [0, 1, 3], [-3, 5])
}

test "every sample is run, and only whole passes are measured" {
  samples = each(0, 1, pass_size, 2 * pass_size + 7)
  var seen = 0
  swept = sweep(compiled([3, -5, 3]), bench, samples, (inputs, outputs) => {
    expect inputs.size == outputs.size
    seen += inputs.size
  })

  expect seen == samples and swept.findings.size == samples / pass_size
}

test "a filter that only delays and doubles has four times the power" {
  swept = sweep(compiled([0, 2, 0]), bench, pass_size, (_, _) => {})
  finding = swept.findings[:slug]
  expect finding.after.with_coin == 4.0 * finding.before.with_coin
  expect (finding.after.quiet / finding.before.quiet - 4.0).abs() < 0.01
}

// Subtracting the sample from one mains cycle ago cancels the hum and all of its harmonics.
test "a coin is lost in the hum, and stands out once that's canceled" {
  var comb = List.filled(81, Coefficient(0))
  (comb[0], comb[80]) = (1, -1)
  finding = sweep(compiled(comb), bench, pass_size, (_, _) => {}).findings[:slug]
  expect finding.before.with_coin < 1.2 * finding.before.quiet
  expect finding.after.with_coin > 30.0 * finding.after.quiet
}
