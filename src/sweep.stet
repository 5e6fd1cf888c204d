// Runs a program over the scene, and measures how far each coin stands out from the hum.
import ./firmware { Firmware }
import ./scene { Coin, Scene, coin_in, coin_start, pass_size, quiet_start, stretch_size }
import ./simulator { Simulator }

// The signal's power in the two stretches of a pass, added up over the passes.
pub data Power { quiet: F64 = 0.0, with_coin: F64 = 0.0 }

pub data Finding { passes: Size = 0, before: Power = Power {}, after: Power = Power {} }

pub data Sweep { scene: Scene, samples: Size, findings: Map<Coin, Finding> }

// Calls `visit` with each pass's inputs and outputs. Every output is compared with multiplying and
// summing. Since the firmware is verified, a difference or a trap would be the simulator's bug.
pub fn sweep<E>(
  built: Firmware,
  scene: Scene,
  samples: Size,
  visit: fn([i32], [i32]) fails E,
) -> Sweep {
  require scene.input == built.processor.input

  var simulator = Simulator(built), findings = Map<Coin, Finding>()
  var history = List.filled(built.coefficients.size - 1, i32(0))
  for pass in 0..samples.ceil_div(pass_size) {
    var inputs = scene.pass(pass)
    inputs.truncate(samples - pass * pass_size)
    outputs = simulator.run(inputs) catch e { panic("register {e.register} overflowed its width") }
    history.extend(inputs)
    if not is_convolution(built.coefficients, history, outputs) {
      panic("the simulator's output differs from multiplying and summing")
    }

    history.remove_range(0, inputs.size)
    visit(inputs, outputs)
    if inputs.size == pass_size {
      edit finding = findings.get_or_insert(coin_in(pass), Finding {})
      finding.passes += 1
      finding.before.add(inputs, 0)
      finding.after.add(outputs, (built.coefficients.size - 1) / 2)
    }
  }

  Sweep { scene, samples, findings }
}

// The history ends with the outputs' own samples, and starts with those that the first one needs.
fn is_convolution(coefficients: [Int], history: [i32], outputs: [i32]) -> Bool {
  require history.size == outputs.size + coefficients.size - 1

  for at, output in outputs {
    newest = at + coefficients.size - 1
    var sum = 0
    for age, coefficient in coefficients { sum += coefficient * history[newest - age] }
    if sum != output { return false }
  }

  true
}

fn Power.add(edit self, pass: [i32], delay: Size) {
  @quiet += variance(pass[quiet_start..][..stretch_size])
  @with_coin += variance(pass[coin_start + delay..][..stretch_size])
}

// A steady offset isn't heard, so it's left out of the power.
fn variance(samples: [i32]) -> F64 {
  mean = F64(samples.sum(sample => Int(sample))) / F64(samples.size)
  var total = 0.0
  for sample in samples { total += (F64(sample) - mean).powi(2) }
  total / F64(samples.size)
}
