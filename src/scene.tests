test "a pass stays inside any input range, at any rate" (scene: Scene, pass: u32) {
  samples = scene.pass(pass)
  expect samples.size == pass_size
  expect samples.all(sample => scene.input.low <= sample <= scene.input.high)
}

test "a tone above half the rate is heard lower" {
  scene = Scene { rate: 1000, mains: 50, input: InputRange { low: 0, high: 1 } }
  expect [340, 500, 780, 1100].map(hz => scene.heard_hz(hz)) == [340, 500, 220, 100]
}

test "the tones hold up late in a very long run" {
  scene = Scene { rate: 1, mains: 50, input: InputRange { low: 0, high: 1 } }
  expect scene.pass(309_771_407).size == pass_size
}
