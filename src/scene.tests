test "a pass stays inside any input range, at any rate" (scene: Scene, pass: u32) {
  samples = scene.pass(pass)
  expect samples.size == pass_size
  expect samples.all(sample => scene.input.low <= sample <= scene.input.high)
}

test "leaving out the coin leaves the same hum and hiss" (rate: u16, pass: u16) {
  scene = Scene { rate: 1 + Int(rate), mains: 50, input: InputRange { low: -30_000, high: 30_000 } }
  (with_coin, without_coin) = (scene.pass(pass), scene.pass(pass, with_coin: false))
  loudness = loudness_for(random.stream(0, pass).float())
  for at in 0..pass_size {
    if not coin_start <= at < coin_start + stretch_size {
      expect with_coin[at] == without_coin[at]
      continue
    }

    ring = tone(coin_in(pass).hz, scene.seconds_at(pass * pass_size + at))
    coin = 30_000.0 * loudness * nearness(at - coin_start) * ring
    expect (F64(with_coin[at] - without_coin[at]) - coin).abs() <= 1.0
  }
}

test "a tone above half the rate is heard lower" {
  scene = Scene { rate: 1000, mains: 50, input: InputRange { low: 0, high: 1 } }
  expect [340, 500, 780, 1100].map(hz => scene.heard_hz(hz)) == [340, 500, 220, 100]
}

test "the tones hold up late in a very long run" {
  scene = Scene { rate: 1, mains: 50, input: InputRange { low: 0, high: 1 } }
  expect scene.pass(309_771_407).size == pass_size
}

fn expect_same_samples(scene: Scene, first_pass: Size, size: Size) {
  recorder = Recorder(scene, 1 << 40)
  for with_coin in [true, false] {
    var samples = List.filled(size, i32(0))
    recorder.record(first_pass, edit samples, with_coin)
    for number, recorded in samples.chunks(pass_size) {
      expect recorded == scene.pass(first_pass + number, recorded.size, with_coin)
    }
  }
}

test "the recorder makes the plain samples" {
  size = passes_at_once * pass_size + 9
  rate = each(1, 255, 4000, highest_tabled_rate + 1)
  (low, high) = each((i32(0), i32(1)), (-2048, 2047), (i32.min_value(), i32.max_value()))
  expect_same_samples(Scene { rate, mains: 60, input: InputRange { low, high } }, 309_771_407, size)
}

test "the recorder makes the plain samples of any scene" (input: InputRange, rate: u8, pass: u16) {
  expect_same_samples(Scene { rate: 1 + 37 * Int(rate), mains: 50, input }, pass, pass_size + 9)
}
