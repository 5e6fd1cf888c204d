test "bands are read with their defaults, and sorted" {
  expect parse(4000, ["300-900", "1000:0.1"], ["1200-2000:60", "49.5"]).bands == [
    Band { wish: :suppress, low_hz: 49.5, high_hz: 49.5, db: 40.0 },
    Band { wish: :keep, low_hz: 300.0, high_hz: 900.0, db: 0.5 },
    Band { wish: :keep, low_hz: 1000.0, high_hz: 1000.0, db: 0.1 },
    Band { wish: :suppress, low_hz: 1200.0, high_hz: 2000.0, db: 60.0 },
  ]
}

test "a band that makes no sense is refused" {
  text = each("", "a", "1-", "-1", "1-2-3", "1:", "2-1", "0-2001", "1:0", "1:-3", "1:201", "nan")
  expect parse(4000, [text], []) fails BadRequest { .. }
  expect parse(4000, ["1000"], [text]) fails BadRequest { .. }
}

test "a request has to keep something, and can't also suppress it" {
  expect parse(4000, [], ["50"]) fails BadRequest { .. }
  expect parse(4000, ["300-900"], [each("0-300", "900-950", "500", "0-2000")]) fails BadRequest {
    ..,
  }

  expect parse(4000, ["300-900", "400-500:0.1"], ["0-299", "50:60"]) succeeds
}

test "a goal's ends are the decibels that were asked for" {
  [kept, suppressed] =
    parse(4000, ["1:20"], ["2:40"]).bands.map(band => band.goal()) else panic("there are two bands")
  expect (kept.center - kept.tolerance - 0.1).abs() < 1e-12
  expect (kept.center + kept.tolerance - 10.0).abs() < 1e-12
  expect suppressed.center == 0.0 and (suppressed.tolerance - 0.01).abs() < 1e-12
}
