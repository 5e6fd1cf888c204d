test "scripts have the moves that drawing them in turn gives" {
  (count, reach) = each((1, 1), (3, 20), (256, 1 << 29))
  var rng = random.new(1), earlier = Script(count), script = Script(count)
  for steps in [script_steps + 1, 70] {
    script.write_after(earlier, steps)
    expect script.blocks.size == min(steps, script_steps).ceil_div(block_steps)
    for step in 0..script.blocks.size * block_steps {
      expect script.move(step, reach) == Move.draw(() => rng.next(), count, reach)
    }

    swap(edit script, edit earlier)
  }
}

// A draw of 0 is thrown away, unless the number of choices is a power of two.
fn with_zero_draw(count: Count, place: Size) -> Script {
  var rng = random.new(1), script = Script(count)
  draws = List.filled_by(place + 1, at => if at == place { 0 } else { rng.next() })
  script.write_after(Script { ..Script(count), draws, rng }, block_steps)
  script
}

test "a move with a draw that's thrown away isn't in the script" {
  expect with_zero_draw(8, 2).move(0, 4) is not none
  expect with_zero_draw(8, 2).move(0, 5) is none
  expect with_zero_draw(7, 1).blocks[0].heads[0] >> 17 == unknown_luck
}
