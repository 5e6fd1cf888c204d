import random
import ./excess { Ground, Shapes }
import ./request
import ./walk { Walk }

test "scripts have the moves that drawing them in turn gives" {
  (count, reach) = each((1, 1), (3, 20), (256, 1 << 29))
  var rng = random.new(1), script = Script(count)
  while script.end_step() < 5000 {
    script.advance(5000)
    for step in 0..script.blocks.size * block_steps {
      expect script.move(step, reach) == Move.draw(() => rng.next(), count, reach)
    }
  }

  expect script.end_step() == 5000.round_up(block_steps)
}

// A draw of 0 is thrown away, unless the number of choices is a power of two.
fn with_zero_draw(count: Count, place: Size, seed: Int) -> Script {
  var rng = random.new(seed)
  draws = List.filled_by(place + 1, at => if at == place { 0 } else { rng.next() })
  var script = Script { ..Script(count), draws }
  script.advance(block_steps)
  script
}

test "a move with a draw that's thrown away usually leaves the script" {
  scripts = List.filled_by(5, seed => with_zero_draw(8, 2, seed))
  expect scripts.all(script => script.move(0, 4) is not none)
  expect scripts.count(script => script.move(0, 5) is none) >= 2
  expect with_zero_draw(7, each(1, 6), 0).blocks[0].heads[0] >> 17 == unknown_luck
}

// The screen looks at a short reach's moves only in outline, and mustn't hide such a draw.
test "a walk leaves the script just if one of its moves does" {
  ideal = design.design(request.parse(1000, ["0-100"], ["170-500:40"]), 13)
  ground = Ground(ideal, 5.0)
  shapes = Shapes(ground)
  var left = 0
  for place in 0..60 {
    script = with_zero_draw(7, place, place)
    var walk = Walk.start(ground, shapes, 10, block_steps) else panic("the taps are below 1")
    walk.follow(shapes, script)
    reach = 5  // a tenth of the tolerance of 0.01, times the limit and the scale
    expect walk.has_left_script
      == List.filled_by(block_steps, step => script.move(step, reach)).any(move => move is none)
    left += Int(walk.has_left_script)
  }

  expect left >= 10
}
