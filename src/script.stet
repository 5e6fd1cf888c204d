// A stretch of the search's moves, in outline. Every walk starts from the same seed, and which
// draws make up a move depends only on the number of coefficients, so all scales can follow one
// script.
import random { Rng }
import ./design { max_taps }
import ./moves { Move }

pub const lanes = 16
pub const block_rows = 4
pub const block_steps = block_rows * lanes

// A script has this many blocks, which keeps it in the level 2 cache.
pub const script_blocks = 32
pub const script_steps = script_blocks * block_steps

// The highest luck has no bound, so it also marks a move whose indexes may be wrong.
pub const unknown_luck = (1 << 15) - 1

pub type Count = Int where 1 <= it <= (max_taps + 1) / 2

// A move takes this many draws at most, apart from any that are thrown away.
const draws_per_move = 12

// The top bits of each draw of some moves. They nearly always settle what a move is.
pub data Block {
  // From the top: 15 bits of luck, a bit that's set if there's a second nudge, and two indexes.
  heads: [u32; block_steps],
  // From the top: 16 bits for the distance, 14 for the bits to clear, the sign and the rounding.
  firsts: [u32; block_steps],
  seconds: [u32; block_steps],
}

pub type Script {
  count: Count,  // of coefficients
  pub readonly blocks: List<Block>,
  draws: List<u64>,
  starts: List<u32>,  // where each move's draws start, and where the last one's end
  rng: Rng,           // gives what comes after the draws
}

// An empty script, which the first one follows.
pub fn Script.new(count: Count) -> Script {
  Script { count, blocks: [], draws: [], starts: [0], rng: random.new(1) }
}

// Turns this into the script that comes after another, with at most this many steps.
pub fn Script.write_after(edit self, earlier: Script, steps: Size) {
  blocks = min(steps.ceil_div(block_steps), script_blocks)
  zeros = [u32(0); block_steps]
  @blocks.grow_to(blocks, Block { heads: zeros, firsts: zeros, seconds: zeros })
  @blocks.truncate(blocks)
  @starts.grow_to(blocks * block_steps + 1, 0)
  @starts.truncate(blocks * block_steps + 1)
  @draws.clear()
  @draws.extend(earlier.draws[earlier.starts[earlier.starts.size - 1]..])
  @rng = earlier.rng
  var at = 0
  for number, edit block in @blocks {
    while @draws.size < at + 2 * block_steps * draws_per_move { @draws.push(@rng.next()) }
    at = outline(@draws, at, @count, edit block, edit @starts[number * block_steps..])
  }

  @starts[blocks * block_steps] = u32(at)
}

fn outline(draws: [u64], from: Size, count: Count, edit block: Block, edit starts: [u32]) -> Size {
  require starts.size >= block_steps

  var at = from
  for step in 0..block_steps {
    starts[step] = u32(at)
    move = draws[at..][..draws_per_move]
    (index, other) = (move[1].mul_high(u64(count)), move[6].mul_high(u64(count)))
    has_second = u64(other != index) & (~move[7] >> 63)
    may_throw_away = min(move[1] *% u64(count), move[6] *% u64(count)) < u64(count)
    luck = if may_throw_away { unknown_luck } else { move[0] >> 49 }
    block.heads[step] = u32(luck << 17 | has_second << 16 | index << 8 | other)
    block.firsts[step] = nudge_outline(move[2..6])
    block.seconds[step] = nudge_outline(move[8..12])
    at += 7 + Int(other != index) + 4 * Int(has_second)
  }

  at
}

inline fn nudge_outline(draws: [u64]) -> u32 {
  u32((draws[0] >> 48) << 16 | (draws[2] >> 50) << 2 | (draws[1] >> 63) << 1 | draws[3] >> 63)
}

// A step's move in full. It's none if one of its draws is thrown away at this reach, since the
// moves after it are then not the script's.
pub inline fn Script.move(self, step: Size, reach: Int) -> Move? {
  var at = Int(@starts[step])
  move = Move.draw(() => {
    at += 1
    @draws[at - 1]
  }, @count, reach)

  if at == @starts[step + 1] { move } else { none }
}
