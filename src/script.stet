// A stretch of the search's moves, in outline. Every walk starts from the same seed, and which
// draws make up a move depends only on the number of coefficients, so all scales can follow one
// script.
import ./design { max_taps }
import ./generators { Stream, batch_size, fraction_of }
import ./moves { Move }

pub const lanes = 16
pub const block_rows = 4
pub const block_steps = block_rows * lanes

// The highest luck has no bound, so it also marks a move whose indexes may be wrong.
pub const unknown_luck = (1 << 15) - 1

pub type Count = Int where 1 <= it <= (max_taps + 1) / 2

// A move takes this many draws at most, apart from any that are thrown away.
const draws_per_move = 12

// A block is begun only if this many draws are left, which leaves some to throw away.
const draws_per_block = (block_steps + 4) * draws_per_move

// The top bits of each draw of some moves. They nearly always settle what a move is.
pub data Block {
  // From the top: 15 bits of luck, a bit that's set if there's a second nudge, and two indexes.
  heads: [u32; block_steps],
  // From the top: 16 bits for the distance, 14 for the bits to clear, the sign and the rounding.
  firsts: [u32; block_steps],
  seconds: [u32; block_steps],
}

pub type Script {
  count: Count,
  pub readonly first_step: Size = 0,
  pub readonly blocks: List<Block> = [],
  draws: List<u64>,   // what the stretch before left over, and then a batch
  starts: List<u32>,  // where each move's draws start, and where the last one's end
  stream: Stream,     // gives what comes after the draws
}

// It's empty until it's advanced.
pub fn Script.new(count: Count) -> Script {
  Script { count, draws: [], starts: [0], stream: Stream(1) }
}

pub fn Script.end_step(self) -> Size { @first_step + @blocks.size * block_steps }

// Moves on to the next stretch. It has as many blocks as a batch of draws gives, unless it has the
// last of the steps sooner.
pub fn Script.advance(edit self, steps: Size) {
  used = Int(@starts[@blocks.size * block_steps])
  left_over = @draws.size - used
  if left_over > draws_per_block { panic("only the last stretch stops early") }
  @draws.grow_to(draws_per_block + batch_size, 0)
  var at = draws_per_block - left_over
  @draws.copy_items(used, at, left_over)
  @stream.fill(edit @draws[draws_per_block..])

  @first_step = @end_step()
  zeros = [u32(0); block_steps]
  var blocks = 0
  while at + draws_per_block <= @draws.size and @first_step + blocks * block_steps < steps {
    @blocks.grow_to(blocks + 1, Block { heads: zeros, firsts: zeros, seconds: zeros })
    @starts.grow_to((blocks + 1) * block_steps + 1, 0)
    at = outline(@draws, at, @count, edit @blocks[blocks], edit @starts[blocks * block_steps..])
    blocks += 1
  }

  @blocks.truncate(blocks)
  @starts[blocks * block_steps] = u32(at)
}

fn outline(draws: [u64], from: Size, count: Count, edit block: Block, edit starts: [u32]) -> Size {
  require starts.size >= block_steps, from + draws_per_block <= draws.size <= u32.max_value()

  var at = from, step = 0
  while step < block_steps {
    // Leaving this loop for a rare move keeps each start from waiting for the indexes before it.
    while step < block_steps {
      move = draws[at..][..draws_per_move]
      (index, other) = (move[1].mul_high(u64(count)), move[6].mul_high(u64(count)))
      has_second = ~move[7] >> 63
      starts[step] = u32(at)
      block.heads[step] = u32((move[0] >> 49) << 17 | has_second << 16 | index << 8 | other)
      block.firsts[step] = nudge_outline(move[2..6])
      block.seconds[step] = nudge_outline(move[8..12])
      if other == index or may_throw_away(move, count) { break }
      at += 8 + 4 * Int(has_second)
      step += 1
    }

    if step == block_steps { break }
    edit head = block.heads[step]
    if may_throw_away(draws[at..], count) { head |= unknown_luck << 17 }
    if (head >> 8) & 255 == head & 255 {
      head &= ~u32(1 << 16)
      at += 7
    } else {
      at += 8 + 4 * Int((head >> 16) & 1)
    }

    step += 1
  }

  at
}

// Whether the draw for one of a move's indexes might be thrown away.
inline fn may_throw_away(move: [u64], count: Count) -> Bool {
  move[1] *% u64(count) < u64(count) or move[6] *% u64(count) < u64(count)
}

inline fn nudge_outline(draws: [u64]) -> u32 {
  u32((draws[0] >> 48) << 16 | (draws[2] >> 50) << 2 | (draws[1] >> 63) << 1 | draws[3] >> 63)
}

// A step's move in full. It's none if a draw that's thrown away makes it end somewhere else,
// since the moves after it are then not the script's.
pub inline fn Script.move(self, step: Size, reach: Int) -> Move? {
  var at = Int(@starts[step])
  move = Move.draw(() => {
    at += 1
    @draws[at - 1]
  }, @count, reach)

  if at == @starts[step + 1] { move } else { none }
}

pub fn Script.luck(self, step: Size) -> F64 { fraction_of(@draws[@starts[step]]) }
