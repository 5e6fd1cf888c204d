// Runs a program on the simulated processor, and traps if a register overflows its width.
//
// A program has no feedback, so each instruction can run on a whole block of samples before the
// next one starts. That gives the answers of running it a sample at a time, in vector instructions.
import ./firmware { Firmware }
import ./program { Instruction, Register }

// The blocks of a hundred-tap filter's registers all fit in a level 2 cache.
const block_size = 256

pub type Overflow { pub readonly register: Register }

pub type Simulator {
  code: List<Instruction>,
  widths: List<Int>,
  blocks: List<[i32; block_size]>,  // what each register holds, for each sample of a block
  delayed: List<i32>,  // for a delay, what its operand held at the end of the last block
}

pub fn Simulator.new(firmware: Firmware) -> Simulator {
  Simulator {
    code: firmware.code,
    widths: firmware.widths,
    blocks: List.filled(firmware.code.size, [i32(0); block_size]),
    delayed: List.filled(firmware.code.size, i32(0)),
  }
}

// Returns an output for each sample. The next call carries on where this one ends.
pub fn Simulator.run(edit self, samples: [i32]) -> List<i32> {
  var outputs = List<i32>()
  for block in samples.chunks(block_size) {
    @run_block(block)
    outputs.extend(@blocks[@code.size - 1][..block.size])
  }

  outputs
}

simd fn Simulator.run_block(edit self, samples: [i32]) {
  require 1 <= samples.size <= block_size

  size = samples.size
  for register, instruction in @code {
    bits = execute(
      instruction,
      samples,
      @blocks[..register],
      edit @blocks[register][..size],
      edit @delayed[register],
    )
    if bits >> (@widths[register] - 1) != 0 { fail Overflow { register } }
  }
}

// Returns the bits that the results use apart from their signs, with the top one set if a result
// doesn't even fit in 32 bits. The arithmetic wraps as the hardware's does, and that's how it
// shows.
inline fn execute(
  instruction: Instruction,
  samples: [i32],
  earlier: [[i32; block_size]],
  edit results: [i32],
  edit delayed: i32,
) -> u32 {
  require 1 <= results.size <= block_size

  var bits = u32(0)
  match instruction {
    :input => {
      results.copy_from(samples)
      for number in results { bits |= used_bits(number) }
    }
    :zero => {}
    :shift(a, count) => {
      operands = earlier[a][..results.size]
      for i in 0..results.size {
        shifted = operands[i] <<% count
        results[i] = shifted
        bits |= used_bits(shifted) | if shifted >> count == operands[i] { 0 } else { top_bit }
      }
    }
    :add(a, b) => {
      left = earlier[a][..results.size]
      right = earlier[b][..results.size]
      for i in 0..results.size {
        sum = left[i] +% right[i]
        results[i] = sum
        bits |= used_bits(sum) | (u32.wrap((left[i] ^ sum) & (right[i] ^ sum)) & top_bit)
      }
    }
    :subtract(a, b) => {
      left = earlier[a][..results.size]
      right = earlier[b][..results.size]
      for i in 0..results.size {
        rest = left[i] -% right[i]
        results[i] = rest
        bits |= used_bits(rest) | (u32.wrap((left[i] ^ right[i]) & (left[i] ^ rest)) & top_bit)
      }
    }
    :delay(a) => {
      newest = results.size - 1
      results[0] = delayed
      results[1..].copy_from(earlier[a][..newest])
      delayed = earlier[a][newest]
      for number in results { bits |= used_bits(number) }
    }
  }

  bits
}

const top_bit: u32 = 1 << 31

inline fn used_bits(number: i32) -> u32 { u32.wrap(number ^ (number >> 31)) }
