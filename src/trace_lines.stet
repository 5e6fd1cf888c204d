// The lines of a trace: each sample and its output, as CSV.

pub const heading = "input,output\n"

const lanes = 16

// Lines are made this many at a time, if their numbers have no more than eight digits.
const batch_size = 256
const eight_digits = 100_000_000

// Two signs, 16 digits, a comma and a newline.
const longest_line = 20

// A number's digits in the order that they're written, from the lowest byte, and how many there
// are.
data Digits { words: [u64; batch_size], counts: [u64; batch_size] }

pub simd fn add_lines(edit text: List<u8>, inputs: [i32], outputs: [i32]) {
  require outputs.size == inputs.size

  var left = Digits { words: [0; batch_size], counts: [0; batch_size] }, right = copy left
  var lines = [u8(0); batch_size * longest_line + 8]
  for first in 0..inputs.size by batch_size {
    end = min(first + batch_size, inputs.size)
    (xs, ys) = (inputs[first..end], outputs[first..end])
    if not (xs.size == batch_size and left.spell(xs) and right.spell(ys)) {
      add_plain_lines(edit text, xs, ys)
      continue
    }

    // Each store may write too much, and the next one writes over that.
    var at = 0
    for line in 0..batch_size {
      lines[at] = '-'
      at += Int(xs[line] < 0)
      lines.store_le64(at, left.words[line])
      at += Int(left.counts[line] & 15)
      lines.store_le16(at, u16(',') | u16('-') << 8)
      at += 1 + Int(ys[line] < 0)
      lines.store_le64(at, right.words[line])
      at += Int(right.counts[line] & 15)
      lines[at] = '\n'
      at += 1
    }

    text.extend(lines[..at])
  }
}

fn add_plain_lines(edit text: List<u8>, inputs: [i32], outputs: [i32]) {
  for at, sample in inputs {
    text.extend_number(sample, 10)
    text.push(',')
    text.extend_number(outputs[at], 10)
    text.push('\n')
  }
}

pub fn add_wide_lines(edit text: List<u8>, inputs: [i32], outputs: [i128]) {
  require outputs.size == inputs.size

  for at, sample in inputs { text.extend("{sample},{outputs[at]}\n") }
}

// Returns false if a number has too many digits.
inline fn Digits.spell(edit self, numbers: [i32]) -> Bool {
  require numbers.size == batch_size

  var largest = [u32(0); lanes]
  for row in 0..batch_size / lanes {
    var highs = [u32(0); lanes], lows = [u32(0); lanes]
    for k in 0..lanes {
      number = numbers[row * lanes + k]
      size = u32.wrap(if number < 0 { 0 -% number } else { number })
      largest[k] = max(largest[k], size)
      highs[k] = four_digits(size / 10_000)
      lows[k] = four_digits(size % 10_000)
    }

    for k in 0..lanes {
      digits = u64(highs[k]) | u64(lows[k]) << 32
      zeros = u64((digits | 1 << 56).trailing_zeros() / 8)
      @words[row * lanes + k] = (digits | 0x3030_3030_3030_3030) >> (8 * zeros)
      @counts[row * lanes + k] = 8 - zeros
    }
  }

  largest.all(size => size < eight_digits)
}

// A digit in each byte, with the first in the lowest. The multiplications divide by 100, and then
// both halves by 10, and they wrap only for a number that has more than four digits.
inline fn four_digits(number: u32) -> u32 {
  hundreds = (number *% 5243) >> 19
  pairs = hundreds | (number -% hundreds *% 100) <<% 16
  tens = ((pairs *% 103) >> 10) & 0x000f_000f
  tens | (pairs -% tens *% 10) <<% 8
}
