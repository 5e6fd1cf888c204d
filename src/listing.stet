// A program as assembly text, with each value's width and range.
import ./firmware { Firmware }
import ./lowering { WordProgram }
import ./program { Instruction, Register }
import ./ranges { Range }
import ./words { WordInstruction }

part word_listing, proofs/listing

pub fn listing(built: Firmware, scale_bits: Int) -> Text {
  claim reads_as(result, built, scale_bits)

  if built.processor.words > 1 { return word_listing(lowering.lower(built), scale_bits) }

  output = built.code.size - 1
  var lines: List<Text> = [
    "; Runs once for each sample. The output is r{output}, scaled by 2^{scale_bits}.",
    coefficients_line(built.coefficients),
  ]
  lines.append(register_lines(built))
  proof joined_lines(lines)
  lines.join("\n") + "\n"
}

pub spec fn reads_as(text: [u8], built: Firmware, scale_bits: Int) -> Bool {
  if built.processor.words == 1 { return reads_as_values(text, built, scale_bits) }
  any lowered: WordProgram {
    identical(lowered.firmware, built) and reads_as_words(text, lowered, scale_bits)
  }
}

// The program that its listing reads as has this many `delay` instructions.
pub spec fn has_delays(built: Firmware, count: Int) -> Bool {
  if built.processor.words == 1 { return program.delays_in(built.code) == count }
  every lowered: WordProgram {
    if identical(lowered.firmware, built) { words.delays_in(lowered.code) == count }
  }
}

// What a reader finds in a listing: two comments, a line for each register, and nothing else.
spec fn reads_as_values(text: [u8], built: Firmware, scale_bits: Int) -> Bool {
  lines = text.parts('\n')
  lines.size == built.code.size + 3
    and lines[0]
      == "; Runs once for each sample. The output is r"
        + signed_decimal(built.code.size - 1)
        + ", scaled by 2^"
        + signed_decimal(scale_bits)
        + "."
    and lists_coefficients(tokens_in(lines[1]), built.coefficients)
    and (every register in 0..built.code.size {
      defines_register(lines[register + 2], built, register)
    })
    and lines[lines.size - 1] == ""
}

// A token is a piece of a line between spaces. A word is always the processor's.
spec fn tokens_in(line: [u8]) -> [List<u8>] { line.parts(' ').filter(token => token.size > 0) }

spec fn lists_coefficients(tokens: [List<u8>], coefficients: [Int]) -> Bool {
  tokens.size == coefficients.size + 2
    and tokens[0] == ";"
    and tokens[1] == "coefficients:"
    and every age in 0..coefficients.size { parsed_int(tokens[age + 2]) == coefficients[age] }
}

spec fn defines_register(line: [u8], built: Firmware, register: Int) -> Bool {
  require 0 <= register < built.code.size

  tokens = tokens_in(line)
  tokens.size >= 6
    and is_statement(tokens[..tokens.size - 6], register, built.code[register])
    and is_note(tokens[tokens.size - 6..], built.widths[register], built.ranges[register])
}

spec fn is_statement(tokens: [List<u8>], register: Int, instruction: Instruction) -> Bool {
  tokens.size >= 3 and names(tokens[0], register) and tokens[1] == "=" and match instruction {
    :input => tokens.size == 3 and tokens[2] == "input"
    :zero => tokens.size == 3 and tokens[2] == "zero"
    :shift(a, count) => tokens.size == 5
      and tokens[2] == "shl"
      and names(tokens[3], a)
      and parsed_int(tokens[4]) == count
    :add(a, b) =>
      tokens.size == 5 and tokens[2] == "add" and names(tokens[3], a) and names(tokens[4], b)
    :subtract(a, b) =>
      tokens.size == 5 and tokens[2] == "sub" and names(tokens[3], a) and names(tokens[4], b)
    :delay(a) => tokens.size == 4 and tokens[2] == "delay" and names(tokens[3], a)
  }
}

spec fn names(token: [u8], register: Int) -> Bool {
  token.starts_with("r") and parsed_int(token[1..]) == register
}

spec fn is_note(tokens: [List<u8>], width: Int, range: Range) -> Bool {
  tokens.size == 6
    and tokens[0] == ";"
    and parsed_int(tokens[1]) == width
    and tokens[2] == "bits,"
    and parsed_int(tokens[3]) == range.low
    and tokens[4] == "to"
    and parsed_int(tokens[5]) == range.high
}

fn coefficients_line(coefficients: [Int]) -> Text {
  claim lists_coefficients(tokens_in(result), coefficients) and not result.has('\n')

  var tokens: List<Text> = [";", "coefficients:"]
  for coefficient in coefficients { tokens.push(number(coefficient)) }
  spaced(tokens)
}

// The notes line up, two spaces after the longest statement.
fn register_lines(built: Firmware) -> List<Text> {
  claim result.size == built.code.size
  claim every register, line in result {
    defines_register(line, built, register) and not line.has('\n')
  }

  statements =
    List.filled_by(built.code.size, register => statement(register, built.code[register]))
  column = statements.map(text => text.size).max() else panic("a program has an instruction")
  var lines = List<Text>()
  for register, text in statements {
    invariant lines.size == register

    // Each line so far reads as its register's.
    invariant every done, line in lines {
      defines_register(line, built, done) and not line.has('\n')
    }

    lines.push(side_by_side(text, column + 1, note(built.widths[register], built.ranges[register])))
  }

  lines
}

fn statement(register: Size, instruction: Instruction) -> Text {
  claim is_statement(tokens_in(result), register, instruction) and not result.has('\n')

  spaced(match instruction {
    :input => [name(register), "=", "input"]
    :zero => [name(register), "=", "zero"]
    :shift(a, count) => [name(register), "=", "shl", name(a), number(count)]
    :add(a, b) => [name(register), "=", "add", name(a), name(b)]
    :subtract(a, b) => [name(register), "=", "sub", name(a), name(b)]
    :delay(a) => [name(register), "=", "delay", name(a)]
  })
}

fn note(width: Int, range: Range) -> Text {
  claim is_note(tokens_in(result), width, range) and not result.has('\n')

  spaced([";", number(width), "bits,", number(range.low), "to", number(range.high)])
}

fn name(register: Size) -> Text {
  claim is_token(result) and names(result, register)

  "r" + number(register)
}

fn number(value: i128) -> Text {
  claim is_token(result) and parsed_int(result) == value

  "{value}"
}

fn spaced(tokens: [Text]) -> Text {
  proved require every token in tokens { is_token(token) }
  claim tokens_in(result) == tokens and not result.has('\n')

  tokens.join(" ")
}

fn side_by_side(left: Str, width: Int, right: Str) -> Text {
  claim tokens_in(result) == tokens_in(left) + tokens_in(right)
  claim result.has('\n') == (left.has('\n') or right.has('\n'))

  padded = left.pad_end(width)
  proof padding_adds_no_tokens(left, width - left.char_count())
  "{padded} {right}"
}
