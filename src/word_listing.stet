// The listing for a processor whose values may take several words. A register is then only part of
// a value, so each value has a comment line of its own, after its instructions.
part of listing

fn word_listing(lowered: WordProgram, scale_bits: Int) -> Text {
  claim reads_as_words(result, lowered, scale_bits)

  output = spaced(all_names(lowered.values[lowered.values.size - 1]))
  var lines: List<Text> = [
    "; Runs once for each sample. The output is {output}, scaled by 2^{scale_bits}.",
    coefficients_line(lowered.firmware.coefficients),
  ]
  lines.append(word_lines(lowered))
  lines.join("\n") + "\n"
}

// What a reader finds: two comments, then a statement for each register and a comment for each
// value, and nothing else.
spec fn reads_as_words(text: [u8], lowered: WordProgram, scale_bits: Int) -> Bool {
  lines = text.parts('\n')
  lines.size >= 3
    and names_output(lines[0], lowered.values[lowered.values.size - 1], scale_bits)
    and lists_coefficients(tokens_in(lines[1]), lowered.firmware.coefficients)
    and lists_program(lines[2..lines.size - 1], lowered, lowered.code.size, lowered.values.size)
    and lines[lines.size - 1] == ""
}

spec fn names_output(line: [u8], registers: [Register], scale_bits: Int) -> Bool {
  any output: Text {
    names_all(tokens_in(output), registers)
      and line
        == "; Runs once for each sample. The output is "
          + output.bytes
          + ", scaled by 2^"
          + signed_decimal(scale_bits)
          + "."
  }
}

// The lines give this many of the program's registers, and this many of its values.
spec fn lists_program(
  lines: [List<u8>],
  lowered: WordProgram,
  registers: Int,
  values: Int,
) -> Bool {
  statements = lines.filter(line => not is_comment(line))
  comments = lines.filter(line => is_comment(line))
  statements.size == registers <= lowered.code.size
    and comments.size == values <= lowered.values.size
    and (every register, line in statements {
      is_word_statement(tokens_in(line), register, lowered.code[register])
    })
    and every at, line in comments { describes_value(tokens_in(line), lowered, at) }
}

spec fn is_comment(line: [u8]) -> Bool { tokens_in(line).size > 0 and tokens_in(line)[0] == ";" }

spec fn is_word_statement(tokens: [List<u8>], register: Int, instruction: WordInstruction) -> Bool {
  tokens.size >= 3 and names(tokens[0], register) and tokens[1] == "=" and match instruction {
    :input(place) => tokens.size == 4 and tokens[2] == "input" and parsed_int(tokens[3]) == place
    :zero => tokens.size == 3 and tokens[2] == "zero"
    :shift(a, count) => tokens.size == 5
      and tokens[2] == "shl"
      and names(tokens[3], a)
      and parsed_int(tokens[4]) == count
    :shift_double(a, b, count) => tokens.size == 6
      and tokens[2] == "shld"
      and names(tokens[3], a)
      and names(tokens[4], b)
      and parsed_int(tokens[5]) == count
    :add(a, b) => tokens[2] == "add" and has_operands(tokens, a, b)
    :add_with_carry(a, b) => tokens[2] == "adc" and has_operands(tokens, a, b)
    :subtract(a, b) => tokens[2] == "sub" and has_operands(tokens, a, b)
    :subtract_with_borrow(a, b) => tokens[2] == "sbc" and has_operands(tokens, a, b)
    :sign(a) => tokens.size == 4 and tokens[2] == "sign" and names(tokens[3], a)
    :delay(a) => tokens.size == 4 and tokens[2] == "delay" and names(tokens[3], a)
  }
}

spec fn has_operands(tokens: [List<u8>], a: Int, b: Int) -> Bool {
  tokens.size == 5 and names(tokens[3], a) and names(tokens[4], b)
}

spec fn describes_value(tokens: [List<u8>], lowered: WordProgram, at: Int) -> Bool {
  0 <= at < lowered.values.size
    and tokens.size >= 7
    and is_note(tokens[..6], lowered.firmware.widths[at], lowered.firmware.ranges[at])
    and tokens[6] == "in"
    and names_all(tokens[7..], lowered.values[at])
}

spec fn names_all(tokens: [List<u8>], registers: [Register]) -> Bool {
  tokens.size == registers.size
    and every place, register in registers { names(tokens[place], register) }
}

fn word_lines(lowered: WordProgram) -> List<Text> {
  claim lists_program(result, lowered, lowered.code.size, lowered.values.size)
  claim every line in result { not line.has('\n') }

  var lines = List<Text>(), described: Size = 0
  for register, instruction in lowered.code {
    invariant lists_program(lines, lowered, register, described)
    invariant not is_ready(lowered, described, register)

    lines.push(word_statement(register, instruction))
    while is_ready(lowered, described, register + 1) {
      // A comment adds a value to what's listed, and no register.
      invariant lists_program(lines, lowered, register + 1, described)

      lines.push(value_comment(lowered, described))
      described += 1
    }
  }

  lines
}

// Whether there's such a value, and all of its registers are among those that have been listed.
fn is_ready(lowered: WordProgram, at: Size, listed: Int) -> Bool {
  at < lowered.values.size and lowered.values[at].all(register => register < listed)
}

fn word_statement(register: Size, instruction: WordInstruction) -> Text {
  claim is_word_statement(tokens_in(result), register, instruction) and not result.has('\n')

  spaced(match instruction {
    :input(place) => [name(register), "=", "input", number(place)]
    :zero => [name(register), "=", "zero"]
    :shift(a, count) => [name(register), "=", "shl", name(a), number(count)]
    :shift_double(a, b, count) => [name(register), "=", "shld", name(a), name(b), number(count)]
    :add(a, b) => [name(register), "=", "add", name(a), name(b)]
    :add_with_carry(a, b) => [name(register), "=", "adc", name(a), name(b)]
    :subtract(a, b) => [name(register), "=", "sub", name(a), name(b)]
    :subtract_with_borrow(a, b) => [name(register), "=", "sbc", name(a), name(b)]
    :sign(a) => [name(register), "=", "sign", name(a)]
    :delay(a) => [name(register), "=", "delay", name(a)]
  })
}

fn value_comment(lowered: WordProgram, at: Size) -> Text {
  claim describes_value(tokens_in(result), lowered, at) and not result.has('\n')

  var place: List<Text> = ["in"]
  place.append(all_names(lowered.values[at]))
  "{note(lowered.firmware.widths[at], lowered.firmware.ranges[at])} {spaced(place)}"
}

fn all_names(registers: [Register]) -> List<Text> {
  claim names_all(result, registers) and every token in result { is_token(token) }

  registers.map(register => name(register))
}
