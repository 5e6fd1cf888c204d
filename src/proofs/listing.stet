part of listing

spec fn is_token(token: [u8]) -> Bool {
  token.size > 0 and not token.has(' ') and not token.has('\n')
}

proof fn tokens_join(left: [u8], right: [u8]) {
  claim tokens_in(left + " " + right) == tokens_in(left) + tokens_in(right)
}

proof fn padding_adds_no_tokens(text: [u8], spaces: Int) {
  claim tokens_in(text + repeated_byte(' ', spaces)) == tokens_in(text)
  decreases max(spaces, 0)

  if spaces > 0 {
    padding_adds_no_tokens(text, spaces - 1)
    tokens_join(text + repeated_byte(' ', spaces - 1), "")
  }
}

proof fn joined_lines(lines: [Text]) {
  require lines.size > 0, every line in lines { not line.has('\n') }
  claim (lines.join("\n") + "\n").parts('\n') == lines + [""]
  claim lines.join("\n").parts('\n') == lines
  decreases lines.size

  if lines.size > 1 { joined_lines(lines[..lines.size - 1]) }
}

pub proof fn delays_are_memory(built: Firmware) { claim has_delays(built, built.words_kept()) }
