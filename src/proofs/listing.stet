part of listing

spec fn is_word(word: [u8]) -> Bool { word.size > 0 and not word.has(' ') and not word.has('\n') }

proof fn words_join(left: [u8], right: [u8]) {
  claim words_in(left + " " + right) == words_in(left) + words_in(right)
}

proof fn padding_adds_no_words(text: [u8], spaces: Int) {
  claim words_in(text + repeated_byte(' ', spaces)) == words_in(text)
  decreases max(spaces, 0)

  if spaces > 0 {
    padding_adds_no_words(text, spaces - 1)
    words_join(text + repeated_byte(' ', spaces - 1), "")
  }
}

proof fn joined_lines(lines: [Text]) {
  require lines.size > 0, every line in lines { not line.has('\n') }
  claim (lines.join("\n") + "\n").parts('\n') == lines + [""]
  claim lines.join("\n").parts('\n') == lines
  decreases lines.size

  if lines.size > 1 { joined_lines(lines[..lines.size - 1]) }
}

pub proof fn delays_are_memory(built: Firmware) { claim has_delays(built, built.words_kept()) }
