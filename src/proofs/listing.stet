part of listing

spec fn is_word(word: [u8]) -> Bool { word.size > 0 and not word.has(' ') and not word.has('\n') }

proof fn words_join(left: [u8], right: [u8]) {
  claim words_in(left + " " + right) == words_in(left) + words_in(right)

  parts_join(left, ' ', right)
}

proof fn padding_adds_no_words(text: [u8], spaces: Int) {
  claim words_in(text + repeated_byte(' ', spaces)) == words_in(text)
  decreases max(spaces, 0)

  if spaces > 0 {
    padding_adds_no_words(text, spaces - 1)
    words_join(text + repeated_byte(' ', spaces - 1), "")
  }
}

proof fn joined_words(words: [Text]) {
  require every word in words { is_word(word) }
  claim words_in(words.join(" ")) == words and not words.join(" ").has('\n')
  decreases words.size

  if words.size > 0 { parts_one(words[words.size - 1], ' ') }
  if words.size > 1 {
    joined_words(words[..words.size - 1])
    words_join(words[..words.size - 1].join(" "), words[words.size - 1])
  }
}

proof fn joined_lines(lines: [Text]) {
  require lines.size > 0, every line in lines { not line.has('\n') }
  claim (lines.join("\n") + "\n").parts('\n') == lines + [""]
  claim lines.join("\n").parts('\n') == lines
  decreases lines.size

  parts_one(lines[lines.size - 1], '\n')
  parts_join(lines.join("\n"), '\n', "")
  if lines.size > 1 {
    joined_lines(lines[..lines.size - 1])
    parts_join(lines[..lines.size - 1].join("\n"), '\n', lines[lines.size - 1])
  }
}
