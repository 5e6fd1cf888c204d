part of firmware

proof fn widest_is_needed(
  code: [Instruction],
  input: InputRange,
  found: [Range],
  widths: [Int],
  widest: Int,
  bits: Int,
) {
  require found.size == code.size, widths.size == code.size, widths.has(widest)
  require every width in widths { 1 <= width <= widest }
  require every register in 0..code.size {
    stays_within(code, register, input, found[register], widths[register])
  }

  require every register in 0..code.size {
    is_tight(code, register, input, found[register], widths[register])
  }

  claim runs_in(code, input, bits) == (bits >= widest)

  if bits < widest and widths.find(widest) is some(register) {
    range = found[register]
    prove is_tight(code, register, input, range, widest)
    prove not (fits(range.low, bits) and fits(range.high, bits))
  }
}
