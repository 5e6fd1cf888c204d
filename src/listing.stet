// A program as assembly text, with each register's width and range.
import unicode
import ./firmware { Firmware }
import ./program { Instruction }

pub fn listing(built: Firmware, scale_bits: Int) -> Text {
  var rows = List<List<Text>>()
  for register, instruction in built.code {
    range = built.ranges[register]
    note = "; {built.widths[register]} bits, {range.low} to {range.high}"
    rows.push(["r{register} = {assembly(instruction)}", note])
  }

  header = [
    "; Runs once for each sample. The output is r{built.code.size - 1}, scaled by 2^{scale_bits}.",
    "; coefficients: {built.coefficients.map(coefficient => "{coefficient}").join(" ")}",
  ]
  header.join("\n") + "\n" + unicode.format_table(rows, [])
}

fn assembly(instruction: Instruction) -> Text {
  match instruction {
    :input => "input"
    :zero => "zero"
    :shift(a, count) => "shl r{a} {count}"
    :add(a, b) => "add r{a} r{b}"
    :subtract(a, b) => "sub r{a} r{b}"
    :delay(a) => "delay r{a}"
  }
}
