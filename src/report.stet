// The report on a compiled filter, and the wording of a refusal.
import unicode
import ./choice { Compiled }
import ./contrast { Power }
import ./digits
import ./emit { emit }
import ./firmware { Firmware, Processor }
import ./gain { meets }
import ./program
import ./refusal { Refusal }
import ./request { Request }
import ./response { BandResponse, Filter, Reading, decibels }
import ./sweep { Sweep }

const line_width = 80

pub fn describe(request: Request, compiled: Compiled, responses: [BandResponse]) -> Text {
  proved require response.are_true_of(responses, compiled.filter, request)
  claim is_truthful(result, request, compiled)

  filter = filter_section(request, compiled.filter)
  verdicts = response_section(request, compiled.filter, responses)
  additions = additions_section(request, compiled)
  widths = widths_section(compiled.firmware)
  var text = "{filter}\n{verdicts}\n{additions}\n{widths}"
  if compiled.firmware.processor.memory is some(most) {
    text += "\nMemory: {words_text(compiled.firmware.memory())}, and the processor has {most}\n"
  }

  prove appears_at(text, verdict_line(request, compiled.filter), filter.size + 1)
  text
}

// The verdict is the grid's, and the additions and the memory are the program's.
pub spec fn is_truthful(text: [u8], request: Request, compiled: Compiled) -> Bool {
  text.contains(verdict_line(request, compiled.filter))
    and text.contains(additions_phrase(compiled.firmware))
    and if compiled.firmware.processor.memory is some(most) {
      text.contains(memory_lines(compiled.firmware.words_kept(), most))
    } else {
      true
    }
}

spec fn verdict_line(request: Request, filter: Filter) -> [u8] {
  if meets(filter, request) {
    "Response: meets the request\n"
  } else {
    "Response: FALLS SHORT of the request\n"
  }
}

spec fn additions_phrase(built: Firmware) -> [u8] {
  "Additions: " + signed_decimal(built.additions_before(built.code.size)) + " for each sample"
}

spec fn memory_lines(kept: Int, most: Int) -> [u8] {
  "\nMemory: "
    + signed_decimal(kept)
    + (if kept == 1 { " word" } else { " words" })
    + ", and the processor has "
    + signed_decimal(most)
    + "\n"
}

fn filter_section(request: Request, filter: Filter) -> Text {
  var text = "Filter: {filter.coefficients.size.with_noun("tap", "taps")} at {request.rate} Hz,"
  text += " with its output scaled by 2^{filter.scale_bits}\n"
  var line = " "
  for coefficient in filter.coefficients {
    token = " {coefficient}"
    if line.size + token.size > line_width { text += replace(edit line, " ") + "\n" }
    line += token
  }

  "{text}{line}\n"
}

fn response_section(request: Request, filter: Filter, responses: [BandResponse]) -> Text {
  proved require response.are_true_of(responses, filter, request)
  claim result.starts_with(verdict_line(request, filter))

  var rows: List<List<Text>> = [["band", "asked", "worst", "at", ""]]
  for measured in responses {
    band = measured.band
    asked = match band.wish {
      :keep => "within {band.db} dB"
      :suppress => "below -{band.db} dB"
    }

    worst = reading_cells(request, measured.worst(), band.high_hz - band.low_hz)
    rows.push(["{band.wish.name} {band.span()}", asked] + worst + [verdict_on(measured)])
  }

  if response.peak_between_bands(request, filter) is some(peak) {
    rows.push(["elsewhere", "nothing"] + reading_cells(request, peak, F64(request.rate) / 2.0))
  }

  verdict = if response.are_all_met(responses) { "meets" } else { "FALLS SHORT of" }
  "Response: {verdict} the request\n" + indented_table(rows, [:left, :left, :right, :right])
}

fn verdict_on(measured: BandResponse) -> Text {
  claim (result == "met") == measured.is_met()

  if measured.is_met() { return "met" }
  if measured.worst().gain == 0.0 { return "SHORT altogether" }

  // Rounding up keeps a small shortfall from being shown as none.
  "SHORT by {(max((measured.shortfall_db() * 100.0).ceil(), 1.0) / 100.0).to_fixed(2)} dB"
}

// `width_hz` is that of the frequencies that the reading was chosen from.
fn reading_cells(request: Request, reading: Reading, width_hz: F64) -> List<Text> {
  step = response.longest_step_hz(width_hz, request.rate)
  [gain_text(reading.gain), "{place_text(request, reading.hz, step / 2.0)} Hz"]
}

// It's rounded as far as it can be without moving by more than the slack, or across a band's edge.
fn place_text(request: Request, hz: F64, slack_hz: F64) -> Text {
  for places in 1..=15 {
    text = hz.to_fixed(places)
    shown = text.to_float() else panic("a frequency reads back")
    has_same_bands = request.bands.all(band => band.has(shown) == band.has(hz))
    if has_same_bands and (shown - hz).abs() <= slack_hz { return text }
  }

  "{hz}"
}

fn gain_text(gain: F64) -> Text {
  if gain == 0.0 { return "silent" }
  db = decibels(gain).round_to(2)
  "{if db > 0.0 { "+" } else { "" }}{db.to_fixed(2)} dB"
}

// What the saving is measured against: the plain rounding if that's fair, or else the program's own
// coefficients.
fn baseline(request: Request, compiled: Compiled) -> Filter {
  claim if meets(compiled.filter, request) { meets(result, request) }
  claim result == compiled.filter
    or digits.unshared_sums(result.coefficients) >= compiled.firmware.sums()

  Compiled { filter, plain_rounding, .. } = compiled
  if digits.unshared_sums(plain_rounding.coefficients) < compiled.firmware.sums() { return filter }
  if is_met(request, filter) and not is_met(request, plain_rounding) { return filter }
  plain_rounding
}

fn is_met(request: Request, filter: Filter) -> Bool {
  claim result == meets(filter, request)

  response.are_all_met(response.measure(request, filter))
}

fn additions_section(request: Request, compiled: Compiled) -> Text {
  claim result.starts_with(additions_phrase(compiled.firmware))

  against = baseline(request, compiled)
  plain = digits.unshared_sums(against.coefficients)
  merged = program.count_sums(emit(against.coefficients))
  final = compiled.firmware.sums()
  rows: List<List<Text>> = if against == compiled.plain_rounding {
    [
      ["{plain}", "with rounded coefficients, each built by itself"],
      ["{merged}", "with their repeated subexpressions merged"],
      ["{final}", "after searching for cheaper coefficients"],
    ]
  } else {
    [
      ["{plain}", "with these coefficients, each built by itself"],
      ["{merged}", "with their repeated subexpressions merged"],
    ]
  }

  savings =
    "{final} for each sample, which saves {plain - final}\n" + indented_table(rows, [:right])
  if compiled.firmware.processor.words == 1 { return "Additions: {savings}" }

  "Additions: {compiled.firmware.additions()} for each sample, counting each word\nSums: {savings}"
}

fn widths_section(built: Firmware) -> Text {
  widest = built.widths.max() else panic("a program has an instruction")
  Processor { input, word_bits, words, .. } = built.processor
  output = built.ranges[built.code.size - 1]
  var rows: List<List<Text>> = [["bits"], [if words == 1 { "registers" } else { "values" }]]
  for width in Set.of(built.widths).keys().sorted() {
    rows[0].push("{width}")
    rows[1].push("{built.widths.count(each => each == width)}")
  }

  needed = if words == 1 {
    "{widest} of the processor's {word_bits} bits are needed"
  } else {
    taken = built.processor.words_for(widest).with_noun("word", "words")
    "{widest} bits are needed, in {taken} of {word_bits}"
  }

  "Widths: {needed}\n"
    + "  An input from {input.low} to {input.high} gives an output from {output.low} to {output.high}.\n"
    + indented_table(rows, [unicode.Align.left] + List.filled(rows[0].size, unicode.Align.right))
}

pub fn describe_refusal(refused: Refusal, processor: Processor) -> Text {
  need = match refused {
    :too_wide(word_bits) => word_need(word_bits, processor)
    :too_big(memory_words) => memory_need(memory_words, processor)
    :too_wide_and_big(memory_words) => {
      word = processor.word_bits.with_noun("bit")
      "a word wider than {word} and at least {memory_need(memory_words, processor)}"
    }
  }

  "refused: the filter needs {need}"
}

fn word_need(word_bits: Int, processor: Processor) -> Text {
  in_words = if processor.words > 1 { " in each of {processor.words} words" } else { "" }
  "{word_bits} bits{in_words}, and the processor has {processor.word_bits}"
}

fn memory_need(memory_words: Int, processor: Processor) -> Text {
  most = processor.memory else panic("only a limited memory is too small")
  "{words_text(memory_words)} of memory, and the processor has {most}"
}

// Unlike `with_noun`, it has no commas, so the number can be given to `--memory`.
fn words_text(count: Int) -> Text {
  if count == 1 { "1 word" } else { "{count} words" }
}

pub fn describe_sweep(request: Request, swept: Sweep) -> Text {
  scene = swept.scene
  var text =
    "Sweep: {swept.samples.with_noun("sample", "samples")} of coins in {scene.mains} Hz hum\n"
  text += "  Every output equals multiplying and summing, and no register overflowed.\n"
  if swept.findings.is_empty() { return text }

  var rows: List<List<Text>> = [["coin", "heard at", "asked", "passes", "before", "after"]]
  for coin, finding in swept.findings {
    hz = scene.heard_hz(coin.hz)
    asked = request.bands.first_where(band => band.has(F64(hz)))?.wish.name else "nothing"
    rows.push([
      coin.title,
      "{hz} Hz",
      asked,
      finding.passes.with_commas(),
      contrast_text(finding.before),
      contrast_text(finding.after),
    ])
  }

  text += "  How much louder it gets over each coin, before and after the filter:\n"
  text + indented_table(rows, [:left, :right, :left, :right, :right, :right])
}

// An input range of only a few steps can round the hum away altogether.
fn contrast_text(power: Power) -> Text {
  if power.without_coin > 0.0 {
    return gain_text((power.with_coin / power.without_coin).sqrt())
  }

  if power.with_coin > 0.0 { "no hum" } else { "silent" }
}

fn indented_table(rows: [List<Text>], alignments: [unicode.Align]) -> Text {
  unicode.format_table(rows, alignments).lines().map(line => "  {line.trim_end()}\n").join("")
}
