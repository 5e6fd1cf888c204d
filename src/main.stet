// The command: reads a request, compiles it, runs the program, and prints the report.
import cli
import file_changes
import io
import system
import ./compiler
import ./design { Taps }
import ./firmware { Firmware, MemoryWords, Processor, WordBits, WordCount }
import ./gain
import ./listing
import ./ranges { InputRange }
import ./refusal { Refusal }
import ./report
import ./request { Rate }
import ./response
import ./saves
import ./scene { Mains, Scene }
import ./sweep

// Compiles a filter into shifts and additions for a metal detector's processor. A BAND is HZ or
// LOW-HIGH, and may end with :DB.
data Options {
  keep: List<Text>,                // keep a band's gain within DB decibels of 1 (0.5 if left out)
  suppress: List<Text>,            // suppress a band by at least DB decibels (40 if left out)
  rate: Rate = 4000,               // samples in a second
  taps: Taps?,                     // design with this many taps, in place of choosing a number
  input_min: i32 = -2048,          // the lowest sample that can come in
  input_max: i32 = 2047,           // the highest
  word_bits: WordBits = 32,        // the width of the processor's registers
  words: WordCount = 1,            // the most words that one value may take, from 1 to 8
  memory: MemoryWords?,            // the most words that delays may keep, from 0 to 1000000
  search_steps: Size = 1_000_000,  // how long to search for cheap coefficients
  samples: Size = 1_000_000,       // how many samples of coins and hum to run the program on
  mains: Mains = 50,               // the hum's frequency, 50 or 60
  program: cli.File?,              // save the program here
  trace: cli.File?,                // save each sample and its output here, as CSV
} where input_min < input_max, "--input-min must be below --input-max"

Options is cli.Cli {
  keep as "--keep BAND", suppress as "--suppress BAND", rate as "--rate HZ", mains as "--mains HZ"
}

fn Options.processor(self) -> Processor {
  input = InputRange { low: @input_min, high: @input_max }
  Processor { input, word_bits: @word_bits, words: @words, memory: @memory }
}

table Exit    | code: u8 {
  met         | 0
  falls_short | 1
  bad_request | 2
  refused     | 3
  not_written | 4
}

fn run(options: Options) -> Exit {
  // A filter that's refused leaves no program and no trace.
  claim before io.save(_, _) { compiler.compile returned _ }
  claim before file_changes.save_by_writer(_, _, _) { compiler.compile returned _ }
  claim before io.save_with(_, _, _) { compiler.compile returned _ }

  // The trace isn't saved until it's known not to be the program's file.
  claim before file_changes.save_by_writer(_, _, _) {
    options.program is none or io.is_same_file returned false
  }

  // What's saved reads as the program that was checked, for the processor that was declared.
  claim before io.save(_, text) {
    last compiler.compile returned compiled
      and is_for(compiled.firmware, options)
      and listing.reads_as(text, compiled.firmware, compiled.filter.scale_bits)
  }

  // It has just the delays that the report gives as its memory, and no more than `--memory`.
  claim before io.save(_, _) {
    last compiler.compile returned compiled
      and listing.has_delays(compiled.firmware, compiled.firmware.words_kept())
      and if options.memory is some(most) { compiled.firmware.words_kept() <= most }
  }

  claim if succeeds and options.program is not none { io.save returned _ }
  claim never uses files except [
    files.read,
    io.save,
    io.save_with,
    file_changes.save_by_writer,
    file_changes.Writer.add,
  ]

  // The report and the exit are about the bands that were given, and that same program.
  claim compiler.compile.calls.size <= 1
  claim if succeeds {
    last request.parse returned wanted
      and last compiler.compile returned compiled
      and wanted.is_for(options.rate, options.keep, options.suppress)
      and compiled.firmware.coefficients == compiled.filter.coefficients
      and result == (if gain.meets(compiled.filter, wanted) { Exit.met } else { Exit.falls_short })
      and io.printed() is some(text)
      and report.is_truthful(text, wanted, compiled)
  }

  wanted = request.parse(options.rate, options.keep, options.suppress)
  (program_path, trace_path) = (options.program?.path(), options.trace?.path())
  saves.refuse_same_file(program_path, trace_path)
  processor = options.processor()
  compiled = compiler.compile(wanted, options.taps, processor, options.search_steps)
  scene = Scene { rate: wanted.rate, mains: options.mains, input: processor.input }
  swept = if trace_path is some(path) {
    saves.sweep_and_save_trace(path, compiled.firmware, scene, options.samples)
  } else {
    sweep.sweep(compiled.firmware, scene, options.samples)
  }

  if program_path is some(path) {
    // Now that the trace exists, a link that led nowhere may lead to it.
    saves.refuse_same_file(program_path, trace_path)

    // The checker limited the memory, and the listing has a delay for each word of it.
    proof listing.delays_are_memory(compiled.firmware)
    saves.save_program(path, listing.listing(compiled.firmware, compiled.filter.scale_bits))
  }

  responses = response.measure(wanted, compiled.filter)
  io.write_stdout(
    report.describe(wanted, compiled, responses) + "\n" + report.describe_sweep(wanted, swept)
  )
  if response.are_all_met(responses) { :met } else { :falls_short }
}

spec fn is_for(built: Firmware, options: Options) -> Bool {
  built.processor.input.low == options.input_min
    and built.processor.input.high == options.input_max
    and built.processor.word_bits == options.word_bits
    and built.processor.words == options.words
    and built.processor.memory == options.memory
}

fn stop(exit: Exit, message: Str) -> u8 {
  io.report(exit.code, "shiftadd: {system.unquoted_line(message)}")
}

fn main() -> u8 {
  // Only `--help` and the like exit with 0 otherwise.
  claim run called or cli.read failed _
  claim before run(given) {
    last cli.read<Options>(_, _, _, _, _) returned options and identical(options, given)
  }

  claim if run called { (result == 0) == run returned :met }
  claim if run failed Refusal(_) { result == 3 }

  options = cli.read<Options>("shiftadd") catch e { return cli.report(e) }
  exit = run(options) catch failure {
    return match failure {
      request.BadRequest(bad) => stop(:bad_request, bad.message)
      Refusal(refused) => stop(:refused, report.describe_refusal(refused, options.processor()))
      saves.SameFile(_) => stop(:bad_request, "--program and --trace are the same file")
      io.Error(error) => stop(:not_written, "{error}")
    }
  }

  exit.code
}
