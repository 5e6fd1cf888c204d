// The sweep of src/sweep.stet, which also writes each sample and its output as a line of CSV.
import cores
import file_changes { Writer }
import tasks
import ./contrast { Finding }
import ./course { Course }
import ./design { max_taps }
import ./firmware { Firmware }
import ./scene { Coin, Scene, passes_at_once }
import ./sweep { Sweep }
import ./trace_lines

// These legs are shorter than those with no trace, since each holds its lines until they're
// written.
pub const one_word_leg_passes = passes_at_once

// A cancel has to wait for the legs that are under way, and several words are slow to run.
pub const several_words_leg_passes = 1

// A line of 12-bit input and its output seldom takes more bytes.
const usual_line_size = 12

pub type Canceled {}

type TracedLeg { first_pass: Size, passes: List<Finding>, lines: List<u8> }

// What the legs have come to so far.
unique type Progress { out: Writer, findings: Map<Coin, Finding> = Map() }

// It gives up if its task is canceled.
pub fn traced_sweep(built: Firmware, scene: Scene, samples: Size, edit out: Writer) -> Sweep {
  proved require 1 <= built.coefficients.size <= max_taps

  leg_passes = if built.processor.words > 1 {
    several_words_leg_passes
  } else {
    one_word_leg_passes
  }

  course = Course(built, scene, samples, leg_passes)
  out.add(trace_lines.heading)
  (finished, _) = cores.fold_stream(
    source: 0,
    next: (edit started) => {
      if started == course.legs() { return none }
      started += 1
      started - 1
    },
    order: :in_order,
    initial: Progress { out: out.take() },
    f: leg => if tasks.yield_now() { run_leg(course, leg) } else { fail Canceled {} },
    add: (edit progress, take traced) => progress.add(traced),
  )

  out = take finished.out
  Sweep { scene, samples, findings: take finished.findings }
}

fn run_leg(course: Course, leg: Size) -> TracedLeg {
  var lines = List<u8>()
  lines.reserve(course.leg_size() * usual_line_size)
  ran = course.run(leg, (inputs, outputs) => match outputs {
    :narrow(numbers) => trace_lines.add_lines(edit lines, inputs, numbers)
    :wide(numbers) => trace_lines.add_wide_lines(edit lines, inputs, numbers)
  })

  TracedLeg { first_pass: leg * course.leg_passes, passes: take ran.passes, lines }
}

fn Progress.add(edit self, traced: TracedLeg) {
  @out.add(traced.lines)
  contrast.tally(edit @findings, traced.first_pass, traced.passes)
}
