// Runs a program over the scene, and measures how far each coin stands out from the hum.
import cores
import file_changes { Writer }
import parallel
import tasks
import ./design { max_taps }
import ./firmware { Firmware }
import ./machine { Machine, Mismatch, Outputs }
import ./program
import ./scene {
  Coin, Recorder, Scene, coin_in, coin_start, pass_size, passes_at_once, stretch_size,
}
import ./simulator
import ./trace_lines

part proofs/sweep

// The signal's power in a coin's stretch, and what it would be there without the coin, added up
// over the passes.
pub data Power { without_coin: F64 = 0.0, with_coin: F64 = 0.0 }

pub data Finding { passes: Size = 0, before: Power = Power {}, after: Power = Power {} }

pub data Sweep { scene: Scene, samples: Size, findings: Map<Coin, Finding> }

// The passes are run in legs of this many, on all cores. A longer leg spends less of its time on
// the run-up, and a traced one is shorter because it holds its lines until they're written.
const leg_passes = 2 * passes_at_once
const traced_leg_passes = passes_at_once

// How many legs' findings are held at a time.
const legs_per_round = 256

// Every output is compared with multiplying and summing. Since the firmware is verified, a
// difference or a trap would be the simulator's bug.
pub fn sweep(built: Firmware, scene: Scene, samples: Size) -> Sweep {
  proved require 1 <= built.coefficients.size <= max_taps

  course = Course(built, scene, samples, leg_passes)
  var findings = Map<Coin, Finding>()
  for first in 0..course.legs() by legs_per_round {
    legs = parallel.filled_by(min(course.legs() - first, legs_per_round), number => {
      course.run(first + number, (_, _) => {}).passes
    })

    for number, passes in legs { tally(edit findings, (first + number) * leg_passes, passes) }
  }

  Sweep { scene, samples, findings }
}

// A line of 12-bit input and its output seldom takes more bytes.
const usual_line_size = 12

// What a traced leg gives.
type Traced { leg: Size, passes: List<Finding>, lines: List<u8> }

pub type Canceled {}

// The same, and it writes a CSV file of each sample and its output. It gives up if its task is
// canceled.
pub fn traced_sweep(built: Firmware, scene: Scene, samples: Size, edit out: Writer) -> Sweep {
  proved require 1 <= built.coefficients.size <= max_taps

  // A cancel has to wait for the legs that are under way, and several words are slow to run.
  course =
    Course(built, scene, samples, if built.processor.words > 1 { 1 } else { traced_leg_passes })
  out.add(trace_lines.heading)
  ((written, findings), _) = cores.fold_stream(
    0,
    (edit started) => {
      if started == course.legs() { return none }
      started += 1
      started - 1
    },
    :in_order,
    (out.take(), Map<Coin, Finding>()),
    leg => if tasks.yield_now() { course.run_traced(leg) } else { fail Canceled {} },
    (edit total, take traced) => {
      total.0.add(traced.lines)
      tally(edit total.1, traced.leg * course.leg_passes, traced.passes)
    },
  )

  out = written
  Sweep { scene, samples, findings }
}

fn Course.run_traced(self, leg: Size) -> Traced {
  var lines = List<u8>()
  lines.reserve(@leg_size() * usual_line_size)
  ran = @run(leg, (inputs, outputs) => match outputs {
    :narrow(numbers) => trace_lines.add_lines(edit lines, inputs, numbers)
    :wide(numbers) => trace_lines.add_wide_lines(edit lines, inputs, numbers)
  })

  Traced { leg, passes: take ran.passes, lines }
}

// Floats round differently in another order, so the passes have to be added in turn.
fn tally(edit findings: Map<Coin, Finding>, first_pass: Size, passes: [Finding]) {
  for number, found in passes {
    edit finding = findings.get_or_insert(coin_in(first_pass + number), Finding {})
    finding.passes += found.passes
    finding.before.add(found.before)
    finding.after.add(found.after)
  }
}

// What all of the legs share.
type Course {
  built: ProofOnly<Firmware>,
  machine: Machine,  // just after a reset
  run_up: Size,      // how many samples it takes for the output to forget the reset
  recorder: Recorder,
  samples: Size,
  leg_passes: Size,
}
  claim @machine.is_running(@built, []) and @run_up == @built.coefficients.size - 1
  // A leg's output has settled before anything is measured.
  claim @run_up < max_taps <= coin_start and @leg_passes >= 1

fn Course.new(built: Firmware, scene: Scene, samples: Size, passes_in_leg: Size) -> Course {
  require scene.input == built.processor.input
  proved require 1 <= built.coefficients.size <= max_taps and passes_in_leg >= 1
  claim identical(result.built, built) and result.samples == samples

  Course {
    built: proof_only(built),
    machine: Machine(built),
    run_up: built.coefficients.size - 1,
    recorder: Recorder(scene, samples),
    samples,
    leg_passes: passes_in_leg,
  }
}

fn Course.leg_size(self) -> Size { @leg_passes * pass_size }

fn Course.legs(self) -> Size {
  claim @first_given(0) == 0 and @first_given(result) == @samples
  claim (result - 1) * @leg_passes * pass_size < @samples

  @samples.ceil_div(@leg_size())
}

// Each leg gives the samples from here up to the next leg's first, so none is lost or given twice.
spec fn Course.first_given(self, leg: Int) -> Int {
  if leg <= 0 { 0 } else { min(leg * @leg_passes * pass_size + @run_up, @samples) }
}

type Leg {
  passes: List<Finding> = [],  // what it found in each whole pass
  recorded: ProofOnly<List<i32>>,
  // All that it gave to `visit`.
  inputs: ProofOnly<List<i32>> = proof_only([]),
  outputs: ProofOnly<List<i128>> = proof_only([]),
}

inline fn Leg.give(edit self, inputs: [i32], outputs: Outputs, visit: fn([i32], Outputs)) {
  @inputs = proof_only(@inputs + inputs)
  @outputs = proof_only(@outputs + outputs.numbers())
  visit(inputs, outputs)
}

// The leg's inputs and outputs are just those of one unbroken run over the whole scene.
spec fn Course.is_part_of_run(self, leg: Int, ran: Leg, whole: [i32]) -> Bool {
  (from, to) = (@first_given(leg), @first_given(leg + 1))
  0 <= from <= to <= whole.size
    and ran.inputs == whole[from..to]
    and ran.outputs.size == to - from
    and every at, output in ran.outputs {
      output == program.convolution(@built.coefficients, whole[..from + at + 1])
    }
}

// Runs a leg from a reset. Its first outputs lack the samples before them, so the leg before runs
// on to give those. `visit` gets the rest.
fn Course.run(self, leg: Size, visit: fn([i32], Outputs)) -> Leg {
  require leg * @leg_passes * pass_size < @samples
  claim result.recorded.size == @first_given(leg + 1) - leg * @leg_passes * pass_size
  claim every whole: List<i32> {
    if whole.size == @samples
        and result.recorded == whole[leg * @leg_passes * pass_size..@first_given(leg + 1)] {
      @is_part_of_run(leg, result, whole)
    }
  }

  // Each whole pass is measured by the leg that it starts in.
  claim result.passes.size == min(@samples / pass_size - leg * @leg_passes, @leg_passes)

  size = min(@samples - leg * @leg_size(), @leg_size() + @run_up)
  var history = List.filled(@run_up + size, i32(0))
  @recorder.record(leg * @leg_passes, edit history[@run_up..])
  var coinless = List.filled(size / pass_size * pass_size, i32(0))
  @recorder.record(leg * @leg_passes, edit coinless, with_coins: false)
  skipped = if leg > 0 { min(@run_up, size) } else { 0 }
  ran = @run_passes(history, coinless, skipped, visit) catch fault {
    match fault {
      simulator.Overflow(e) => panic("register {e.register} overflowed its width")
      Mismatch(_) => panic("the simulator's output differs from multiplying and summing")
    }
  }

  prove every whole: List<i32> {
    if whole.size == @samples
        and ran.recorded == whole[leg * @leg_passes * pass_size..@first_given(leg + 1)] {
      @is_part_of_run(leg, ran, whole)
    }
  } by {
    leg_is_part_of_run(self, leg, ran, skipped, whole)
  }

  ran
}

// The history is a run-up of zeros, and then the leg's samples. `coinless` has its whole passes, as
// they'd be without their coins.
fn Course.run_passes(
  self,
  history: [i32],
  coinless: [i32],
  skipped: Size,
  visit: fn([i32], Outputs),
) -> Leg {
  require skipped <= @run_up <= history.size - skipped
  proved require every at in 0..@run_up { history[at] == 0 }
  claim if succeeds {
    result.recorded == history[@run_up..]
      and result.has_given(@built, skipped, result.recorded.size)
  }

  claim if succeeds { result.passes.size == result.recorded.size / pass_size }

  // Neither check can fail, for samples in the declared range.
  claim if @built.processor.input.allows(history[@run_up..])
      and @built.processor.input.allows(coinless) {
    succeeds
  }

  samples = history[@run_up..]
  var ran = Leg { recorded: proof_only(samples) }
  var running = copy @machine, at: Size = 0
  while at < samples.size {
    invariant (at % pass_size == 0 or at == samples.size) and ran.passes.size == at / pass_size
    invariant ran.recorded == samples and ran.has_given(@built, skipped, max(at, skipped))

    count = min(samples.size - at, pass_size)
    inputs = samples[at..][..count]
    var outputs = running.run(@built, history, at, count)
    if count == pass_size {
      ran.passes.push(@measure(inputs, outputs, coinless[at..][..count]))
    }

    from = if at == 0 { skipped } else { 0 }
    outputs.drop_first(from)
    ran.give(inputs[from..], outputs, visit)
    at += count
  }

  ran
}

// Compares a pass's coin's stretch with the same stretch of `coinless`, before and after the
// filter.
fn Course.measure(self, inputs: [i32], outputs: Outputs, coinless: [i32]) -> Finding {
  require inputs.size == pass_size, coinless.size == pass_size
  claim if @built.processor.input.allows(coinless) { succeeds }

  // Of `coinless`, it only runs the samples that the delayed stretch depends on.
  delayed_start = coin_start + @run_up / 2
  needed = coinless[delayed_start - @run_up..delayed_start + stretch_size]
  var running = copy @machine
  bare_outputs = running.run(@built, List.filled(@run_up, i32(0)) + needed, 0, needed.size)

  (bare, heard) = (coinless[coin_start..], inputs[coin_start..])
  match (bare_outputs, outputs) {
    (:narrow(without), :narrow(given)) =>
      Finding.of_narrow(bare, heard, without[@run_up..], given[delayed_start..])
    (:wide(without), :wide(given)) => Finding {
      passes: 1,
      before: Power.of(bare.map(sample => i128(sample)), heard.map(sample => i128(sample))),
      after: Power.of(without[@run_up..], given[delayed_start..]),
    }
    else => panic("one machine's outputs are all of one kind")
  }
}

fn Power.add(edit self, other: Power) {
  @without_coin += other.without_coin
  @with_coin += other.with_coin
}

// Each starts with its stretch. The power there is its variance, since a steady offset isn't heard.
fn Power.of(without_coin: [i128], with_coin: [i128]) -> Power {
  Power {
    without_coin: variance(without_coin[..stretch_size]),
    with_coin: variance(with_coin[..stretch_size]),
  }
}

fn variance(stretch: [i128]) -> F64 {
  middle = F64(stretch.sum()) / stretch_size
  var total = 0.0
  for number in stretch { total += (F64(number) - middle).powi(2) }
  total / stretch_size
}

// Each of the four sums is added up in order, and they're interleaved so that no addition waits for
// the one before.
simd fn Finding.of_narrow(
  bare_inputs: [i32],
  inputs: [i32],
  bare_outputs: [i32],
  outputs: [i32],
) -> Finding {
  (a, b) = (bare_inputs[..stretch_size], inputs[..stretch_size])
  (c, d) = (bare_outputs[..stretch_size], outputs[..stretch_size])
  means = [mean(a), mean(b), mean(c), mean(d)]
  var totals = [0.0; 4]
  for block in 0..stretch_size / 4 {
    var squares = [[0.0; 4]; 4]
    for k in 0..4 {
      squares[0][k] = (F64(a[4 * block + k]) - means[0]).powi(2)
      squares[1][k] = (F64(b[4 * block + k]) - means[1]).powi(2)
      squares[2][k] = (F64(c[4 * block + k]) - means[2]).powi(2)
      squares[3][k] = (F64(d[4 * block + k]) - means[3]).powi(2)
    }

    for at in 0..4 {
      for k in 0..4 { totals[k] += squares[k][at] }
    }
  }

  Finding {
    passes: 1,
    before: Power { without_coin: totals[0] / stretch_size, with_coin: totals[1] / stretch_size },
    after: Power { without_coin: totals[2] / stretch_size, with_coin: totals[3] / stretch_size },
  }
}

inline fn mean(samples: [i32]) -> F64 {
  require samples.size == stretch_size

  var total = 0
  for sample in samples { total += sample }
  F64(total) / stretch_size
}
