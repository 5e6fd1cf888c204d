// Cuts a run over the scene into legs of whole passes, each of which can run on a core by itself.
import ./contrast { Finding }
import ./design { max_taps }
import ./firmware { Firmware }
import ./machine { Machine, Mismatch, Outputs }
import ./program
import ./scene { Recorder, Scene, coin_start, pass_size }
import ./simulator

part proofs/course

// What all of the legs share.
pub type Course {
  built: ProofOnly<Firmware>,
  machine: Machine,  // just after a reset
  run_up: Size,      // how many samples it takes for the output to forget the reset
  recorder: Recorder,
  samples: Size,
  pub readonly leg_passes: Size,
}
  claim @machine.is_running(@built, []) and @run_up == @built.coefficients.size - 1
  // A leg's output has settled before anything is measured.
  claim @run_up < max_taps <= coin_start and @leg_passes >= 1

pub fn Course.new(built: Firmware, scene: Scene, samples: Size, passes_in_leg: Size) -> Course {
  require scene.input == built.processor.input
  proved require 1 <= built.coefficients.size <= max_taps and passes_in_leg >= 1
  claim identical(result.built, built) and result.samples == samples

  Course {
    built: proof_only(built),
    machine: Machine(built),
    run_up: built.coefficients.size - 1,
    recorder: Recorder(scene, samples),
    samples,
    leg_passes: passes_in_leg,
  }
}

pub fn Course.leg_size(self) -> Size { @leg_passes * pass_size }

pub fn Course.legs(self) -> Size {
  claim @first_given(0) == 0 and @first_given(result) == @samples
  claim (result - 1) * @leg_passes * pass_size < @samples

  @samples.ceil_div(@leg_size())
}

// Each leg gives the samples from here up to the next leg's first, so none is lost or given twice.
spec fn Course.first_given(self, leg: Int) -> Int {
  if leg <= 0 { 0 } else { min(leg * @leg_passes * pass_size + @run_up, @samples) }
}

pub type Leg {
  pub passes: List<Finding> = [],  // what it found in each whole pass
  recorded: ProofOnly<List<i32>>,
  // All that it gave to `visit`.
  inputs: ProofOnly<List<i32>> = proof_only([]),
  outputs: ProofOnly<List<i128>> = proof_only([]),
}

inline fn Leg.give(edit self, inputs: [i32], outputs: Outputs, visit: fn([i32], Outputs)) {
  @inputs = proof_only(@inputs + inputs)
  @outputs = proof_only(@outputs + outputs.numbers())
  visit(inputs, outputs)
}

// The leg's inputs and outputs are just those of one unbroken run over the whole scene.
spec fn Course.is_part_of_run(self, leg: Int, ran: Leg, whole: [i32]) -> Bool {
  (from, to) = (@first_given(leg), @first_given(leg + 1))
  0 <= from <= to <= whole.size
    and ran.inputs == whole[from..to]
    and ran.outputs.size == to - from
    and every at, output in ran.outputs {
      output == program.convolution(@built.coefficients, whole[..from + at + 1])
    }
}

// Runs a leg from a reset. Its first outputs lack the samples before them, so the leg before runs
// on to give those. `visit` gets the rest.
pub fn Course.run(self, leg: Size, visit: fn([i32], Outputs)) -> Leg {
  require leg * @leg_passes * pass_size < @samples
  claim result.recorded.size == @first_given(leg + 1) - leg * @leg_passes * pass_size
  claim every whole: List<i32> {
    if whole.size == @samples
        and result.recorded == whole[leg * @leg_passes * pass_size..@first_given(leg + 1)] {
      @is_part_of_run(leg, result, whole)
    }
  }

  // Each whole pass is measured by the leg that it starts in.
  claim result.passes.size == min(@samples / pass_size - leg * @leg_passes, @leg_passes)

  size = min(@samples - leg * @leg_size(), @leg_size() + @run_up)
  var history = List.filled(@run_up + size, i32(0))
  @recorder.record(leg * @leg_passes, edit history[@run_up..])
  var without_coin = List.filled(size / pass_size * pass_size, i32(0))
  @recorder.record(leg * @leg_passes, edit without_coin, with_coin: false)
  skipped = if leg > 0 { min(@run_up, size) } else { 0 }
  ran = @run_passes(history, without_coin, skipped, visit) catch fault {
    match fault {
      simulator.Overflow(e) => panic("register {e.register} overflowed its width")
      Mismatch(_) => panic("the simulator's output differs from multiplying and summing")
    }
  }

  prove every whole: List<i32> {
    if whole.size == @samples
        and ran.recorded == whole[leg * @leg_passes * pass_size..@first_given(leg + 1)] {
      @is_part_of_run(leg, ran, whole)
    }
  } by {
    leg_is_part_of_run(self, leg, ran, skipped, whole)
  }

  ran
}

// The history is a run-up of zeros, and then the leg's samples. `without_coin` has its whole
// passes, as they'd be without their coins.
fn Course.run_passes(
  self,
  history: [i32],
  without_coin: [i32],
  skipped: Size,
  visit: fn([i32], Outputs),
) -> Leg {
  require skipped <= @run_up <= history.size - skipped
  proved require every at in 0..@run_up { history[at] == 0 }
  claim if succeeds {
    result.recorded == history[@run_up..]
      and result.has_given(@built, skipped, result.recorded.size)
  }

  claim if succeeds { result.passes.size == result.recorded.size / pass_size }

  // Neither check can fail, for samples in the declared range.
  claim if @built.processor.input.allows(history[@run_up..])
      and @built.processor.input.allows(without_coin) {
    succeeds
  }

  samples = history[@run_up..]
  var ran = Leg { recorded: proof_only(samples) }
  var running = copy @machine, at: Size = 0
  while at < samples.size {
    invariant (at % pass_size == 0 or at == samples.size) and ran.passes.size == at / pass_size
    invariant ran.recorded == samples and ran.has_given(@built, skipped, max(at, skipped))

    count = min(samples.size - at, pass_size)
    inputs = samples[at..][..count]
    var outputs = running.run(@built, history, at, count)
    if count == pass_size {
      found =
        contrast.measure(@machine, @built, @run_up, without_coin[at..][..count], inputs, outputs)
      ran.passes.push(found)
    }

    from = if at == 0 { skipped } else { 0 }
    outputs.drop_first(from)
    ran.give(inputs[from..], outputs, visit)
    at += count
  }

  ran
}
