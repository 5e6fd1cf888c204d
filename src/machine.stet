// Runs the instructions that the listing gives, and compares each output with multiplying and
// summing.
import ./convolution { Convolution }
import ./firmware { Firmware }
import ./lowering
import ./program
import ./simulator { Simulator }
import ./word_simulator { WordSimulator }

part proofs/machine

pub type Machine = one_word(Simulator, Convolution) | several_words(WordSimulator)

// Outputs of one word stay in 32 bits, so that they can be measured and spelled in vectors.
pub type Outputs = narrow(List<i32>) | wide(List<i128>)

pub type Mismatch {}

pub fn Machine.new(built: Firmware) -> Machine {
  claim result.is_running(built, [])

  if built.processor.words > 1 { return :several_words(WordSimulator(lowering.lower(built))) }
  :one_word(Simulator(built), Convolution(built.coefficients))
}

pub spec fn Machine.is_running(self, built: Firmware, heard: [i32]) -> Bool {
  match self {
    :one_word(running, sums) => running.is_ready()
      and running.heard == heard
      and running.plan.code == built.code
      and running.plan.widths == built.widths
      and sums.coefficients == built.coefficients
    :several_words(running) => identical(running.program.firmware, built) and running.heard == heard
  }
}

// The history is a zero for each tap but one, and then the samples. It has run `at` of those, and
// now runs `count` more.
pub fn Machine.run(
  edit self,
  built: ProofOnly<Firmware>,
  history: [i32],
  at: Size,
  count: Size,
) -> Outputs {
  spec run_up = built.coefficients.size - 1

  proved require 0 <= run_up and run_up + at + count <= history.size
  proved require every place in 0..run_up { history[place] == 0 }
  proved require @is_running(built, history[run_up..][..at])
  claim if succeeds { @is_running(built, history[run_up..][..at + count]) }
  claim if succeeds {
    result.numbers().size == count and every i, output in result.numbers() {
      output == program.convolution(built.coefficients, history[run_up..][..at + i + 1])
    }
  }

  // No check can fail, for samples in the declared range.
  claim if built.processor.input.allows(history[run_up..]) { succeeds }

  proof windows_are_enough(built.coefficients, history, at, count)
  match edit self {
    :one_word(running, sums) => {
      window = history[at..][..sums.taps - 1 + count]
      var outputs = List.filled(count, i32(0))
      running.run(window[sums.taps - 1..], edit outputs)
      prove every i, output in outputs {
        output == program.convolution(built.coefficients, history[run_up..][..at + i + 1])
      }

      if not sums.gives(window, outputs) { fail Mismatch {} }
      :narrow(outputs)
    }
    :several_words(running) => {
      taps = running.program.firmware.coefficients.size
      window = history[at..][..taps - 1 + count]
      var outputs = List.filled(count, i128(0))
      running.run(window[taps - 1..], edit outputs)

      coefficients = running.program.firmware.coefficients
      if not convolution.gives_wide(coefficients, window, outputs) { fail Mismatch {} }
      :wide(outputs)
    }
  }
}

pub fn Outputs.drop_first(edit self, count: Size) {
  proved require count <= @numbers().size
  claim @numbers() == (old self).numbers()[count..]

  match edit self {
    :narrow(numbers) => numbers.remove_range(0, count)
    :wide(numbers) => numbers.remove_range(0, count)
  }
}

pub spec fn Outputs.numbers(self) -> [i128] {
  match self {
    :narrow(numbers) => numbers.map(number => i128(number))
    :wide(numbers) => numbers
  }
}
