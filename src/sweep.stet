// Runs a program over the scene on all cores, and adds up what it finds of each coin.
import parallel
import ./contrast { Finding }
import ./course { Course }
import ./design { max_taps }
import ./firmware { Firmware }
import ./scene { Coin, Scene, passes_at_once }

pub data Sweep { scene: Scene, samples: Size, findings: Map<Coin, Finding> }

// A longer leg spends less of its time on the run-up.
const leg_passes = 2 * passes_at_once

// How many legs' findings are held at a time.
const legs_per_round = 256

// Every output is compared with multiplying and summing. Since the firmware is verified, a
// difference or a trap would be the simulator's bug.
pub fn sweep(built: Firmware, scene: Scene, samples: Size) -> Sweep {
  proved require 1 <= built.coefficients.size <= max_taps

  course = Course(built, scene, samples, leg_passes)
  var findings = Map<Coin, Finding>()
  for first in 0..course.legs() by legs_per_round {
    legs = parallel.filled_by(min(course.legs() - first, legs_per_round), number => {
      course.run(first + number, (_, _) => {}).passes
    })

    for number, passes in legs {
      contrast.tally(edit findings, (first + number) * leg_passes, passes)
    }
  }

  Sweep { scene, samples, findings }
}
