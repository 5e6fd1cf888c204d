// What the tests of several modules share.
import ./digits { Coefficient }
import ./emit { emit }
import ./firmware { Firmware, Processor }

// The checked program for these coefficients. It fails if that doesn't fit the processor.
pub fn firmware_for(coefficients: [Coefficient], processor: Processor) -> Firmware {
  firmware.verify(emit(coefficients), coefficients, processor)
}
