import ./emit { emit }
import ./firmware { Processor }
import ./ranges { InputRange }

test "a listing with every kind of instruction" {
  processor = Processor { input: InputRange { low: -8, high: 7 }, word_bits: 8 }
  expect listing(firmware.verify(emit([-1, -4]), [-1, -4], processor), 2) == """
    ; Runs once for each sample. The output is r5, scaled by 2^2.
    ; coefficients: -1 -4
    r0 = input      ; 4 bits, -8 to 7
    r1 = shl r0 2   ; 6 bits, -32 to 28
    r2 = delay r1   ; 6 bits, -32 to 28
    r3 = add r2 r0  ; 7 bits, -40 to 35
    r4 = zero       ; 1 bits, 0 to 0
    r5 = sub r4 r3  ; 7 bits, -35 to 40

    """
}
