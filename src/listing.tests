import ./firmware { Processor }
import ./helpers { firmware_for }
import ./ranges { InputRange }

test "a listing with every kind of instruction" {
  processor = Processor { input: InputRange { low: -8, high: 7 }, word_bits: 8 }
  expect listing(firmware_for([-1, -4], processor), 2) == """
    ; Runs once for each sample. The output is r5, scaled by 2^2.
    ; coefficients: -1 -4
    r0 = input      ; 4 bits, -8 to 7
    r1 = shl r0 2   ; 6 bits, -32 to 28
    r2 = delay r1   ; 6 bits, -32 to 28
    r3 = add r2 r0  ; 7 bits, -40 to 35
    r4 = zero       ; 1 bits, 0 to 0
    r5 = sub r4 r3  ; 7 bits, -35 to 40

    """
}

test "a listing with every kind of instruction on words" {
  processor = Processor { input: InputRange { low: -8, high: 7 }, word_bits: 4, words: 2 }
  expect listing(firmware_for([-1, -4], processor), 2) == """
    ; Runs once for each sample. The output is r10 r11, scaled by 2^2.
    ; coefficients: -1 -4
    r0 = input 0
    ; 4 bits, -8 to 7 in r0
    r1 = sign r0
    r2 = shl r0 2
    r3 = shld r1 r0 2
    ; 6 bits, -32 to 28 in r2 r3
    r4 = delay r2
    r5 = delay r3
    ; 6 bits, -32 to 28 in r4 r5
    r6 = add r4 r0
    r7 = adc r5 r1
    ; 7 bits, -40 to 35 in r6 r7
    r8 = zero
    ; 1 bits, 0 to 0 in r8
    r9 = sign r8
    r10 = sub r8 r6
    r11 = sbc r9 r7
    ; 7 bits, -35 to 40 in r10 r11

    """
}

test "the output's registers needn't be the last ones, or in order" {
  processor = Processor { input: InputRange { low: -8, high: 7 }, word_bits: 2, words: 4 }
  expect listing(firmware_for([16], processor), 0) == """
    ; Runs once for each sample. The output is r2 r2 r0 r1, scaled by 2^0.
    ; coefficients: 16
    r0 = input 0
    r1 = input 1
    ; 4 bits, -8 to 7 in r0 r1
    r2 = zero
    ; 8 bits, -128 to 112 in r2 r2 r0 r1

    """
}
