#!/bin/sh
# Checks the whole answer of the built program, $PROGRAM, where it has to try other lengths.
set -e

. "$(dirname "$0")/answers.inc"
. "$(dirname "$0")/requests.inc"

# An even --taps gives way to one fewer, unless it meets the request.

reports 0 --suppress 0-160:50 --keep 260-2000 --taps 100 --samples 0 <<'END'
Filter: 97 taps at 4000 Hz, with its output scaled by 2^11
  5 0 0 0 0 0 0 0 -16 0 0 0 0 0 0 16 0 0 18 12 0 0 0 0 -12 -24 -24 -32 -20 0 0
  16 18 32 48 40 48 32 18 0 -24 -64 -96 -128 -160 -192 -192 -228 1824 -228 -192
  -192 -160 -128 -96 -64 -24 0 18 32 48 40 48 32 18 16 0 0 -20 -32 -24 -24 -12 0
  0 0 0 12 18 0 0 16 0 0 0 0 0 0 -16 0 0 0 0 0 0 0 5

Response: meets the request
  band               asked              worst         at
  suppress 0-160 Hz  below -50 dB   -50.66 dB     0.0 Hz  met
  keep 260-2000 Hz   within 0.5 dB   +0.49 dB  1944.6 Hz  met
  elsewhere          nothing         -0.34 dB   259.8 Hz

Additions: 56 for each sample, which saves 149
  205  with rounded coefficients, each built by itself
  115  with their repeated subexpressions merged
   56  after searching for cheaper coefficients

Widths: 25 of the processor's 32 bits are needed
  An input from -2048 to 2047 gives an output from -9938568 to 9938562.
  bits       12  13  14  15  16  17  18  19  20  21  22  23  24  25
  registers   1   1   2  10   3  12  10  14  15  13   8   7   8  67

Sweep: 0 samples of coins in 50 Hz hum
  Every output equals multiplying and summing, and no register overflowed.
END

reports 1 --suppress 0-160:50 --keep 260-1990 --taps 32 --samples 0 <<'END'
Filter: 31 taps at 4000 Hz, with its output scaled by 2^10
  -120 80 60 40 28 20 0 -10 -32 -56 -64 -80 -91 -104 -120 916 -120 -104 -91 -80
  -64 -56 -32 -10 0 20 28 40 60 80 -120

Response: FALLS SHORT of the request
  band               asked              worst         at
  suppress 0-160 Hz  below -50 dB   -34.48 dB   160.0 Hz  SHORT by 15.53 dB
  keep 260-1990 Hz   within 0.5 dB   -3.66 dB   260.0 Hz  SHORT by 3.16 dB
  elsewhere          nothing         +2.55 dB  2000.0 Hz

Additions: 34 for each sample, which saves 53
  87  with rounded coefficients, each built by itself
  43  with their repeated subexpressions merged
  34  after searching for cheaper coefficients

Widths: 24 of the processor's 32 bits are needed
  An input from -2048 to 2047 gives an output from -5581494 to 5581476.
  bits       12  13  14  15  16  17  18  19  20  21  22  23  24
  registers   1   1   1   3   4   3   4   5   4  17   9   6  24

Sweep: 0 samples of coins in 50 Hz hum
  Every output equals multiplying and summing, and no register overflowed.
END

refuses "23 bits, and the processor has 16" \
  --suppress 0-160:50 --keep 260-2000 --word-bits 16 --taps 100 --samples 0

reports 0 --suppress 0-160:50 --keep 260-1950 --taps 100 --samples 0 <<'END'
Filter: 76 taps at 4000 Hz, with its output scaled by 2^12
  -36 0 0 0 0 34 0 44 0 47 0 0 -47 0 -68 0 -94 0 -72 72 -36 82 -18 144 0 176 0
  176 -128 112 -256 41 -448 0 -704 136 -1312 2154 2154 -1312 136 -704 0 -448 41
  -256 112 -128 176 0 176 0 144 -18 82 -36 72 -72 0 -94 0 -68 0 -47 0 0 47 0 44
  0 34 0 0 0 0 -36

Response: meets the request
  band               asked              worst         at
  suppress 0-160 Hz  below -50 dB   -50.58 dB   148.5 Hz  met
  keep 260-1950 Hz   within 0.5 dB   +0.49 dB  1443.2 Hz  met
  elsewhere          nothing         -0.29 dB   259.8 Hz

Additions: 54 for each sample, which saves 209
  263  with rounded coefficients, each built by itself
  117  with their repeated subexpressions merged
   54  after searching for cheaper coefficients

Widths: 26 of the processor's 32 bits are needed
  An input from -2048 to 2047 gives an output from -26359514 to 26359516.
  bits       12  13  15  16  17  18  19  20  21  22  23  24  25  26
  registers   1   1   2   3   3  11  12  11   9  15  13   8   4  61

Sweep: 0 samples of coins in 50 Hz hum
  Every output equals multiplying and summing, and no register overflowed.
END

# The design for 4 taps comes to nothing.
reports 0 --keep 0-400 --suppress 1999.999999-2000:200 --taps 4 --samples 0 <<'END'
Filter: 3 taps at 4000 Hz, with its output scaled by 2^8
  67 134 67

Response: meets the request
  band                          asked             worst              at
  keep 0-400 Hz                 within 0.5 dB  -0.47 dB        400.0 Hz  met
  suppress 1999.999999-2000 Hz  below -200 dB    silent  1999.999999 Hz  met
  elsewhere                     nothing        -0.47 dB        400.1 Hz

Additions: 4 for each sample, which saves 10
  14  with rounded coefficients, each built by itself
   6  with their repeated subexpressions merged
   4  after searching for cheaper coefficients

Widths: 21 of the processor's 32 bits are needed
  An input from -2048 to 2047 gives an output from -548864 to 548596.
  bits       12  14  18  19  20  21
  registers   1   2   1   2   3   1

Sweep: 0 samples of coins in 50 Hz hum
  Every output equals multiplying and summing, and no register overflowed.
END

# No plain rounding meets these, but the search does, so a narrower filter that falls short is
# never chosen.
lucky="--suppress 0-160:23.3 --keep 260-1800:12 --taps 8"
saves 0 $lucky --samples 0
contains report "Filter: 4 taps"
saves 0 $lucky --word-bits 19 --samples 0
contains report "Filter: 4 taps"
refuses "19 bits, and the processor has 18" $lucky --word-bits 18 --samples 0
refuses "19 bits, and the processor has 17" $lucky --word-bits 17 --samples 0
lucky="--keep 0-300:1 --suppress 400:4.4 --taps 8"
saves 0 $lucky --word-bits 20 --samples 0
contains report "Filter: 8 taps"
refuses "20 bits, and the processor has 19" $lucky --word-bits 19 --samples 0
refuses "20 bits, and the processor has 18" $lucky --word-bits 18 --samples 0
lucky="--keep 0-500 --suppress 700:30.5 --taps 9"
saves 0 $lucky --word-bits 21 --samples 0
contains report "Filter: 9 taps"
refuses "21 bits, and the processor has 20" $lucky --word-bits 20 --samples 0

# A --taps that falls short gives way to the first usual length below it that meets the request.

reports 0 --suppress 0-550:30 --keep 660 --taps 17 --samples 0 <<'END'
Filter: 15 taps at 4000 Hz, with its output scaled by 2^10
  612 -1552 776 1136 -608 -1232 256 1251 256 -1232 -608 1136 776 -1552 612

Response: meets the request
  band               asked              worst        at
  suppress 0-550 Hz  below -30 dB   -30.09 dB  550.0 Hz  met
  keep 660 Hz        within 0.5 dB   -0.28 dB  660.0 Hz  met
  elsewhere          nothing        +19.00 dB  986.3 Hz

Additions: 21 for each sample, which saves 45
  66  with rounded coefficients, each built by itself
  26  with their repeated subexpressions merged
  21  after searching for cheaper coefficients

Widths: 26 of the processor's 32 bits are needed
  An input from -2048 to 2047 gives an output from -27835776 to 27835749.
  bits       12  14  15  16  17  19  20  22  23  24  25  26
  registers   1   2   1   1   1   5   2   4   4   6  10  11

Sweep: 0 samples of coins in 50 Hz hum
  Every output equals multiplying and summing, and no register overflowed.
END

reports 0 --keep 0:6 --suppress 319.6:200 --words 2 --taps 15 --samples 0 <<'END'
Filter: 5 taps at 4000 Hz, with its output scaled by 2^21
  2531484 -577119 -1706428 -577119 2531484

Response: meets the request
  band               asked               worst        at
  keep 0 Hz          within 6 dB      +0.42 dB    0.0 Hz  met
  suppress 319.6 Hz  below -200 dB  -214.77 dB  319.6 Hz  met
  elsewhere          nothing         +10.22 dB  963.6 Hz

Additions: 20 for each sample, counting each word
Sums: 16 for each sample, which saves 22
  38  with these coefficients, each built by itself
  16  with their repeated subexpressions merged

Widths: 35 bits are needed, in 2 words of 32
  An input from -2048 to 2047 gives an output from -16224741766 to 16222539464.
  bits    12  14  15  16  18  19  20  21  22  31  32  33  34  35
  values   1   2   1   2   4   1   2   3   2   2   4   1   4   5

Sweep: 0 samples of coins in 50 Hz hum
  Every output equals multiplying and summing, and no register overflowed.
END

refuses "35 bits, and the processor has 32" --keep 0:6 --suppress 319.6:200 --taps 15 --samples 0

# With no --taps, the spare lengths are tried before a refusal.

reports 0 --keep 0-970 --suppress 999.9-1000.1:100 --keep 1030-2000 --samples 0 <<'END'
Filter: 225 taps at 4000 Hz, with its output scaled by 2^18
  6130 0 260 0 -264 0 292 0 -292 0 335 0 -392 0 410 0 -452 0 528 0 -584 0 636 0
  -700 38 784 38 -904 0 928 0 -1056 0 1089 0 -1272 0 1340 0 -1516 0 1568 0 -1740
  0 1808 0 -1984 0 2048 0 -2112 0 2284 0 -2432 0 2544 0 -2680 0 2800 0 -2928 0
  3032 0 -3136 0 3280 0 -3480 0 3480 0 -3616 0 3712 0 -3824 0 3903 0 -4030 0
  4160 0 -4224 0 4356 0 -4384 0 4484 0 -4484 0 4544 0 -4568 0 4672 0 -4672 0
  4672 0 -4708 38 4708 0 257920 0 4708 38 -4708 0 4672 0 -4672 0 4672 0 -4568 0
  4544 0 -4484 0 4484 0 -4384 0 4356 0 -4224 0 4160 0 -4030 0 3903 0 -3824 0
  3712 0 -3616 0 3480 0 -3480 0 3280 0 -3136 0 3032 0 -2928 0 2800 0 -2680 0
  2544 0 -2432 0 2284 0 -2112 0 2048 0 -1984 0 1808 0 -1740 0 1568 0 -1516 0
  1340 0 -1272 0 1089 0 -1056 0 928 0 -904 38 784 38 -700 0 636 0 -584 0 528 0
  -452 0 410 0 -392 0 335 0 -292 0 292 0 -264 0 260 0 6130

Response: meets the request
  band                      asked               worst         at
  keep 0-970 Hz             within 0.5 dB    +0.44 dB    35.6 Hz  met
  suppress 999.9-1000.1 Hz  below -100 dB  -100.46 dB  1000.1 Hz  met
  keep 1030-2000 Hz         within 0.5 dB    +0.44 dB  1142.5 Hz  met
  elsewhere                 nothing          -0.47 dB  1029.8 Hz

Additions: 143 for each sample, which saves 350
  493  with rounded coefficients, each built by itself
  169  with their repeated subexpressions merged
  143  after searching for cheaper coefficients

Widths: 32 of the processor's 32 bits are needed
  An input from -2048 to 2047 gives an output from -1106995452 to 1106720598.
  bits       12  13  15  16  17  18  19  20  21  22  23  24  25  26  27  28  29  30   31  32
  registers   1   1   1   1   4   4   5   8  10   9  14  18  30  35  27  33  45  11  115  57

Sweep: 0 samples of coins in 50 Hz hum
  Every output equals multiplying and summing, and no register overflowed.
END

reports 0 --keep 0-280 --suppress 379-381:80 --keep 480-2000 --word-bits 25 --samples 0 <<'END'
Filter: 65 taps at 4000 Hz, with its output scaled by 2^11
  10 15 0 -8 6 21 25 20 4 -14 -30 -44 -40 -16 16 48 64 64 40 -6 -56 -88 -88 -62
  -4 56 100 114 84 20 -52 -68 1892 -68 -52 20 84 114 100 56 -4 -62 -88 -88 -56
  -6 40 64 64 48 16 -16 -40 -44 -30 -14 4 20 25 21 6 -8 0 15 10

Response: meets the request
  band                 asked              worst         at
  keep 0-280 Hz        within 0.5 dB   +0.44 dB     0.0 Hz  met
  suppress 379-381 Hz  below -80 dB   -80.40 dB   379.0 Hz  met
  keep 480-2000 Hz     within 0.5 dB   -0.49 dB  1813.2 Hz  met
  elsewhere            nothing         -0.33 dB  479.98 Hz

Additions: 74 for each sample, which saves 129
  203  with rounded coefficients, each built by itself
   91  with their repeated subexpressions merged
   74  after searching for cheaper coefficients

Widths: 25 of the processor's 25 bits are needed
  An input from -2048 to 2047 gives an output from -9128832 to 9126678.
  bits       12  13  14  15  16  17  18  19  20  21  22  23  24  25
  registers   1   1   2   4   8  10  14  13   8  14  14  11  32  32

Sweep: 0 samples of coins in 50 Hz hum
  Every output equals multiplying and summing, and no register overflowed.
END

refuses "25 bits, and the processor has 24" \
  --keep 0-280 --suppress 379-381:80 --keep 480-2000 --word-bits 24 --samples 0

reports 0 $notch --word-bits 24 --samples 0 <<END
$notch_in_81_taps

Additions: 64 for each sample, which saves 147
  211  with rounded coefficients, each built by itself
  104  with their repeated subexpressions merged
   64  after searching for cheaper coefficients

Widths: 24 of the processor's 24 bits are needed
  An input from -2048 to 2047 gives an output from -4908398 to 4907317.
  bits       12  13  14  15  16  17  18  19  20  21  22  23  24
  registers   1   1   2   4   6   7  26   6  13  14  14  20  49

Sweep: 0 samples of coins in 50 Hz hum
  Every output equals multiplying and summing, and no register overflowed.
END
