#!/bin/sh
# Checks the whole answer of the built program, $PROGRAM, where the processor's memory is limited.
set -e

. "$(dirname "$0")/answers.inc"
. "$(dirname "$0")/requests.inc"

# The cheapest filter needs too much memory, so a dearer one is chosen.
reports 0 $notch --word-bits 8 --words 4 --samples 30000 --memory 160 <<END
$notch_in_43_taps

Additions: 191 for each sample, counting each word
Sums: 56 for each sample, which saves 136
  192  with rounded coefficients, each built by itself
   71  with their repeated subexpressions merged
   56  after searching for cheaper coefficients

Widths: 27 bits are needed, in 4 words of 8
  An input from -2048 to 2047 gives an output from -36486060 to 36478650.
  bits    12  14  15  16  17  18  19  20  21  22  23  24  25  26  27
  values   1   2   2   2   3   6   8   4  12   8   6  18   9  28  15

Memory: 151 words, and the processor has 160

Sweep: 30,000 samples of coins in 50 Hz hum
  Every output equals multiplying and summing, and no register overflowed.
  How much louder it gets over each coin, before and after the filter:
  coin          heard at  asked    passes    before     after
  iron slug       110 Hz  keep          2  +0.25 dB  +0.32 dB
  copper penny    340 Hz  nothing       1  +0.11 dB  +0.03 dB
  silver crown    520 Hz  keep          1  +0.24 dB  +0.24 dB
  gold ducat      780 Hz  keep          1  +0.28 dB  +0.36 dB
  nickel token   1100 Hz  keep          1  +0.24 dB  +0.27 dB
  bottle cap     1600 Hz  keep          1  +0.30 dB  +0.30 dB
END

# It just fits.
reports 0 $notch --word-bits 8 --words 4 --samples 0 --memory 240 <<END
$notch_in_81_taps

Additions: 186 for each sample, counting each word
Sums: 64 for each sample, which saves 147
  211  with rounded coefficients, each built by itself
  104  with their repeated subexpressions merged
   64  after searching for cheaper coefficients

Widths: 24 bits are needed, in 3 words of 8
  An input from -2048 to 2047 gives an output from -4908398 to 4907317.
  bits    12  13  14  15  16  17  18  19  20  21  22  23  24
  values   1   1   2   4   6   7  26   6  13  14  14  20  49

Memory: 240 words, and the processor has 240

Sweep: 0 samples of coins in 50 Hz hum
  Every output equals multiplying and summing, and no register overflowed.
END

refuses "151 words of memory, and the processor has 150" $notch --word-bits 8 --words 4 --memory 150

# Each value is one word.
reports 0 $coins --samples 30000 --memory 75 <<'END'
Filter: 73 taps at 4000 Hz, with its output scaled by 2^15
  -256 -304 128 336 48 128 408 83 -112 224 0 -448 -87 -56 -672 -384 96 -384 -192
  608 140 48 1216 816 -64 1088 896 -1088 -260 336 -2784 -2656 0 -4480 -6856 6144
  16640 6144 -6856 -4480 0 -2656 -2784 336 -260 -1088 896 1088 -64 816 1216 48
  140 608 -192 -384 96 -384 -672 -56 -87 -448 0 224 -112 83 408 128 48 336 128
  -304 -256

Response: meets the request
  band                   asked              worst         at
  suppress 0-160 Hz      below -50 dB   -50.14 dB   160.0 Hz  met
  keep 260-1200 Hz       within 0.5 dB   -0.49 dB  1123.8 Hz  met
  suppress 1300-2000 Hz  below -50 dB   -50.10 dB  1382.5 Hz  met
  elsewhere              nothing         -0.43 dB  1200.2 Hz

Additions: 80 for each sample, which saves 151
  231  with rounded coefficients, each built by itself
  106  with their repeated subexpressions merged
   80  after searching for cheaper coefficients

Widths: 29 of the processor's 32 bits are needed
  An input from -2048 to 2047 gives an output from -172587850 to 172587890.
  bits       12  13  14  15  16  17  18  19  20  21  22  23  24  25  26  27  28  29
  registers   1   1   2   2   1   6   6   6   5   6  12  15  14  19  15   5   8  65

Memory: 72 words, and the processor has 75

Sweep: 30,000 samples of coins in 50 Hz hum
  Every output equals multiplying and summing, and no register overflowed.
  How much louder it gets over each coin, before and after the filter:
  coin          heard at  asked     passes    before      after
  iron slug       110 Hz  suppress       2  +0.25 dB   +0.03 dB
  copper penny    340 Hz  keep           1  +0.11 dB  +28.44 dB
  silver crown    520 Hz  keep           1  +0.24 dB  +32.21 dB
  gold ducat      780 Hz  keep           1  +0.28 dB  +32.20 dB
  nickel token   1100 Hz  keep           1  +0.24 dB  +32.02 dB
  bottle cap     1600 Hz  suppress       1  +0.30 dB   +0.05 dB
END

# --taps is never shortened to fit.
refuses "92 words of memory, and the processor has 80" $coins --taps 101 --memory 80

# A shortfall is still compiled.
reports 1 $low_pass --taps 9 --input-min=0 --input-max=255 \
  --word-bits 8 --words 3 --samples 0 --memory 2048 <<END
$low_pass_in_9_taps

Additions: 32 for each sample, counting each word
Sums: 13 for each sample, which saves 10
  23  with rounded coefficients, each built by itself
  13  with their repeated subexpressions merged
  13  after searching for cheaper coefficients

Widths: 19 bits are needed, in 3 words of 8
  An input from 0 to 255 gives an output from -9180 to 161670.
  bits    9  11  12  13  14  15  16  17  18  19
  values  1   1   2   2   7   1   3   4   2   7

Memory: 21 words, and the processor has 2048

Sweep: 0 samples of coins in 50 Hz hum
  Every output equals multiplying and summing, and no register overflowed.
END

# One tap needs no memory.
reports 0 --keep 0-2000 --samples 0 --memory 0 <<'END'
Filter: 1 tap at 4000 Hz, with its output scaled by 2^0
  1

Response: meets the request
  band            asked            worst      at
  keep 0-2000 Hz  within 0.5 dB  0.00 dB  0.0 Hz  met

Additions: 0 for each sample, which saves 0
  0  with rounded coefficients, each built by itself
  0  with their repeated subexpressions merged
  0  after searching for cheaper coefficients

Widths: 12 of the processor's 32 bits are needed
  An input from -2048 to 2047 gives an output from -2048 to 2047.
  bits       12
  registers   1

Memory: 0 words, and the processor has 0

Sweep: 0 samples of coins in 50 Hz hum
  Every output equals multiplying and summing, and no register overflowed.
END

reports 2 --keep 0-400 --memory=-1 < /dev/null
contains message --memory

# A spare of 81 taps fits in 24 bits, and the 43 taps that need less memory take 27.
refuses "24 bits, and the processor has 16" $notch --word-bits 16 --memory 80 --samples 0
refuses "27 bits, and the processor has 16" $notch --word-bits 16 --memory 79
refuses "80 words of memory, and the processor has 79" $notch --word-bits 26 --memory 79 --samples 0
saves 0 $notch --word-bits 27 --memory 79 --samples 0
contains report "Filter: 43 taps"
refuses "a word wider than 16 bits and at least 42 words of memory, and the processor has 41" \
  $notch --word-bits 16 --memory 41

# The usual lengths fall short in 30 bits, where the spares aren't tried.
refuses "30 bits, and the processor has 29" $deep --word-bits 29 --memory 8 --samples 0
saves 1 $deep --word-bits 30 --memory 8 --samples 0
