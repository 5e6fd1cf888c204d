#!/bin/sh
# Checks the whole answer of the built program, $PROGRAM, where a value may take several words.
set -e

. "$(dirname "$0")/answers.inc"
. "$(dirname "$0")/requests.inc"

# Two words of 16 bits.
reports 0 $coins --word-bits 16 --words 2 <<'END'
Filter: 93 taps at 4000 Hz, with its output scaled by 2^12
  4 0 0 0 -8 -12 0 0 -9 0 0 -10 10 20 0 20 45 0 -15 32 0 -60 -10 0 -80 -54 0 -52
  -10 96 24 0 144 104 0 132 96 -142 -24 45 -360 -340 0 -568 -864 784 2112 784
  -864 -568 0 -340 -360 45 -24 -142 96 132 0 104 144 0 24 96 -10 -52 0 -54 -80 0
  -10 -60 0 32 -15 0 45 20 0 20 10 -10 0 0 -9 0 0 -12 -8 0 0 0 4

Response: meets the request
  band                   asked              worst         at
  suppress 0-160 Hz      below -50 dB   -50.66 dB     0.0 Hz  met
  keep 260-1200 Hz       within 0.5 dB   +0.49 dB  1045.5 Hz  met
  suppress 1300-2000 Hz  below -50 dB   -50.10 dB  1469.1 Hz  met
  elsewhere              nothing         -0.38 dB   259.8 Hz

Additions: 140 for each sample, counting each word
Sums: 73 for each sample, which saves 188
  261  with rounded coefficients, each built by itself
  120  with their repeated subexpressions merged
   73  after searching for cheaper coefficients

Widths: 26 bits are needed, in 2 words of 16
  An input from -2048 to 2047 gives an output from -21416844 to 21416856.
  bits    12  13  14  15  16  17  18  19  20  21  22  23  24  25  26
  values   1   1   6   2   7   9  15  11  16  11  15  13   5   8  72

Sweep: 1,000,000 samples of coins in 50 Hz hum
  Every output equals multiplying and summing, and no register overflowed.
  How much louder it gets over each coin, before and after the filter:
  coin          heard at  asked     passes    before      after
  iron slug       110 Hz  suppress      41  +0.20 dB   +0.02 dB
  copper penny    340 Hz  keep          41  +0.19 dB  +30.87 dB
  silver crown    520 Hz  keep          41  +0.16 dB  +30.33 dB
  gold ducat      780 Hz  keep          41  +0.16 dB  +29.71 dB
  nickel token   1100 Hz  keep          40  +0.16 dB  +29.88 dB
  bottle cap     1600 Hz  suppress      40  +0.20 dB   +0.02 dB
END

# Four of 8.
reports 0 $notch --taps 43 --word-bits 8 --words 4 --samples 30000 <<END
$notch_in_43_taps

Additions: 191 for each sample, counting each word
Sums: 56 for each sample, which saves 136
  192  with rounded coefficients, each built by itself
   71  with their repeated subexpressions merged
   56  after searching for cheaper coefficients

Widths: 27 bits are needed, in 4 words of 8
  An input from -2048 to 2047 gives an output from -36486060 to 36478650.
  bits    12  14  15  16  17  18  19  20  21  22  23  24  25  26  27
  values   1   2   2   2   3   6   8   4  12   8   6  18   9  28  15

Sweep: 30,000 samples of coins in 50 Hz hum
  Every output equals multiplying and summing, and no register overflowed.
  How much louder it gets over each coin, before and after the filter:
  coin          heard at  asked    passes    before     after
  iron slug       110 Hz  keep          2  +0.25 dB  +0.32 dB
  copper penny    340 Hz  nothing       1  +0.11 dB  +0.03 dB
  silver crown    520 Hz  keep          1  +0.24 dB  +0.24 dB
  gold ducat      780 Hz  keep          1  +0.28 dB  +0.36 dB
  nickel token   1100 Hz  keep          1  +0.24 dB  +0.27 dB
  bottle cap     1600 Hz  keep          1  +0.30 dB  +0.30 dB
END

# A spare length wins, and needs only one word.
reports 0 $notch --word-bits 24 --words 2 --samples 0 <<END
$notch_in_81_taps

Additions: 64 for each sample, counting each word
Sums: 64 for each sample, which saves 147
  211  with rounded coefficients, each built by itself
  104  with their repeated subexpressions merged
   64  after searching for cheaper coefficients

Widths: 24 bits are needed, in 1 word of 24
  An input from -2048 to 2047 gives an output from -4908398 to 4907317.
  bits    12  13  14  15  16  17  18  19  20  21  22  23  24
  values   1   1   2   4   6   7  26   6  13  14  14  20  49

Sweep: 0 samples of coins in 50 Hz hum
  Every output equals multiplying and summing, and no register overflowed.
END

# A shortfall is still compiled.
reports 1 $low_pass --taps 9 --input-min=0 --input-max=255 \
  --word-bits 8 --words 3 --samples 30000 <<END
$low_pass_in_9_taps

Additions: 32 for each sample, counting each word
Sums: 13 for each sample, which saves 10
  23  with rounded coefficients, each built by itself
  13  with their repeated subexpressions merged
  13  after searching for cheaper coefficients

Widths: 19 bits are needed, in 3 words of 8
  An input from 0 to 255 gives an output from -9180 to 161670.
  bits    9  11  12  13  14  15  16  17  18  19
  values  1   1   2   2   7   1   3   4   2   7

Sweep: 30,000 samples of coins in 50 Hz hum
  Every output equals multiplying and summing, and no register overflowed.
  How much louder it gets over each coin, before and after the filter:
  coin          heard at  asked     passes    before     after
  iron slug       110 Hz  keep           2  +0.25 dB  +0.24 dB
  copper penny    340 Hz  keep           1  +0.12 dB  +0.07 dB
  silver crown    520 Hz  nothing        1  +0.24 dB  +0.07 dB
  gold ducat      780 Hz  nothing        1  +0.28 dB   0.00 dB
  nickel token   1100 Hz  suppress       1  +0.24 dB   0.00 dB
  bottle cap     1600 Hz  suppress       1  +0.30 dB   0.00 dB
END

# Values may pass 32 bits.
reports 0 --keep 0-400 --suppress 1000-2000:30 --taps 11 --input-min=-2147483648 \
  --input-max=2147483647 --words 2 --samples 4000 <<'END'
Filter: 11 taps at 4000 Hz, with its output scaled by 2^9
  -11 -22 0 64 144 176 144 64 0 -22 -11

Response: meets the request
  band                   asked              worst         at
  keep 0-400 Hz          within 0.5 dB   +0.48 dB   239.2 Hz  met
  suppress 1000-2000 Hz  below -30 dB   -33.15 dB  1123.8 Hz  met
  elsewhere              nothing         -0.10 dB   400.1 Hz

Additions: 20 for each sample, counting each word
Sums: 10 for each sample, which saves 10
  20  with rounded coefficients, each built by itself
  12  with their repeated subexpressions merged
  10  after searching for cheaper coefficients

Widths: 42 bits are needed, in 2 words of 32
  An input from -2147483648 to 2147483647 gives an output from -1413044240318 to 1413044239792.
  bits    32  33  35  36  37  38  39  40  41  42
  values   1   1   1   3   1   4   2   4   2   8

Sweep: 4,000 samples of coins in 50 Hz hum
  Every output equals multiplying and summing, and no register overflowed.
END

refuses "9 bits in each of 3 words, and the processor has 8" \
  $coins --taps 101 --word-bits 8 --words 3

reports 2 --keep 0-400 --words 9 < /dev/null
contains message --words

# In two words, the spare that meets the request is taken.
saves 0 $deep --word-bits 16 --words 2 --samples 0
refuses "16 bits in each of 2 words, and the processor has 15" \
  $deep --word-bits 15 --words 2 --samples 0

# A word of 30 bits gives a program without trying the spares, so that's the one to name.
refuses "30 bits, and the processor has 29" $deep --word-bits 29 --samples 0
saves 1 $deep --word-bits 30 --samples 0
