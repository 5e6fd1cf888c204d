#!/bin/sh
# Checks the whole answer of the built program, $PROGRAM, where plain rounding may be no fair
# measure of the saving.
set -e

. "$(dirname "$0")/answers.inc"

# Plain rounding gives silence, and the search meets the request.
reports 0 --keep 1313-2000:6 --suppress 0:180 --taps 77 --samples 0 <<'END'
Filter: 3 taps at 4000 Hz, with its output scaled by 2^2
  -1 2 -1

Response: meets the request
  band               asked             worst          at
  suppress 0 Hz      below -180 dB    silent      0.0 Hz  met
  keep 1313-2000 Hz  within 6 dB    -2.66 dB   1313.0 Hz  met
  elsewhere          nothing        -2.66 dB  1312.99 Hz

Additions: 2 for each sample, which saves 0
  2  with these coefficients, each built by itself
  2  with their repeated subexpressions merged

Widths: 14 of the processor's 32 bits are needed
  An input from -2048 to 2047 gives an output from -8190 to 8190.
  bits       12  13  14
  registers   2   1   3

Sweep: 0 samples of coins in 50 Hz hum
  Every output equals multiplying and summing, and no register overflowed.
END

# The memory rules out the cheapest plain rounding.
reports 0 --keep 687-2000:2 --suppress 0-147:35 --search-steps 0 --word-bits 25 \
  --memory 8 --samples 0 <<'END'
Filter: 9 taps at 4000 Hz, with its output scaled by 2^6
  4 -5 -10 -14 49 -14 -10 -5 4

Response: meets the request
  band               asked             worst        at
  suppress 0-147 Hz  below -35 dB  -36.12 dB    0.0 Hz  met
  keep 687-2000 Hz   within 2 dB    +1.61 dB  993.8 Hz  met
  elsewhere          nothing        -1.52 dB  686.8 Hz

Additions: 11 for each sample, which saves 5
  16  with these coefficients, each built by itself
  11  with their repeated subexpressions merged

Widths: 19 of the processor's 25 bits are needed
  An input from -2048 to 2047 gives an output from -235462 to 235463.
  bits       12  13  14  15  16  17  18  19
  registers   1   1   2   2   4   2   4   9

Memory: 8 words, and the processor has 8

Sweep: 0 samples of coins in 50 Hz hum
  Every output equals multiplying and summing, and no register overflowed.
END

# So does the word.
saves 0 --keep 0-1200:3 --suppress 1600-2000:6 --word-bits 15 --samples 0
grep -qxF "Additions: 5 for each sample, which saves 0" report

# Only the rounding's merged row takes fewer sums than the program, so the three rows stay.
reports 0 --keep 0-677 --suppress 1389-2000 --word-bits 20 --search-steps 0 --samples 0 <<'END'
Filter: 13 taps at 4000 Hz, with its output scaled by 2^7
  1 3 -1 -10 1 39 63 39 1 -10 -1 3 1

Response: meets the request
  band                   asked              worst          at
  keep 0-677 Hz          within 0.5 dB   -0.21 dB    282.0 Hz  met
  suppress 1389-2000 Hz  below -40 dB   -42.14 dB   2000.0 Hz  met
  elsewhere              nothing         -0.13 dB  677.002 Hz

Additions: 16 for each sample, which saves 2
  18  with rounded coefficients, each built by itself
  13  with their repeated subexpressions merged
  16  after searching for cheaper coefficients

Widths: 20 of the processor's 20 bits are needed
  An input from -2048 to 2047 gives an output from -354282 to 354153.
  bits       12  13  14  15  16  18  19  20
  registers   2   1   4   3   5   6   2  11

Sweep: 0 samples of coins in 50 Hz hum
  Every output equals multiplying and summing, and no register overflowed.
END
