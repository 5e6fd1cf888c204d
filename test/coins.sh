#!/bin/sh
# Checks the coins' table, with the rest of the report of the built program, $PROGRAM.
set -e

. "$(dirname "$0")/answers.inc"

# At this rate and the next, a coin's stretch doesn't hold whole cycles of the hum. Every coin still
# makes it a little louder.
reports 0 --rate 32768 --keep 0-16384 <<'END'
Filter: 1 tap at 32768 Hz, with its output scaled by 2^0
  1

Response: meets the request
  band             asked            worst      at
  keep 0-16384 Hz  within 0.5 dB  0.00 dB  0.0 Hz  met

Additions: 0 for each sample, which saves 0
  0  with rounded coefficients, each built by itself
  0  with their repeated subexpressions merged
  0  after searching for cheaper coefficients

Widths: 12 of the processor's 32 bits are needed
  An input from -2048 to 2047 gives an output from -2048 to 2047.
  bits       12
  registers   1

Sweep: 1,000,000 samples of coins in 50 Hz hum
  Every output equals multiplying and summing, and no register overflowed.
  How much louder it gets over each coin, before and after the filter:
  coin          heard at  asked  passes    before     after
  iron slug       110 Hz  keep       41  +0.19 dB  +0.19 dB
  copper penny    340 Hz  keep       41  +0.18 dB  +0.18 dB
  silver crown    520 Hz  keep       41  +0.18 dB  +0.18 dB
  gold ducat      780 Hz  keep       41  +0.16 dB  +0.16 dB
  nickel token   1100 Hz  keep       40  +0.17 dB  +0.17 dB
  bottle cap     1600 Hz  keep       40  +0.19 dB  +0.19 dB
END

# A coin that's suppressed makes no difference.
reports 0 --rate 48000 --samples 25000 --keep 0-200 --suppress 700-24000:60 <<'END'
Filter: 241 taps at 48000 Hz, with its output scaled by 2^18
  -32 -48 -52 -55 -48 -62 -64 -64 -70 -80 -96 -96 -104 -112 -128 -128 -144 -160
  -160 -172 -192 -200 -192 -212 -224 -224 -248 -256 -256 -268 -280 -288 -288
  -296 -304 -304 -296 -304 -320 -320 -296 -304 -304 -284 -280 -256 -256 -248
  -224 -208 -192 -160 -136 -104 -70 -56 0 32 64 128 154 212 256 320 384 424 512
  560 640 704 768 840 932 1004 1072 1184 1250 1328 1435 1536 1600 1696 1792 1888
  1984 2080 2176 2272 2368 2464 2560 2656 2752 2816 2928 3008 3112 3200 3264
  3360 3428 3520 3584 3664 3728 3776 3856 3908 3968 4016 4064 4096 4160 4160
  4208 4224 4256 4256 4288 4288 4288 4288 4288 4256 4256 4224 4208 4160 4160
  4096 4064 4016 3968 3908 3856 3776 3728 3664 3584 3520 3428 3360 3264 3200
  3112 3008 2928 2816 2752 2656 2560 2464 2368 2272 2176 2080 1984 1888 1792
  1696 1600 1536 1435 1328 1250 1184 1072 1004 932 840 768 704 640 560 512 424
  384 320 256 212 154 128 64 32 0 -56 -70 -104 -136 -160 -192 -208 -224 -248
  -256 -256 -280 -284 -304 -304 -296 -320 -320 -304 -296 -304 -304 -296 -288
  -288 -280 -268 -256 -256 -248 -224 -224 -212 -192 -200 -192 -172 -160 -160
  -144 -128 -128 -112 -104 -96 -96 -80 -70 -64 -64 -62 -48 -55 -52 -48 -32

Response: meets the request
  band                   asked              worst          at
  keep 0-200 Hz          within 0.5 dB   -0.40 dB    200.0 Hz  met
  suppress 700-24000 Hz  below -60 dB   -60.19 dB  15452.2 Hz  met
  elsewhere              nothing         -0.43 dB    202.1 Hz

Additions: 276 for each sample, which saves 430
  706  with rounded coefficients, each built by itself
  335  with their repeated subexpressions merged
  276  after searching for cheaper coefficients

Widths: 31 of the processor's 32 bits are needed
  An input from -2048 to 2047 gives an output from -646458822 to 646185258.
  bits       12  13  14  15  16  17  18  19  20  21  22  23  24  25  26  27  28  29  30   31
  registers   1   1   2   4   6   8  17  17  25  20  22  24  45  33  55  24  26  36  68  184

Sweep: 25,000 samples of coins in 50 Hz hum
  Every output equals multiplying and summing, and no register overflowed.
  How much louder it gets over each coin, before and after the filter:
  coin          heard at  asked     passes    before     after
  iron slug       110 Hz  keep           1  -0.20 dB  -0.20 dB
  copper penny    340 Hz  nothing        1  +0.11 dB  +0.04 dB
  silver crown    520 Hz  nothing        1  +0.25 dB  +0.01 dB
  gold ducat      780 Hz  suppress       1  +0.25 dB   0.00 dB
  nickel token   1100 Hz  suppress       1  +0.30 dB   0.00 dB
  bottle cap     1600 Hz  suppress       1  +0.27 dB   0.00 dB
END

# At a low rate, a coin above half of it is heard lower.
reports 0 --rate 1000 --mains 60 --suppress 0-190:30 --keep 300-500 --samples 25000 <<'END'
Filter: 15 taps at 1000 Hz, with its output scaled by 2^7
  2 0 -5 0 12 0 -40 64 -40 0 12 0 -5 0 2

Response: meets the request
  band               asked              worst         at
  suppress 0-190 Hz  below -30 dB   -32.59 dB  165.65 Hz  met
  keep 300-500 Hz    within 0.5 dB   -0.46 dB   300.0 Hz  met
  elsewhere          nothing         -0.46 dB  299.99 Hz

Additions: 10 for each sample, which saves 11
  21  with rounded coefficients, each built by itself
  14  with their repeated subexpressions merged
  10  after searching for cheaper coefficients

Widths: 20 of the processor's 32 bits are needed
  An input from -2048 to 2047 gives an output from -372646 to 372644.
  bits       12  13  14  15  16  17  18  19  20
  registers   1   3   2   4   1   3   4   2  10

Sweep: 25,000 samples of coins in 60 Hz hum
  Every output equals multiplying and summing, and no register overflowed.
  How much louder it gets over each coin, before and after the filter:
  coin          heard at  asked     passes    before      after
  iron slug       110 Hz  suppress       1  +0.20 dB   +0.10 dB
  copper penny    340 Hz  keep           1  +0.11 dB  +26.21 dB
  silver crown    480 Hz  keep           1  +0.24 dB  +29.35 dB
  gold ducat      220 Hz  nothing        1  +0.28 dB  +15.46 dB
  nickel token    100 Hz  suppress       1  +0.24 dB   +0.08 dB
  bottle cap      400 Hz  keep           1  +0.30 dB  +30.20 dB
END

# At this one, the hum is a steady offset.
reports 0 --rate 50 --keep 0-25 --input-min=-8 --input-max=7 --samples 25000 <<'END'
Filter: 1 tap at 50 Hz, with its output scaled by 2^0
  1

Response: meets the request
  band          asked            worst      at
  keep 0-25 Hz  within 0.5 dB  0.00 dB  0.0 Hz  met

Additions: 0 for each sample, which saves 0
  0  with rounded coefficients, each built by itself
  0  with their repeated subexpressions merged
  0  after searching for cheaper coefficients

Widths: 4 of the processor's 32 bits are needed
  An input from -8 to 7 gives an output from -8 to 7.
  bits       4
  registers  1

Sweep: 25,000 samples of coins in 50 Hz hum
  Every output equals multiplying and summing, and no register overflowed.
  How much louder it gets over each coin, before and after the filter:
  coin          heard at  asked  passes  before   after
  iron slug        10 Hz  keep        1  no hum  no hum
  copper penny     10 Hz  keep        1  no hum  no hum
  silver crown     20 Hz  keep        1  no hum  no hum
  gold ducat       20 Hz  keep        1  no hum  no hum
  nickel token      0 Hz  keep        1  no hum  no hum
  bottle cap        0 Hz  keep        1  no hum  no hum
END

# A request that's far out of reach gives silence, with or without a coin.
reports 1 --keep 0-400 --suppress 450-2000:100 --taps 21 --samples 9000 <<'END'
Filter: 1 tap at 4000 Hz, with its output scaled by 2^0
  0

Response: FALLS SHORT of the request
  band                  asked           worst        at
  keep 0-400 Hz         within 0.5 dB  silent    0.0 Hz  SHORT altogether
  suppress 450-2000 Hz  below -100 dB  silent  450.0 Hz  met
  elsewhere             nothing        silent  400.1 Hz

Additions: 0 for each sample, which saves 0
  0  with rounded coefficients, each built by itself
  0  with their repeated subexpressions merged
  0  after searching for cheaper coefficients

Widths: 1 of the processor's 32 bits are needed
  An input from -2048 to 2047 gives an output from 0 to 0.
  bits       1
  registers  1

Sweep: 9,000 samples of coins in 50 Hz hum
  Every output equals multiplying and summing, and no register overflowed.
  How much louder it gets over each coin, before and after the filter:
  coin          heard at  asked  passes    before   after
  iron slug       110 Hz  keep        1  +0.20 dB  silent
  copper penny    340 Hz  keep        1  +0.11 dB  silent
END
