# Notes

## Open questions
- The spec doesn't say whether a filter that falls short of the request should still be compiled.
  Since the report "shows any shortfall", it is, and the exit code is 1.
- The spec doesn't say what gain "keep" means. Here it's 1, once the output is divided by a power
  of two. Letting the gain float would save a few more additions, but the firmware would then need
  a multiplication to undo it.
- Should other lengths be tried before a filter is refused as too wide? Here the lengths don't
  depend on the word. So `--keep 0-970 --suppress 999.9-1000.1:100 --keep 1030-2000` is refused as
  needing 33 bits, though `--taps 321` meets it in 28. Trying more would make a refusal slower.
- Which band should give way when a request is far out of reach? Here they share the error, so the
  best filter can be silence: `--keep 0-400 --suppress 450-2000:100 --taps 21` gives a program that
  only outputs 0, with "SHORT altogether" and exit code 1. The kept bands could come first instead.
- Should the gain be limited where no band is given? Here it's only reported, so
  `--keep 300-400 --suppress 450-480:60` is met with 14 dB of gain at 552 Hz. A limit would cost
  taps.

## Rules that must always hold
1. My program gives exactly the output of multiplying and summing with the coefficients in the
   report, from the first sample on.
2. No input in the range that I declared overflows the width given for any register.
3. A filter that's too wide for my processor is refused, and I get no program for it.
4. If the report says that my request is met, it's met at every point of the grid. If it isn't, I'm
   told where, and by how much.
5. The additions that the report counts are the ones in my program, and sharing never costs more
   than building each coefficient by itself.
6. A filter of about a hundred taps compiles, and runs over a million samples, in seconds.

## Other rules
- The processor has memory for 512 taps. With no `--taps`, a few odd lengths up to 511 are tried,
  since a longer filter can be cheaper. They go from the shortest whose design meets the request
  before it's rounded, to a fifth longer than the shortest that has 3% of each tolerance to spare.
- Zeros at both ends of a filter are dropped, so it may have fewer taps than `--taps` gave.
- Filters are symmetric, so their phase is linear, and an even `--taps` can't keep half the rate.
- The grid has every band's edges, at least 8,192 steps from 0 to half the rate, and at least 256
  across any band that's more than one frequency.
- Nothing is promised for a frequency that no band mentions. It may be amplified, and the report's
  "elsewhere" row gives the highest such gain.
- A kept band and a suppressed one can't overlap or touch. Bands of one kind can.
- Ripple is from 0.0001 to 20 dB either way, and suppression from 0.0001 to 200 dB.
- If the request can't be met, the error is shared among the bands in proportion to their
  tolerances, and up to 3% more than the least that was found is allowed, to save additions.
- The response is never given up to fit a narrow word. If nothing that was found both fits and is
  good enough, the filter is refused, and the message names the narrowest word that would do.
- Registers start at 0, so every range includes 0, even if the input's doesn't. A width includes
  the sign.
- "Saves" is measured against the coarsest plain rounding that's good enough, at the length where
  that's cheapest, with each tap built from its own signed digits.
- `--program` and `--trace` can't be the same file. That's a bad request, and a file that's already
  there is left as it was.
- The trace goes to a file or to /dev/null. A pipe or a terminal is refused, with exit code 4.
- The same command always gives the same program and the same sweep.
- The coins ring at fixed frequencies, and alias if the rate is low. Only whole passes of 4,096
  samples are measured, though every sample is run and checked.
