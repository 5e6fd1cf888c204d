# Notes

## Open questions
- Should a filter that meets the request always beat a cheaper or narrower one that doesn't? It
  needn't when plain rounding just misses, and only the search meets the request.
  `--keep 0-500 --suppress 700:30.5 --taps 9` is met in 21 bits, but with `--word-bits 20` it falls
  short and isn't refused, against the spirit of rule 8. It can go the other way too, and if that
  happened at a spare length, a refusal would name a word narrower than the one given. Mending it
  would change the answers of some odd lengths.

## Rules that must always hold
1. My program gives exactly the output of multiplying and summing with the coefficients in the
   report, from the first sample on.
2. No input in the range that I declared overflows the width given for any register.
3. A filter that's too wide for my processor is refused, and I get no program for it.
4. If the report says that my request is met, it's met at every point of the grid. If it isn't, I'm
   told where, and by how much.
5. The additions that the report counts are the ones in my program, and sharing never costs more
   than building each coefficient by itself.
6. A filter of about a hundred taps compiles, and runs over a million samples, in seconds.
7. I never get more taps than `--taps` gave.
8. My response is never given up to fit a narrow word: a length that falls short is never taken
   because one that meets the request is too wide.
9. If a refusal names a word of 32 bits or fewer, the same command with that `--word-bits` gives me
   a program, and with any narrower one it's refused.

## Other rules
- A filter that falls short is still compiled, with exit code 1.
- "Keep" means a gain of 1, once the output is divided by a power of two.
- The processor has memory for 512 taps. With no `--taps`, a few odd lengths up to 511 are tried,
  since a longer filter can be cheaper. They go from the shortest whose design meets the request
  before it's rounded, to a fifth longer than the shortest that has 3% of each tolerance to spare.
- With no `--taps`, if nothing at those lengths fits the word, the spare lengths in README.md are
  tried before a refusal. That's so even if all that was found falls short, since a spare may not.
 ends of a filter are dropped, so it may have fewer taps than `--taps` gave.
- Filters are symmetric, so their phase is linear, and an even length can't keep half the rate.
- When an even `--taps N` falls short, N - 1 is tried too. If that meets the request, or its least
  error is smaller, the answer is exactly that of `--taps` N - 1, even if it's a refusal. Otherwise,
  a tie included, it's N's.
- A length that only the search gets to meet the request may do so in some words and not in others.
  Rules 8 and 9 come first there. If N meets it in a wider word, N's refusal stands, and its
  shortfall gives way only to a program that meets it. If either length meets it in a narrower word,
  its shortfall is given in place of the other's refusal.
- The grid has every band's edges, at least 8,192 steps from 0 to half the rate, and at least 256
  across any band that's more than one frequency.
- Gain where no band is given is only reported, and never limited. The report's "elsewhere" row
  gives the highest such gain.
- A kept band and a suppressed one can't overlap or touch. Bands of one kind can.
- Ripple is from 0.0001 to 20 dB either way, and suppression from 0.0001 to 200 dB.
- If the request can't be met, the error is shared among the bands in proportion to their
  tolerances, even if that gives silence. Up to 3% more than the least error is allowed, to save
  additions. The least error is that of the design's best plain rounding, before the search.
- If nothing that was found both fits and is good enough, the filter is refused. The message names
  the narrowest word that would do at any length that was tried. At a spare length, a word would do
  only if it gives exit code 0.
- Registers start at 0, so every range includes 0, even if the input's doesn't. A width includes
  the sign.
- "Saves" is measured against the coarsest plain rounding that's good enough, at the length where
  that's cheapest, with each tap built from its own signed digits.
- `--program` and `--trace` can't be the same file. That's a bad request, and a file that's already
  there is left as it was.
- The trace goes to a file or to /dev/null. A pipe or a terminal is refused, with exit code 4.
- The same command always gives the same program and the same sweep.
- The coins ring at fixed frequencies, and alias if the rate is low. Only whole passes of 4,096
  samples are measured, though every sample is run and checked.
