# Notes

## Rules that must always hold
1. Run word by word, my saved program gives exactly the output of multiplying and summing with the
   coefficients in the report, from the first sample on, for every input in my declared range. No
   carry or sign is lost, and no value overflows the width that's given for it.
2. My program fits my processor. No register is wider than my word, no value takes more than
   `--words` of them, and it has no more `delay` instructions than `--memory`. A filter that doesn't
   fit is refused, and I get no program for it.
3. I never get more taps than `--taps` gave.
4. If the report says that my request is met, it's met at every point of the grid. If it isn't, I'm
   told where, and by how much.
5. The additions and the memory that the report counts are just those of my program.
6. Sharing never takes more sums than building each coefficient by itself. The saving is never below
   0, and is never measured against a filter that falls short when mine doesn't.
7. My response is never given up to fit a narrow word or a small memory, or to save additions: once
   a filter that meets the request is found, none that falls short is taken.
8. If a refusal names a word of 32 bits or fewer, the same command with that `--word-bits` gives me
   a program, and with any narrower one it's refused.
9. If my request was met, raising `--words` still meets it, and never costs more additions.
10. Giving a `--memory` that my program already fits never changes that program.
11. At any rate, the coins' table shows only the difference that the coin makes.
12. A filter of about a hundred taps compiles, and runs over a million samples, in seconds.
13. Every valid request within the limits gives a program or a refusal, never a crash, so long as
    the machine has the memory that README.md says its bands take.

## Other rules
- A kept band and a suppressed one can't overlap or touch. Bands of one kind can.
- Ripple is from 0.0001 to 20 dB either way, and suppression from 0.0001 to 200 dB.
- A gain is measured once the output is divided by the power of two that the report gives.
- Gain where no band is given is only reported, and never limited. The report's "elsewhere" row
  gives the highest such gain.
- Filters are symmetric, so their phase is linear, and an even length can't keep half the rate.
- Zeros at both ends of a filter are dropped, so it may have fewer taps than were tried.
- A length's least error is that of its design's best plain rounding, before the search. If the
  request can't be met, up to 3% more than that is allowed, to save additions.
- Registers start at 0, so every range includes 0, even if the input's doesn't. A width includes
  the sign.
- The report has its section on memory only with `--memory`. There and in a refusal, memory is
  written without commas, and as "1 word" for one.
- The coins ring at fixed frequencies, and alias if the rate is low. Only whole passes of 4,096
  samples are measured, though every sample is run and checked.
- In the coins' table, power is variance, added up over a coin's passes, and "after" allows for the
  filter's delay. If the stretch would have no power without the coin, the table says "no hum", or
  "silent" if it has none with the coin either.
- The same command always gives the same program and the same sweep, on any number of cores.
- `--program` and `--trace` can't be the same file. That's a bad request, and a file that's already
  there is left as it was.
- The trace goes to a file or to /dev/null. A pipe or a terminal is refused, with exit code 4.
- A signal that was ignored when the run started, as under `nohup`, is still ignored.
