# Notes

## Rules that must always hold
1. Run word by word, my saved program gives exactly the output of multiplying and summing with the
   coefficients in the report, from the first sample on, for every input in my declared range. No
   carry or sign is lost.
2. No input in the range that I declared overflows the width given for any value.
3. No register is wider than my word, and no value takes more than `--words` of them. A filter
   that's too wide for that is refused, and I get no program for it.
4. If the report says that my request is met, it's met at every point of the grid. If it isn't, I'm
   told where, and by how much.
5. The additions that the report counts are the ones in my program, and sharing never takes more
   sums than building each coefficient by itself.
6. A filter of about a hundred taps compiles, and runs over a million samples, in seconds.
7. I never get more taps than `--taps` gave.
8. My response is never given up to fit a narrow word or a small memory, or to save additions: once
   a filter that meets the request is found, none that falls short is taken.
9. If a refusal names a word of 32 bits or fewer, the same command with that `--word-bits` gives me
   a program, and with any narrower one it's refused.
10. If my request was met, raising `--words` still meets it, and never costs more additions.
11. My saved program never has more `delay` instructions than `--memory`, and the report gives just
    the number that it has.
12. If my program already fits that memory, giving `--memory` leaves it as it was.
13. At any rate, the coins' table shows only the difference that the coin makes.
14. Every valid request within the limits gives a program or a refusal, never a crash, so long as the
    machine has the memory that README.md says its bands take.
15. The saving is never below 0, and is never measured against a filter that falls short when mine
    doesn't.

## Other rules
- A filter that falls short is still compiled, with exit code 1.
- "Keep" means a gain of 1, once the output is divided by a power of two.
- A filter has at most 512 taps. With no `--taps`, a few odd lengths up to 511 are tried,
  since a longer filter can be cheaper. They go from the shortest whose design meets the request
  before it's rounded, to a fifth longer than the shortest that has 3% of each tolerance to spare.
- With no `--taps`, if nothing at those lengths fits in one word, the spare lengths in README.md
  compete too, whatever `--words` is. A filter that rule 8 rules out doesn't count as fitting. The
  spares are tried even if all that was found falls short, since a spare may not. A spare counts
  only if it meets the request by itself.
- The spare lengths aren't tried when the usual ones fit in one word but fall short. Such a word
  gives the shortfall, even if a spare would meet the request, and a refusal may name that word.
- `--memory` is a whole number from 0 to 1000000, and without it there's no limit. A program's
  memory is one word for each `delay` in its listing. A filter that needs more is passed over, and
  the choice among the rest is the usual one, ties included.
- `--memory` has no say in which lengths are tried, which filters are found, how each is built, or
  which plain rounding is the cheapest. It never brings in the spares, and never shortens `--taps`.
- If some filters are narrow enough, but all of those need too much memory, the refusal names the
  least `--memory` that would do with this word, at any length that competed.
- Only with `--memory`, the report has a section on memory, just before the sweep's. There and in a
  refusal, memory is written without commas, and as "1 word" for one.
- Zeros at both ends of a filter are dropped, so it may have fewer taps than `--taps` gave.
- Filters are symmetric, so their phase is linear, and an even length can't keep half the rate.
- When nothing that's found at an even `--taps N` meets the request, N - 1 is tried too. If that
  meets the request, or its least error is smaller, the answer is exactly that of `--taps` N - 1,
  even if it's a refusal. Otherwise, a tie included, it's N's. The processor has no say in which.
- When nothing at `--taps N` meets the request, nor at N - 1 if N is even, the usual lengths below N
  are tried, shortest first, each by itself. They're those tried with no `--taps`, without the
  spares. At the first that meets the request, the answer is exactly that of `--taps` with that
  length, even if it's a refusal. If none does, the rule above decides. The processor has no say in
  which length answers.
- With `--words` above 1, the report and the listing have their forms for several words, even if
  every value fits in one.
- The grid has every band's edges, at least 8,192 steps from 0 to half the rate, and at least 256
  across any band that's more than one frequency.
- Gain where no band is given is only reported, and never limited. The report's "elsewhere" row
  gives the highest such gain.
- A kept band and a suppressed one can't overlap or touch. Bands of one kind can.
- Ripple is from 0.0001 to 20 dB either way, and suppression from 0.0001 to 200 dB.
- If the request can't be met, the error is shared among the bands in proportion to their
  tolerances, even if that gives silence. Up to 3% more than the least error is allowed, to save
  additions. The least error is that of the design's best plain rounding, before the search.
- If nothing that was found is both narrow enough and good enough, the filter is refused. The
  message names the narrowest word that would do with this `--words` and `--memory`, at any length
  that competed. If no word of up to 32 bits is wide enough, the one that's named takes no account
  of `--memory`.
- If every filter is too wide, and the narrowest word that holds one would then be refused for
  `--memory`, the refusal names the narrowest word that gives a program in that memory. If none of up
  to 32 bits does, it names no word, but the least memory that any of them needs: "the filter needs a
  word wider than 16 bits and at least 92 words of memory, and the processor has 80".
- Registers start at 0, so every range includes 0, even if the input's doesn't. A width includes
  the sign.
- "Saves" is measured against the coarsest plain rounding that's good enough, at the length where
  that's cheapest, with each tap built from its own signed digits. It counts sums, and not words.
  If that rounding falls short of a request that my program meets, or takes fewer sums than my
  program in its first row, it's measured against my program's own coefficients instead, and there
  are two rows.
- `--program` and `--trace` can't be the same file. That's a bad request, and a file that's already
  there is left as it was.
- After Ctrl-C, SIGTERM, SIGHUP or SIGQUIT, no hidden file stays beside the trace or the program, and
  an unfinished one leaves an earlier one as it was. The run ends by that signal, prints nothing
  more, and takes about a second at most, at any stage, plus the time to free a trace of several
  gigabytes. A signal that was ignored when the run started, as under `nohup`, is still ignored.
- The trace goes to a file or to /dev/null. A pipe or a terminal is refused, with exit code 4.
- The same command always gives the same program and the same sweep.
- The coins ring at fixed frequencies, and alias if the rate is low. Only whole passes of 4,096
  samples are measured, though every sample is run and checked.
- In the coins' table, power is variance, added up over a coin's passes, and "after" allows for the
  filter's delay. If the stretch would have no power without the coin, the table says "no hum", or
  "silent" if it has none with the coin either.
