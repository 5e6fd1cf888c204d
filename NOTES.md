# Notes

## Open questions
- The spec doesn't say whether a filter that falls short of the request should still be compiled.
  Since the report "shows any shortfall", it is, and the exit code is 1.
- The spec doesn't say what gain "keep" means. Here it's 1, once the output is divided by a power
  of two. Letting the gain float would save a few more additions, but the firmware would then need
  a multiplication to undo it.

## Rules that must always hold
1. My program gives exactly the output of multiplying and summing with the coefficients in the
   report, from the first sample on.
2. No input in the range that I declared overflows the width given for any register.
3. A filter that's too wide for my processor is refused, and I get no program for it.
4. If the report says that my request is met, it's met at every point of the grid. If it isn't, I'm
   told where, and by how much.
5. The additions that the report counts are the ones in my program, and sharing never costs more
   than building each coefficient by itself.
6. A filter of about a hundred taps compiles, and runs over a million samples, in seconds.
