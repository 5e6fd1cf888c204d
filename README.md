# shiftadd

Compiles a filter for a metal detector whose processor can't multiply. Tell it which frequencies to
keep and which to suppress. It designs a finite impulse response filter, searches for cheap
coefficients, merges them into one shift-and-add graph, works out each register's width, and runs
the program on a simulated processor, over made-up coins and mains hum.

    stet build -o tmp/shiftadd
    tmp/shiftadd --suppress 0-160:50 --keep 260-1200 --suppress 1300-2000:50 --taps 101 --program tmp/coins.asm

That takes under a tenth of a second on four cores, and prints:

    Filter: 95 taps at 4000 Hz, with its output scaled by 2^13
      16 20 0 0 0 -35 -40 0 0 -24 0 0 -16 40 64 0 14 64 0 0 88 0 -120 -30 -30 -166
      -80 0 -120 0 192 16 0 320 192 -32 280 224 -280 -56 88 -704 -664 0 -1120 -1704
      1536 4144 1536 -1704 -1120 0 -664 -704 88 -56 -280 224 280 -32 192 320 0 16
      192 0 -120 0 -80 -166 -30 -30 -120 0 88 0 0 64 14 0 64 40 -16 0 0 -24 0 0 -40
      -35 0 0 0 20 16

    Response: meets the request
      band                   asked              worst         at
      suppress 0-160 Hz      below -50 dB   -51.55 dB   153.7 Hz  met
      keep 260-1200 Hz       within 0.5 dB   -0.49 dB  1200.0 Hz  met
      suppress 1300-2000 Hz  below -50 dB   -50.58 dB  1731.8 Hz  met
      elsewhere              nothing         -0.47 dB   259.8 Hz

    Additions: 73 for each sample, which saves 180
      253  with rounded coefficients, each built by itself
      123  with their repeated subexpressions merged
       73  after searching for cheaper coefficients

    Widths: 27 of the processor's 32 bits are needed
      An input from -2048 to 2047 gives an output from -42780470 to 42780460.
      bits       12  13  14  15  16  17  18  19  20  21  22  23  24  25  26  27
      registers   1   1   2   3   6   4   9  10  16  12  16  16  13   5   8  74

    Sweep: 1,000,000 samples of coins in 50 Hz hum
      Every output equals multiplying and summing, and no register overflowed.
      How much louder it gets over each coin, before and after the filter:
      coin          heard at  asked     passes    before      after
      iron slug       110 Hz  suppress      41  +0.20 dB   -0.06 dB
      copper penny    340 Hz  keep          41  +0.19 dB  +31.06 dB
      silver crown    520 Hz  keep          41  +0.16 dB  +30.15 dB
      gold ducat      780 Hz  keep          41  +0.16 dB  +29.77 dB
      nickel token   1100 Hz  keep          40  +0.16 dB  +30.26 dB
      bottle cap     1600 Hz  suppress      40  +0.20 dB   -0.03 dB

A band is `HZ` or `LOW-HIGH`, and may end with `:DB`, the ripple that's allowed (0.5) or the
suppression that's needed (40). Leave out `--taps` to have a length chosen. `--input-min` and
`--input-max` declare the input's range, `--word-bits` narrows the processor, and `--trace` saves
every sample with its output. `--help` has the rest.

It exits with 0 if the request is met, 1 if the filter falls short (you still get the program), 2
for a bad request, 3 if the filter is too wide for the processor, and 4 if output can't be written.

## The processor
A program runs from top to bottom once for each sample. Each instruction writes a register of its
own, a signed number of up to 32 bits, and the last one is the output. Only `add` and `sub` count
as additions.

| Instruction | Result |
|-|-|
| `input` | the newest sample |
| `zero` | 0 |
| `shl r4 3` | r4, shifted left by 3 |
| `add r4 r7`, `sub r4 r7` | r4 + r7, r4 - r7 |
| `delay r4` | what r4 held one sample ago, or 0 at the first |

## Speed
With the example's bands, on four busy cores with AVX-512:

| Run | Time | Memory | Before it was tuned |
|-|-|-|-|
| `--search-steps 5000000 --samples 30000000`, with the length chosen | 0.6 s | 9.8 MB | 9.6 s, 8.4 MB |
| `--taps 101 --samples 10000000`, with a trace of 113 MB | 0.19 s | 10.8 MB | 2.7 s, 6.9 MB |

The search turns most moves down from bounds on their cost and error (src/walk.stet), and the sweep
runs on all cores (src/sweep.stet). Neither changes an answer, and nor does the number of cores.

## What's proved, and what isn't
Every program goes through a checker (src/firmware.stet) before it's run or saved. It's **proved**
that for any program that the checker accepts, and for input of any length:
- The output is exactly that of multiplying and summing with the chosen coefficients.
- No input in the declared range takes any register outside its stated range or width.
- No register is wider than the processor's word.

It's also proved that no file is saved unless the filter compiled. The proofs are about the
instructions as src/program.stet defines them, and not about the simulator or the printed text.

**Checked on every run:** that the emitted program passes that checker, and that each output of the
simulator equals multiplying and summing, with no overflow. Either failing would be a panic. The
sums are compared modulo 2^32, since they're proved to fit. A shift or a delay isn't checked again
if its operand was, and it's wide enough for anything that fits the operand's width.

**Only tested:**
- that the ranges are no wider than they have to be, so a program that fits isn't refused
- the design, the search, and the frequency response, which is measured in floating point
- that sharing never costs more additions than building each coefficient by itself
- that the fast search, frequency response, scene, simulator, sweep and trace give exactly what
  plain versions do. A script also compares five whole runs with the untuned program's output. One
  path isn't tested from end to end: starting a search again after a draw that comes up less than
  once in 10^10.
- the report, the listing, the trace and the speed. A script checks these with an interpreter and a
  frequency grid of its own, at 101 taps over a million samples, and at 512 taps.
