# shiftadd

shiftadd compiles a filter for a metal detector whose processor can shift, add and subtract, but
can't multiply. You tell it which frequencies to keep and which to suppress. It designs a finite
impulse response filter, and turns that into a program with as few additions as it can find. It
works out how many bits each value needs, and then runs the program on a simulated processor, over
made-up coins and mains hum.

## Compiling a filter
These commands build shiftadd, and compile a filter that keeps 260 to 1200 Hz and cuts the
frequencies on either side by 50 dB:

    stet build -o tmp/shiftadd
    tmp/shiftadd --suppress 0-160:50 --keep 260-1200 --suppress 1300-2000:50 --taps 101 --program tmp/coins.asm

The second saves the program's listing in tmp/coins.asm, and prints this report:

    Filter: 95 taps at 4000 Hz, with its output scaled by 2^13
      16 20 0 0 0 -35 -40 0 0 -24 0 0 -16 40 64 0 14 64 0 0 88 0 -120 -30 -30 -166
      -80 0 -120 0 192 16 0 320 192 -32 280 224 -280 -56 88 -704 -664 0 -1120 -1704
      1536 4144 1536 -1704 -1120 0 -664 -704 88 -56 -280 224 280 -32 192 320 0 16
      192 0 -120 0 -80 -166 -30 -30 -120 0 88 0 0 64 14 0 64 40 -16 0 0 -24 0 0 -40
      -35 0 0 0 20 16

    Response: meets the request
      band                   asked              worst         at
      suppress 0-160 Hz      below -50 dB   -51.55 dB   153.7 Hz  met
      keep 260-1200 Hz       within 0.5 dB   -0.49 dB  1200.0 Hz  met
      suppress 1300-2000 Hz  below -50 dB   -50.58 dB  1731.8 Hz  met
      elsewhere              nothing         -0.47 dB   259.8 Hz

    Additions: 73 for each sample, which saves 180
      253  with rounded coefficients, each built by itself
      123  with their repeated subexpressions merged
       73  after searching for cheaper coefficients

    Widths: 27 of the processor's 32 bits are needed
      An input from -2048 to 2047 gives an output from -42780470 to 42780460.
      bits       12  13  14  15  16  17  18  19  20  21  22  23  24  25  26  27
      registers   1   1   2   3   6   4   9  10  16  12  16  16  13   5   8  74

    Sweep: 1,000,000 samples of coins in 50 Hz hum
      Every output equals multiplying and summing, and no register overflowed.
      How much louder it gets over each coin, before and after the filter:
      coin          heard at  asked     passes    before      after
      iron slug       110 Hz  suppress      41  +0.20 dB   +0.01 dB
      copper penny    340 Hz  keep          41  +0.19 dB  +31.07 dB
      silver crown    520 Hz  keep          41  +0.16 dB  +30.11 dB
      gold ducat      780 Hz  keep          41  +0.16 dB  +29.78 dB
      nickel token   1100 Hz  keep          40  +0.16 dB  +30.25 dB
      bottle cap     1600 Hz  suppress      40  +0.20 dB   +0.02 dB

The report gives the filter's coefficients, how well it meets each band, what it costs, and how wide
its values get. The last part is the sweep, which is the run on the simulated processor. Here the
four coins in the kept band are lost in the hum before the filter, and stand out by 30 dB after it.

You write a band as `HZ` or `LOW-HIGH`, and may end it with `:DB`. For `--keep`, that's how far the
gain may stray from 1, and it's 0.5 dB if you leave it out. For `--suppress`, it's the least cut
that will do, and it's 40 dB. These are the other main options, and `--help` has the rest.

| Option | What it does |
|-|-|
| `--rate HZ` | It gives the number of samples in a second, which is 4000 if you leave it out. |
| `--taps N` | It sets the filter's greatest length, up to 512. Without it, a length is chosen. |
| `--input-min N`, `--input-max N` | They declare the input's range, in place of -2048 to 2047. |
| `--word-bits N` | It narrows the processor's word from 32 bits. |
| `--words N` | It lets one value span up to N words, from 1 to 8. |
| `--memory N` | It limits the words that are kept between samples, from 0 to 1000000. |
| `--trace FILE` | It saves each of the sweep's samples with its output, as CSV. |

| Exit code | What it means |
|-|-|
| 0 | The filter meets the request. |
| 1 | The filter falls short. The report says where and by how much, and you still get a program. |
| 2 | The request isn't valid. |
| 3 | The filter is refused, because it's too wide for the processor or needs too much memory. |
| 4 | The output couldn't be written. |

## What's proved, and what's only tested
In short, it's proved that the saved program computes its filter exactly, that no input in your
range overflows it, and that the report's verdict is true on a dense grid of frequencies. How good a
filter the search finds is only tested.

The proofs are about the instructions as src/program.stet and src/words.stet define them. They hold
for input of any length, and cover runs that don't panic. `stet prove` checks the proofs, and
`stet test --scripts` runs the tests.

### The program
Every program goes through a checker before it's run or saved. These things are proved:
- The output is exactly that of multiplying and summing with the chosen coefficients.
- No input in the declared range takes any value outside its stated range or width, and no value is
  wider than `--words` of the processor's words.
- Run word by word, the program gives that same output for every input in the declared range, and
  each value's registers hold exactly that value, in the fewest words. No carry or borrow comes from
  the wrong kind of instruction, and each sum costs one addition for each word of its result.
- Some input reaches each end of each range, counting the 0 that a register starts at, so no range
  or width could be smaller.
- The checker accepts every right program that fits, in its widths and its memory, and no other.

### The choice
The design and the search find some filters, at one `--taps` or at the usual lengths, and one of
them is chosen. These things are proved:
- If any of them meets the request, those that don't are left out.
- Of the rest, the one with the fewest additions that fits is chosen. A tie goes to the fewest bits,
  and then to the first.
- They're refused only if none fits. If any is narrow enough, the refusal has the least memory that
  would do. Otherwise it has the narrowest word that would hold one.
- A limit on memory doesn't change the choice among the same filters, if that choice already fits.
- With more words, the same filters are never refused if they weren't before, and the choice never
  costs more additions.
- A spare length competes only if its filters meet the request at every point of the grid, and then
  usual lengths that fall short don't.
- The chosen filter never has more taps than the limit that the compiler was given.

Each of those is proved of one step. That the command joins the steps rightly, and passes `--taps`
on as that limit, is only tested.

### The listing
The listing is the text that `--program` saves. These things are proved:
- No file is saved unless the filter compiled.
- The saved listing has just the checked program's instructions, widths, ranges, coefficients and
  scale. With several words, it also names the right registers for the output and for each value.
- That program was checked for the input range, word and `--words` that were given.
- It never has more `delay` instructions than `--memory`.

It's only tested that each value's comment is in the right place, and that the listing is saved
under the right name, and never to the trace's file.

### The report and the exit code
These things are proved:
- Once a report is printed, the exit code is 0 just if every band that was given is met at every
  point of its grid. The report has the line "Response: meets the request" if so, and "Response:
  FALLS SHORT of the request" if not.
- A band's grid has both of its edges, and at least 256 steps between them if they differ. No step
  is longer than 1/8,192 of the way from 0 to half the rate.
- The fast frequency response is the plain one in src/gain.stet, bit for bit. A band's worst reading
  is a real point of its grid, and if the band isn't met, it's a point where it isn't.
- The report says "Additions: N for each sample", where N is the number of `add`, `sub`, `adc` and
  `sbc` instructions in the listing.
- With `--memory M`, it has the line "Memory: N words, and the processor has M" ("1 word" for one),
  where N is the number of `delay` instructions in the listing.
- The filter that's chosen to measure the saving against meets the request if the program does.
  Unless it's the program's own, it takes at least the program's sums. That the program's own does
  too, so that the saving is never below 0, is only tested.

The gains are in floating point, and nothing is proved about their rounding errors, or about the
frequencies between the grid's points. Reading a band from its text, the size of a shortfall, and
the rest of the report are only tested. That includes its tables, its list of coefficients, its
sums, and how many it says are saved.

### The sweep
The sweep is cut into parts, which run on all cores. These things are proved:
- The simulator gives what the instructions mean, for every program that the checker accepts,
  however its input is cut up.
- With `--words 1`, the simulator stops just if some register overflows its width. With more, words
  wrap and it never stops, so the report's "no register overflowed" rests on the proof of the widths.
- The comparison with multiplying and summing passes just if every output is right: modulo 2^32 for
  `--words 1`, and exactly for more. Neither it nor the simulator can fail for samples in the
  declared range.
- Given the right samples, each part gives just its share of one unbroken run, with no sample lost
  or repeated. The filter has settled before a part measures it.

Making the samples of coins and hum, putting the parts in order, measuring the coins, and writing
the trace are only tested.

### What's checked on every run
Each run checks that the emitted program computes its filter, that the samples stay in the input
range, and that no gain is NaN. It would panic if one of those failed. The simulator's test for
overflow and the comparison with multiplying and summing still run too.

### What else is only tested
- The design and the search are tested, and so is the rule that neither they nor a narrow word give
  up a response that plain rounding reaches. A slip there could cost additions or fall short, but a
  shortfall would be reported.
- Tests check which lengths are tried and which of them answers. They also check a refusal's
  wording, and that it names the narrowest word or the least memory over all of those lengths, even
  when the word has to suit `--memory`.
- Tests check that `--memory` and `--words` have no say in which filters are found. That's what
  extends the two proofs about them to a whole command.
- Tests draw requests near the limits, where floats can hardly design, to check that none crashes.
- Tests check what a signal leaves behind, and how soon the run ends.
- Tests check that sharing never takes more sums than building each coefficient by itself.
- The fast search, samples and trace are compared exactly with plain versions, and five whole runs
  are compared with saved checksums.
- A script times 101 taps over a million samples. It checks the report, the listing and the trace
  with an interpreter and a frequency grid of its own, there and at 512 taps. It does the same for
  programs of several words, with values of up to 68 bits.

## The fine points
NOTES.md has the rules that must always hold, and a few smaller ones that aren't given here.

### The processor
A program runs from top to bottom once for each sample. Each instruction writes a register of its
own, a signed number of up to 32 bits, and the last one is the output. Only `add` and `sub` count
as additions.

| Instruction | Result |
|-|-|
| `input` | the newest sample |
| `zero` | 0 |
| `shl r4 3` | r4, shifted left by 3 |
| `add r4 r7`, `sub r4 r7` | r4 + r7, r4 - r7 |
| `delay r4` | what r4 held one sample ago, or 0 at the first |

A program's memory is one word for each `delay` instruction in its listing, and nothing else counts.
There's no limit on it unless you give `--memory`.

### Values of several words
A value is what a register holds above. With `--words`, each value takes the fewest words that hold
its width, and may pass 32 bits. A sum or a difference of two values then costs one addition for
each word of its result, so the report tells sums from additions. With `--word-bits 16 --words 2` in
place of the example's `--taps 101`, it says:

    Additions: 140 for each sample, counting each word
    Sums: 73 for each sample, which saves 188
    ...
    Widths: 26 bits are needed, in 2 words of 16

With `--words` above 1, the report and the listing have these forms even if every value fits in one
word. Each register is one word, a pattern of bits, and these are the instructions. Only `add`,
`sub`, `adc` and `sbc` count as additions.

| Instruction | Result |
|-|-|
| `input 1` | word 1 of the newest sample in two's complement, 0 being the lowest |
| `zero` | 0 |
| `shl r4 3` | r4, shifted left by less than a word, dropping what falls out |
| `shld r4 r7 3` | the same, filled with the top 3 bits of r7 |
| `add r4 r7`, `sub r4 r7` | r4 + r7, r4 - r7. They wrap around, and leave a carry or a borrow |
| `adc r4 r7` | the same sum, plus the carry of the `add` or `adc` just before |
| `sbc r4 r7` | the same difference, less the borrow of the `sub` or `sbc` just before |
| `sign r4` | every bit is r4's top bit |
| `delay r4` | what r4 held one sample ago, or 0 at the first |

The listing's first line names the output's registers, lowest first. After each value's
instructions, a comment gives its width, its range and its registers, lowest first too. This
multiplies by 7 in words of 8 bits:

    ; Runs once for each sample. The output is r4 r5, scaled by 2^0.
    ; coefficients: 7
    r0 = input 0
    ; 8 bits, -128 to 127 in r0
    r1 = sign r0
    r2 = shl r0 3
    r3 = shld r1 r0 3
    ; 11 bits, -1024 to 1016 in r2 r3
    r4 = sub r2 r0
    r5 = sbc r3 r1
    ; 11 bits, -896 to 889 in r4 r5

A shift by whole words reuses its operand's registers, so values can share some, and the output's
needn't be the last. The trace still has each sample and each output as one number.

### Which lengths are tried
The usual lengths are a few odd ones, up to 511, since a longer filter can be cheaper. They go from
the shortest whose design meets the request before it's rounded, to a fifth longer than the shortest
that has 3% of each tolerance to spare.

With `--taps N`, the processor has no say in which length answers. N answers if it meets the
request. Otherwise these are tried in turn, which can take a few seconds more:
1. If N is even, N - 1 is tried, and answers if it meets the request.
2. The usual lengths below N are tried, shortest first, each by itself. The first that meets the
   request answers.
3. If none does, you get N's shortfall, or that of N - 1 if it was tried and its least error is
   smaller.

With no `--taps`, the usual lengths compete. If none of their filters fits in one word, whatever
`--words` and `--memory` are, the spare lengths compete too, which can take a few seconds more. A
filter that falls short doesn't count as fitting if another meets the request. The spares are those
of this list from the shortest usual length to three times it, both included:

    3 5 7 9 11 13 15 17 21 25 29 33 41 49 57 65 81 97 113 129 161 193 225 257 321 385 449 511

A spare counts only if it meets the request by itself, with no shorter length to fall back on. The
spares aren't tried when the usual lengths fit in one word but fall short, so such a word gives the
shortfall even if a spare would meet the request.

When a shorter length or a spare answers, you get just what `--taps` with that length would give,
even if it's a refusal. No other length is tried.

### Which filter is chosen
Once a filter that meets the request is found, none that falls short is taken, even if that means a
refusal. Filters that are too wide or need too much memory are passed over, and of the rest, the one
with the fewest additions wins. A tie goes to the fewest bits in all values, then to the usual
lengths, and then to the shorter spare.

`--memory` has no say in which lengths are tried, which filters are found, how each is built, or
which plain rounding is the cheapest. This notch takes 186 additions and 240 words:

    tmp/shiftadd --keep 0-180:1 --suppress 279-281:80 --keep 380-2000:1 --word-bits 8 --words 4

With `--memory 160` it takes 191 additions, and the report has one more section, before the sweep's:

    Memory: 151 words, and the processor has 160

When a request is out of reach, the bands share the error in proportion to their tolerances, even if
that gives silence. For example, `--keep 0-400 --suppress 450-2000:100 --taps 21` gives a program
that only outputs 0. The cure is more taps or less suppression.

### What a refusal names
A refusal speaks only of the filters that were found, at every length that competed. One that fits
may still exist, and another `--taps`, or even a stricter request, may find it.

If some filters are narrow enough, but all of those need too much memory, the refusal names the
least `--memory` that would do with your word. With `--memory 150`, the notch above gets this:

    shiftadd: refused: the filter needs 151 words of memory, and the processor has 150

If every filter is too wide, the refusal names the narrowest word that gives a program with your
`--words` and `--memory`, even one that falls short. There are two cases in which no word would:
- If some word of up to 32 bits is wide enough, but none gives a program in that memory, the refusal
  names the least memory that any of them needs. It says that the filter needs, for example, "a word
  wider than 16 bits and at least 42 words of memory".
- If no word of up to 32 bits is wide enough, the one that's named takes no account of `--memory`.

### The saving
The saving counts sums, and not words. It's measured against the report's first row, which is the
coarsest plain rounding that's good enough, at the length where that's cheapest, with each
coefficient built from its own signed digits. That rounding needn't fit the processor.

If it falls short of a request that the program meets, or that first row has fewer sums than the
program, the saving is measured against the program's own coefficients instead, in two rows:

    Additions: 11 for each sample, which saves 5
      16  with these coefficients, each built by itself
      11  with their repeated subexpressions merged

### The coins' table
The table compares each coin's stretch of samples with the same stretch as it would be without the
coin. That has the same hum and hiss, is rounded to samples as usual, and for "after" is filtered
too.

### Stopping a run
Ctrl-C, SIGTERM, SIGHUP or SIGQUIT ends the run by that signal within about a second, at any stage,
and nothing more is printed. An unfinished trace or program is removed first, and an earlier one
stays as it was. The system can take longer to free a trace of several gigabytes, such as 2 s for
4.5 GB. Only a run that's killed outright can leave a hidden file, until that file is next saved. A
second Ctrl-C does kill it, if it's still cleaning up.

### Time and memory on your machine
These runs have the example's bands, and were timed on four cores with AVX-512.

| Options | Time |
|-|-|
| `--taps 101` | 0.1 s |
| `--taps 101 --word-bits 16 --words 2` | 0.4 s |
| `--taps 101 --word-bits 8 --words 4` | 0.7 s |
| `--taps 101 --samples 10000000`, with a trace of 113 MB | 0.3 s |
| `--search-steps 5000000 --samples 30000000` | 0.8 s |

None takes more than 20 MB. A program of several words is slower because it's simulated one
instruction at a time, and 512 taps in eight words take about 20 s over a million samples.

Bands are neither merged nor limited, so each costs memory and time, even if it overlaps another.
At 511 taps, a band that spans every frequency takes about 38 MB, and a narrower one takes its share
of that. With no `--taps`, several lengths are designed at once, which doubles it on four cores.
Hundreds of wide, overlapping bands can therefore run your machine out of memory. That's the one
exception to the rule that a valid request never crashes the command.
