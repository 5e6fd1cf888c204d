# Reviews

## 2027-01-07, at ee975fd
Two small bugs, both at 180 dB or more. No program gave a wrong output, overflowed, or passed its
word or its memory.

### What was tried
- About 2,400 programs from random requests were run by an interpreter written from README.md, on
  their worst inputs, and compared with multiplying and summing. So were samples of their traces,
  and their responses were measured again. They had words of 1 to 32 bits, 1 to 512 taps, rates
  from 1 Hz to 1 GHz, and input ranges from two values to all of 32 bits.
- Rules 8 to 12 of NOTES.md on about 1,000 requests near their narrowest word and least memory.
  Every word or memory that a refusal named worked, and the next smaller didn't.
- About 80,000 requests with odd bands: single frequencies, tiny gaps, both ends of the spectrum,
  and the limits of ripple and suppression. These found both bugs.
- Odd text for bands and `--memory`, the same band 50 times, 1,150 bands, and 1, 3 and 4 cores.
  Of about 470 requests with the default search and sweep, the slowest took 9 s.
- Output through links, to one file twice, to pipes, devices, a full disk and a missing folder.

### Bugs
1. **A panic for an even `--taps` and a deep band just below half the rate.**

       shiftadd --keep 1000 --suppress 1999.999999:200 --taps 8
       shiftadd --keep 0-400 --suppress 1999.999999-2000:200 --taps 4

   These are within the limits, so each should give a program or a refusal. The first gives a
   program that meets the request with `--taps 7`, or with `2000:200` as its band. Both exit with
   101: `Panic at src/design.stet:60 "the normal equations are positive definite, apart from
   rounding"`. It was seen at many even lengths, at 180 and 200 dB, from 0.00000001 to 0.000001 Hz
   below half the rate. It wasn't seen at half the rate itself, or 0.00001 Hz or more below it.

2. **"Saves" can be measured against silence, when the request is met.**

       shiftadd --keep 1313-2000:6 --suppress 0:180 --taps 77

   This meets the request, and reports "Additions: 2 for each sample, which saves -2", with "0 with
   rounded coefficients, each built by itself". NOTES.md measures the saving against a plain
   rounding that's good enough. No filter without additions can keep one band and suppress another,
   so this one isn't, and the report shouldn't say that plain rounding does the job for nothing.
   With `--taps 75` it says "saves 64". The program itself is right. `--keep 1680:6 --suppress
   500:200 --taps 14` does the same, and says "saves -3".

### For the owner to decide
- **More taps can fall short where fewer meet the request.** `--suppress 0-550:30 --keep 660` is met
  with `--taps 15`, and is 1.22 dB short with `--taps 17`, though that allows the same filter. About
  1 in 400 ordinary requests did this. Deep cuts do it often from 160 dB up: `--keep 0:6 --suppress
  319.6:200 --words 2` is met with `--taps 7`, and gives silence with `--taps 15`. The shortfall is
  reported, but README.md says that the cure is more taps. Should shorter lengths be tried?
- **Gain between the bands has no limit.** `--suppress 0:40 --keep 110` exits with 0, and amplifies
  1000 Hz by 30 dB. Only the "elsewhere" row shows it. Should it warn, or be limited?
- **"Saves" can be negative for a narrow word too.** NOTES.md names only `--memory`. `--keep 0-1200:3
  --suppress 1600-2000:6 --word-bits 15` says "saves -2". Should the saving be measured against a
  filter that fits the processor?
- **The refusal for both width and memory gives figures that may not go together** (the open
  question in NOTES.md). `--keep 0-400 --suppress 800-2000 --word-bits 4 --words 4 --memory 5` asks
  for "a word wider than 4 bits and at least 18 words of memory". With 8 bits it needs 50 words, and
  with 16 it needs 32. Should it name the word that the 18 is for?
- **A run that fails can leave files that don't match.** A refusal leaves an earlier run's
  `--program` file in place. If the program can't be saved (exit code 4), the new trace already has
  been. The exit code shows both.

## 2027-01-07, a second review, at 176a745
No new bug. The code hasn't changed since the review above, so its two bugs and its questions are
still open.

### What was tried
- **Between the grid's points.** About 2,200 filters, with cuts of up to 160 dB and up to 512 taps,
  were measured on a grid at least 12 times as dense. No band that's called met was out by more than
  0.02 dB. Shortfalls agreed to 0.1 dB, apart from those at a deep dip in a kept band, which were
  already tens of decibels.
- **The report's tables.** In about 680 runs, the coins' table was worked out again from the trace,
  the widths' table from the listing, and the "elsewhere" row from the coefficients. All agreed.
  The trace was right where the sweep's parts join, and `--trace` never changed the report.
- **Which length answers.** About 2,650 pairs of an even `--taps` and one fewer, and 640 refusals
  against the spare lengths. Of 79 requests that fell short with no `--taps`, none was met at any of
  six lengths from 301 to 512.
- **Known answers.** About 3,900 requests that were no stricter than one that had been met. None
  fell short, but 10 were refused (see below). Also about 330 combs of hum harmonics, at up to 96 kHz.
- **The largest runs.** 4.4 billion samples, 2.2 billion search steps, and a rate of 2^63 - 1.
- **Other machines and other runs.** Four requests gave the same report, listing and trace under
  valgrind, which has no AVX-512. Six runs at once saved to the same two files without failing. A
  signal during a trace left the old trace as it was.

### For the owner to decide
- **At a high rate, the coins' table can show the hum in place of the coin.** `--rate 48000
  --samples 25000 --keep 0-200 --suppress 700-24000:60` gives +1.48 dB after the filter for the gold
  ducat, which is suppressed by 60 dB, and -1.33 dB for the iron slug, which is kept. The figures
  are true of the samples, but the two stretches catch different parts of the hum's cycle: with no
  coins, the input would give +1.1 and -1.2 dB there. More samples usually even this out, but not
  always. `--rate 1228800 --keep 0-2000` gives from +0.04 to +25.16 dB for coins that all give about
  +0.2 dB at 4000 Hz. Should each coin be measured against the same stretch without it?
- **Asking for less can get a refusal.** `--keep 0-1319:0.5 --suppress 1403-1525:100` is met, but
  with `:20` in place of `:0.5` it "needs 34 bits", though the first program meets that request too.
  Likewise, `--keep 0-400:3 --suppress 800-2000 --taps 31 --word-bits 20` is met, and with `:6` it
  "needs 21 bits". The spec lets the search miss a filter, but the message reads as if none could
  fit. Should it say "the narrowest filter that was found"?
- **Ctrl-C during a trace leaves a hidden file** beside it, named like `.t.<hex>.saving~`. It was
  315 MB after 0.3 s of a long run. The next run that saves that trace removes it, and otherwise it
  stays.
- **The report is lost if it's redirected to the program's or the trace's file.** `--program out >
  out` exits with 0, and leaves only the listing. Should that be refused, as one file for both
  `--program` and `--trace` is?
