#!/usr/bin/env python3
"""Checks the built program's report, listing and trace, with none of its own code."""
import cmath
import functools
import math
import os
import re
import subprocess
import time

RATE = 4000


def compile_filter(bands, options):
    arguments = [f"--{wish}={low}-{high}:{db}" for wish, low, high, db in bands] + options.split()
    started = time.monotonic()
    done = subprocess.run(
        [os.environ["PROGRAM"], *arguments, "--program", "listing", "--trace", "trace"],
        capture_output=True, text=True)
    assert done.returncode in (0, 1), done.stderr
    return done, time.monotonic() - started


def numbers_in(text):
    return [int(word.lstrip("r")) for word in text.split()]


def read_listing():
    """Returns (operation, operands, bits, low, high) for each register."""
    code = []
    for line in open("listing"):
        if line.startswith(";"):
            continue
        found = re.fullmatch(r"r(\d+) = (\w+)(.*); (\d+) bits, (\S+) to (\S+)\n", line)
        assert int(found[1]) == len(code)
        operands = numbers_in(found[3])
        code.append((found[2], operands, int(found[4]), int(found[5]), int(found[6])))
    return code


def interpret(code, samples):
    """Yields each output, and insists that every register stays in its range and width."""
    before = [0] * len(code)
    for sample in samples:
        now = []
        for operation, operands, bits, low, high in code:
            if operation == "input":
                value = sample
            elif operation == "zero":
                value = 0
            elif operation == "delay":
                value = before[operands[0]]
            elif operation == "shl":
                value = now[operands[0]] << operands[1]
            else:
                value = now[operands[0]] + {"add": 1, "sub": -1}[operation] * now[operands[1]]
            assert -(1 << (bits - 1)) <= low <= value <= high < 1 << (bits - 1)
            now.append(value)
        before = now
        yield now[-1]


def read_word_listing():
    """Returns (operation, operands) for each register, and (registers, bits, low, high) for each
    value. The last value is the output."""
    heading, _, *lines = open("listing").read().splitlines()
    code, values = [], []
    for line in lines:
        if found := re.fullmatch(r"; (\d+) bits, (\S+) to (\S+) in (.*)", line):
            values.append((numbers_in(found[4]), int(found[1]), int(found[2]), int(found[3])))
        else:
            found = re.fullmatch(rf"r{len(code)} = (\w+)(.*)", line)
            code.append((found[1], numbers_in(found[2])))
    assert numbers_in(re.search(r"The output is (.*), scaled", heading)[1]) == values[-1][0]
    return code, values


def interpret_words(code, values, word_bits, samples):
    """Yields each output, and insists that every value stays in its range and width."""
    size = 1 << word_bits
    before = [0] * len(code)
    for sample in samples:
        now, carry, borrow = [], None, None
        for instruction in code:
            match instruction:
                case "input", [place]: result = sample >> (place * word_bits)
                case "zero", []: result = 0
                case "add", [a, b]: result = now[a] + now[b]
                case "adc", [a, b]: result = now[a] + now[b] + carry
                case "sub", [a, b]: result = now[a] - now[b]
                case "sbc", [a, b]: result = now[a] - now[b] - borrow
                case "shl", [a, n] if n < word_bits: result = now[a] << n
                case "shld", [a, b, n] if n < word_bits:
                    result = (now[a] * size + now[b]) << n >> word_bits
                case "sign", [a]: result = -(now[a] >> (word_bits - 1))
                case "delay", [a]: result = before[a]
                case _: raise AssertionError(instruction)
            carry = result >= size if instruction[0] in ("add", "adc") else None
            borrow = result < 0 if instruction[0] in ("sub", "sbc") else None
            now.append(result % size)

        for registers, bits, low, high in values:
            value = sum(now[register] * size**place for place, register in enumerate(registers))
            if 2 * now[registers[-1]] >= size:
                value -= size**len(registers)
            assert -(1 << (bits - 1)) <= low <= value <= high < 1 << (bits - 1)
        before = now
        yield value


def convolve(taps, samples, at):
    return sum(tap * samples[at - age] for age, tap in enumerate(taps[:at + 1]))


def shortfall_db(taps, scale_bits, band):
    wish, low, high, db = band
    worst = -math.inf
    for step in range(2001):
        turn = -2j * math.pi * (low + (high - low) * step / 2000) / RATE
        gain = abs(sum(tap * cmath.exp(turn * age) for age, tap in enumerate(taps)))
        gain_db = 20 * math.log10(max(gain / 2**scale_bits, 1e-30))
        worst = max(worst, abs(gain_db) - db if wish == "keep" else gain_db + db)
    return worst


def check(bands, options, is_met, low=-2048, high=2047, word_bits=32, words=1, samples=5000,
          memory=None):
    if memory is not None:
        options += f" --memory {memory}"
    done, seconds = compile_filter(bands, f"{options} --input-min={low} --input-max={high} "
                                          f"--word-bits {word_bits} --words {words} "
                                          f"--samples {samples}")
    report = done.stdout
    assert done.returncode == (0 if is_met else 1), report
    head = re.match(r"Filter: .* 2\^(\d+)\n([-\d\s]+)", report)
    scale_bits, taps = int(head[1]), [int(word) for word in head[2].split()]

    if words == 1:
        code = read_listing()
        values = [([register], *line[2:]) for register, line in enumerate(code)]
        run = functools.partial(interpret, code)
    else:
        code, values = read_word_listing()
        run = functools.partial(interpret_words, code, values, word_bits)

    additions = sum(operation in ("add", "sub", "adc", "sbc") for operation, *_ in code)
    widest = max(bits for _, bits, _, _ in values)
    assert f"Additions: {additions} " in report
    assert f"Widths: {widest} " in report
    for registers, bits, _, _ in values:
        assert len(registers) == math.ceil(bits / word_bits) <= words

    delays = sum(operation == "delay" for operation, *_ in code)
    if memory is None:
        assert "Memory" not in report
    else:
        assert delays <= memory
        assert f"\n\nMemory: {delays} words, and the processor has {memory}\n\nSweep: " in report

    # The inputs that drive the output to each end of its range.
    worst = [high if tap > 0 else low for tap in reversed(taps)]
    worst += [low + high - sample for sample in worst]
    outputs = list(run(worst))
    assert outputs == [convolve(taps, worst, at) for at in range(len(worst))]

    # If the input is never 0, an end may only be reached before all of the samples have arrived.
    if not low <= 0 <= high:
        for extreme, whole in (max, worst[:len(taps)]), (min, worst[len(taps):]):
            tails = [whole[start:] for start in range(len(taps))]
            outputs += run(extreme(tails, key=lambda tail: convolve(taps, tail, len(tail) - 1)))
    assert (min(outputs), max(outputs)) == values[-1][2:]

    rows = [line.split(",") for line in open("trace").read().split()[1:]]
    inputs, traced = [int(row[0]) for row in rows], [int(row[1]) for row in rows]
    assert len(rows) == samples
    assert list(run(inputs[:600])) == traced[:600]
    assert all(traced[at] == convolve(taps, inputs, at) for at in range(0, samples, 251))

    # This grid isn't the program's, and the report rounds up to 0.01 dB.
    for band in bands:
        span = band[1] if band[1] == band[2] else f"{band[1]}-{band[2]}"
        verdict = re.search(rf"{band[0]} {span} Hz .*(met|SHORT by (\S+) dB)", report)
        measured = shortfall_db(taps, scale_bits, band)
        if verdict[1] == "met":
            assert measured < 0.01, (band, measured)
        else:
            assert abs(measured - float(verdict[2])) < 0.02, (band, measured)
    return additions, seconds


coins = [("suppress", 0, 160, 50), ("keep", 260, 1200, 0.5), ("suppress", 1300, 2000, 50)]

# The spec's size. Rounding and merging alone take 123 additions.
additions, seconds = check(coins, "--taps 101", is_met=True, samples=1_000_000)
assert additions <= 85, additions
assert seconds < 20, seconds

quick = "--search-steps 100000"
check(coins, f"{quick} --taps 40", is_met=False)
check(coins, f"{quick} --mains 60", is_met=True, low=0, high=1023, word_bits=26)
check([("keep", 0, 500, 0.01), ("suppress", 700, 2000, 100)], quick, is_met=True, low=-128, high=127)

# The most taps that there can be.
check([("suppress", 0, 160, 60), ("keep", 180, 1200, 0.5)], f"{quick} --taps 512", is_met=True)

# Values of several words, at the spec's size, in words of an odd width, and for the widest input.
_, seconds = check(coins, "--taps 101", is_met=True, word_bits=8, words=4, samples=1_000_000)
assert seconds < 20, seconds
check(coins, f"{quick} --taps 40", is_met=False, low=5, high=200, word_bits=3, words=8)
check([("keep", 0, 300, 0.0001), ("suppress", 600, 700, 160)], f"{quick} --taps 25", is_met=False,
      low=-2**31, high=2**31 - 1, word_bits=31, words=3)

# An output of more than 64 bits.
check([("keep", 0, 300, 0.01), ("suppress", 320, 320, 175)], "--search-steps 0", is_met=True,
      low=-2**31, high=2**31 - 1, words=3)
assert read_word_listing()[1][-1][1] > 64

# Less memory than the cheapest filter needs, in one word and in several, and then the most of all.
check(coins, "", is_met=True, memory=75)
check(coins, "", is_met=True, word_bits=8, words=4, memory=280)
check([("suppress", 0, 160, 60), ("keep", 180, 1200, 0.5)], f"{quick} --taps 512", is_met=True,
      word_bits=16, words=2, memory=1_000_000)
