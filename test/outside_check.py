#!/usr/bin/env python3
"""Checks the built program's report, listing and trace, with none of its own code."""
import cmath
import math
import os
import re
import subprocess
import time

RATE = 4000


def compile_filter(bands, options):
    arguments = [f"--{wish}={low}-{high}:{db}" for wish, low, high, db in bands] + options.split()
    started = time.monotonic()
    done = subprocess.run(
        [os.environ["PROGRAM"], *arguments, "--program", "listing", "--trace", "trace"],
        capture_output=True, text=True)
    assert done.returncode in (0, 1), done.stderr
    return done, time.monotonic() - started


def read_listing():
    """Returns (operation, operands, bits, low, high) for each register."""
    code = []
    for line in open("listing"):
        if line.startswith(";"):
            continue
        found = re.fullmatch(r"r(\d+) = (\w+)(.*); (\d+) bits, (\S+) to (\S+)\n", line)
        assert int(found[1]) == len(code)
        operands = [int(word.lstrip("r")) for word in found[3].split()]
        code.append((found[2], operands, int(found[4]), int(found[5]), int(found[6])))
    return code


def interpret(code, samples):
    """Yields each output, and insists that every register stays in its range and width."""
    before = [0] * len(code)
    for sample in samples:
        now = []
        for operation, operands, bits, low, high in code:
            if operation == "input":
                value = sample
            elif operation == "zero":
                value = 0
            elif operation == "delay":
                value = before[operands[0]]
            elif operation == "shl":
                value = now[operands[0]] << operands[1]
            else:
                value = now[operands[0]] + {"add": 1, "sub": -1}[operation] * now[operands[1]]
            assert -(1 << (bits - 1)) <= low <= value <= high < 1 << (bits - 1)
            now.append(value)
        before = now
        yield now[-1]


def convolve(taps, samples, at):
    return sum(tap * samples[at - age] for age, tap in enumerate(taps[:at + 1]))


def shortfall_db(taps, scale_bits, band):
    wish, low, high, db = band
    worst = -math.inf
    for step in range(2001):
        turn = -2j * math.pi * (low + (high - low) * step / 2000) / RATE
        gain = abs(sum(tap * cmath.exp(turn * age) for age, tap in enumerate(taps)))
        gain_db = 20 * math.log10(max(gain / 2**scale_bits, 1e-30))
        worst = max(worst, abs(gain_db) - db if wish == "keep" else gain_db + db)
    return worst


def check(bands, options, is_met, low=-2048, high=2047, word_bits=32, samples=5000):
    done, seconds = compile_filter(bands, f"{options} --input-min={low} --input-max={high} "
                                          f"--word-bits {word_bits} --samples {samples}")
    report = done.stdout
    assert done.returncode == (0 if is_met else 1), report
    head = re.match(r"Filter: .* 2\^(\d+)\n([-\d\s]+)", report)
    scale_bits, taps = int(head[1]), [int(word) for word in head[2].split()]

    code = read_listing()
    additions = sum(operation in ("add", "sub") for operation, *_ in code)
    widest = max(bits for _, _, bits, _, _ in code)
    assert f"Additions: {additions} " in report
    assert f"Widths: {widest} " in report and widest <= word_bits

    # The inputs that drive the output to each end of its range.
    worst = [high if tap > 0 else low for tap in reversed(taps)]
    worst += [low + high - sample for sample in worst]
    outputs = list(interpret(code, worst))
    assert outputs == [convolve(taps, worst, at) for at in range(len(worst))]
    assert (min(outputs), max(outputs)) == code[-1][3:]

    rows = [line.split(",") for line in open("trace").read().split()[1:]]
    inputs, traced = [int(row[0]) for row in rows], [int(row[1]) for row in rows]
    assert len(rows) == samples
    assert list(interpret(code, inputs[:600])) == traced[:600]
    assert all(traced[at] == convolve(taps, inputs, at) for at in range(0, samples, 251))

    # This grid isn't the program's, and the report rounds up to 0.01 dB.
    for band in bands:
        verdict = re.search(rf"{band[0]} {band[1]}-{band[2]} Hz .*(met|SHORT by (\S+) dB)", report)
        measured = shortfall_db(taps, scale_bits, band)
        if verdict[1] == "met":
            assert measured < 0.01, (band, measured)
        else:
            assert abs(measured - float(verdict[2])) < 0.02, (band, measured)
    return additions, seconds


coins = [("suppress", 0, 160, 50), ("keep", 260, 1200, 0.5), ("suppress", 1300, 2000, 50)]

# The spec's size. Rounding and merging alone take 123 additions.
additions, seconds = check(coins, "--taps 101", is_met=True, samples=1_000_000)
assert additions <= 85, additions
assert seconds < 20, seconds

quick = "--search-steps 100000"
check(coins, f"{quick} --taps 40", is_met=False)
check(coins, f"{quick} --mains 60", is_met=True, low=0, high=1023, word_bits=26)
check([("keep", 0, 500, 0.01), ("suppress", 700, 2000, 100)], quick, is_met=True, low=-128, high=127)

# The most taps that there can be.
check([("suppress", 0, 160, 60), ("keep", 180, 1200, 0.5)], f"{quick} --taps 512", is_met=True)
