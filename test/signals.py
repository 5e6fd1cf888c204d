#!/usr/bin/env python3
"""Stops the built program with a signal, and checks how it ends and what it leaves."""
import os
import signal
import subprocess
import time

LOW_PASS = "--keep 0-400 --suppress 800-2000"


def hidden_files():
    return [name for name in os.listdir() if name.startswith(".")]


def stop(options, sign, is_time, trace="t"):
    """Sends the signal once `is_time()` is true."""
    with open("t", "w") as earlier:
        earlier.write("an earlier trace")

    # If this script was started in the background, its children would ignore Ctrl-C.
    running = subprocess.Popen(
        [os.environ["PROGRAM"], *options.split(), "--trace", trace, "--program", "p"],
        stdout=subprocess.PIPE, stderr=subprocess.STDOUT,
        preexec_fn=lambda: signal.signal(sign, signal.SIG_DFL))
    try:
        while not is_time():
            assert running.poll() is None, running.stdout.read()
            time.sleep(0.01)
        running.send_signal(sign)

        # It's meant to take about a second at most, but the other scripts are running too.
        printed, _ = running.communicate(timeout=4)
    finally:
        running.kill()

    assert (running.returncode, printed) == (-sign, b""), (options, running.returncode, printed)
    assert os.listdir() == ["t"], (options, os.listdir())
    assert open("t").read() == "an earlier trace", options


def has_written(size):
    return lambda: any(os.path.getsize(name) >= size for name in hidden_files())


def has_passed(seconds):
    end = time.monotonic() + seconds
    return lambda: time.monotonic() >= end


stop(f"{LOW_PASS} --samples 100000000", signal.SIGINT, has_written(10_000_000))

for sign in signal.SIGINT, signal.SIGTERM, signal.SIGHUP:
    # In the search, as the trace begins, and in a sweep that has no trace to save.
    stop(f"{LOW_PASS} --search-steps 10000000000", sign, has_passed(0.3))
    stop(f"{LOW_PASS} --samples 1000000000", sign, has_written(0))
    stop(f"{LOW_PASS} --samples 1000000000000", sign, has_passed(0.5), trace="/dev/null")

# This is about the slowest program that there can be to run.
slowest = ("--keep 0-400:0.0001 --suppress 445-2000:130 --taps 512 --search-steps 0 "
           "--input-min=-2147483648 --input-max=2147483647 --word-bits 8 --words 8")
stop(slowest, signal.SIGTERM, has_written(0))
