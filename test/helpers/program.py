"""Runs the built program, whose path is in PROGRAM, on a recording that's given as text or as bytes."""
import os
import resource
import subprocess
import time
from collections import namedtuple
from pathlib import Path

# `seconds` is the search's time on a processor, which other work hardly changes. `wait` is by the clock.
Timed = namedtuple("Timed", "script seconds wait")


def run(recording, *options, timeout=None):
    Path("recording.py").write_bytes(recording.encode() if isinstance(recording, str) else recording)
    return subprocess.run([os.environ["PROGRAM"], "recording.py", *options], capture_output=True, timeout=timeout)


def folded(recording, *options, label="folding", timeout=None):
    """The bytes that the program prints. It has to succeed, with no message."""
    result = run(recording, *options, timeout=timeout)
    assert (result.returncode, result.stderr) == (0, b""), f"{label} {options}: {result.returncode}, {result.stderr}"
    return result.stdout


def timed(recording, *options, timeout=None):
    before, start = resource.getrusage(resource.RUSAGE_CHILDREN).ru_utime, time.monotonic()
    script = folded(recording, *options, timeout=timeout)
    return Timed(script, resource.getrusage(resource.RUSAGE_CHILDREN).ru_utime - before, time.monotonic() - start)
