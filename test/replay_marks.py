#!/usr/bin/env python3
"""Folds random recordings with --mark, and has Python run each loop in place of the lines that its comment gives."""
import random
import re
import sys

from helpers import grammar, macros, named_macros
from helpers.program import folded

# A loop is its header, the bracket that closes its table, and whatever is indented further, apart from an aside.
MARKED_LOOP = re.compile(
    rb"(?m)^([ \t]*)# Recorded lines (\d+)-(\d+)\r?\n(\1for .*\n(?:\1(?! *# Indented)[ \t\])].*\n)*)"
)


def marked_loops(recording, calls_of, seed, *options):
    """Checks the script, and returns its new loops without their comments."""
    script = folded(recording, "--mark", *options, label=f"seed {seed}")
    rows, calls = recording.splitlines(keepends=True), calls_of(recording)
    assert calls_of(script) == calls, f"seed {seed}: the calls differ"
    assert len(script) <= len(recording), f"seed {seed}: the script grew"

    def run_of(found):
        return slice(int(found[2]) - 1, int(found[3]))

    restored = MARKED_LOOP.sub(lambda found: b"".join(rows[run_of(found)]), script)
    assert restored == recording, f"seed {seed}: the comments' lines don't give back the recording"

    # That would miss a line that one comment has taken from the next.
    loops = list(MARKED_LOOP.finditer(script))
    for found in loops:
        run = run_of(found)
        alone = b"".join([*rows[: run.start], found[0], *rows[run.stop :]])
        assert calls_of(alone) == calls, f"seed {seed}: {found[0]} doesn't make its lines' calls"
        assert len(alone) < len(recording), f"seed {seed}: {found[0]} lengthens its run"
    return [found[4] for found in loops]


def calls_and_comments_of(script):
    """Leaves out the comments that --mark added."""
    return macros.calls_of(macros.with_comments_as_calls(MARKED_LOOP.sub(rb"\4", script)))


def main(count=20):
    loop_count = 0
    for seed in range(count):
        recording, _ = macros.random_recording(random.Random(seed))
        loops = marked_loops(recording, calls_and_comments_of, seed)
        unmarked = folded(recording, label=f"seed {seed}")
        assert all(loop in unmarked for loop in loops), f"seed {seed}: the option changed a loop"

        recording, _ = named_macros.random_recording(random.Random(seed))
        loop_count += len(loops + marked_loops(recording.encode(), named_macros.calls_of, seed, "--names"))

        # These can't be run, so it's the program's own final check that confirms their comments.
        grammar.check_drawn(seed, grammar.Recorder, "--mark")
    assert loop_count > 4 * count, f"there were only {loop_count} loops"


main(*map(int, sys.argv[1:]))
