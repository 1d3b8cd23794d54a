#!/usr/bin/env python3
# Checks that the built program, $PROGRAM, holds no line back from a pipe while it works on.
import os
import select
import subprocess
import time

from program import command


# Returns the first lines of a run that goes on for far longer after them, and then stops the run.
def first_lines(count, *arguments):
    deadline, seen = time.monotonic() + 15, b""
    with subprocess.Popen(command(*arguments), stdout=subprocess.PIPE) as child:
        try:
            while seen.count(b"\n") < count:
                ready = select.select([child.stdout], [], [], max(deadline - time.monotonic(), 0))[0]
                assert ready, f"{arguments[:2]}: a line was held back"
                piece = os.read(child.stdout.fileno(), 1 << 16)
                assert piece, f"{arguments[:2]}: it ended early"
                seen += piece
        finally:
            child.kill()
    return seen.decode().splitlines()[:count]


# This prime is proved at once, and the next one would take all of the effort.
prime = 2**521 - 1
lines = first_lines(3, "count", 2, "--from", prime, "--to", "2^522", "--effort", 10**6, "-n", 5)
assert lines[2] == f"{prime} = {prime}"

# The heading comes before the search for prime powers, and before any way of going through a range.
assert first_lines(1, "sum", "2^20000")[0].endswith(" = 2^20000")
for options in [[], ["--limit", 0], ["--limit", 1], ["--last", 1]]:
    lines = first_lines(2, "count", 240, "--from", "10^18", "--to", "10^18", *options)
    assert lines[1].startswith("Only those"), options
