#!/usr/bin/env python3
# Measures the memory that the built program, $PROGRAM, really touches. This is apart from large.py,
# because a child's peak begins at its parent's size.
import os
import subprocess

MB = 2**20


def peak_bytes(*arguments):
    child = subprocess.Popen([os.environ["PROGRAM"], *map(str, arguments)], stdout=subprocess.DEVNULL)
    _, status, usage = os.wait4(child.pid, 0)
    assert status == 0, status
    return usage.ru_maxrss * 1024


# Its 10,001 divisors take 7 MB.
peak = peak_bytes("count", 2**10000, "-n", 1)
assert peak < 100 * MB, f"{peak // MB} MB"
