#!/usr/bin/env python3
# Measures the memory that the built program, $PROGRAM, really touches. This is apart from the other
# scripts and their helpers, because a child's peak begins at its parent's size.
import math
import os
import random
import subprocess

MB = 2**20


def peak_bytes(*arguments):
    child = subprocess.Popen([os.environ["PROGRAM"], *map(str, arguments)], stdout=subprocess.DEVNULL)
    _, status, usage = os.wait4(child.pid, 0)
    assert status == 0, status
    return usage.ru_maxrss * 1024


# Its 10,001 divisors take 7 MB.
peak = peak_bytes("count", 2**10000, "-n", 1)
assert peak < 100 * MB, f"{peak // MB} MB"

# Whatever the target's shape, its patterns take little more than its list of divisors does.
random.seed(1)
for prime_count in [1, 2, 3, 4, 6] * 2:
    top = min(round(200_000 ** (1 / prime_count)) - 1, 3500)
    factors = {p: random.randint(top // 2, top) for p in random.sample([2, 3, 5, 7, 11, 13], prime_count)}
    target = math.prod(p**e for p, e in factors.items())

    # The average divisor is half as long as the target, and 64 bytes go with each.
    divisor_bytes = math.prod(e + 1 for e in factors.values()) * (target.bit_length() // 16 + 64)
    peak = peak_bytes("count", target, "-n", random.randint(1, 50))
    assert peak < 40 * MB + 2 * divisor_bytes, f"{factors}: {peak // MB} MB"
