#!/usr/bin/env python3
# Holds the built program, $PROGRAM, to a few seconds for the first ten numbers with any divisor count
# below 2^64, or for the word that there are none. They're compared with a search of the patterns,
# which has a bound of its own.
import math
import random
import subprocess
from functools import cache

import program

PRIMES = [n for n in range(2, 4000) if all(n % d for d in range(2, math.isqrt(n) + 1))]
TOP = 10**1000


# Reads no more than ten solutions, as `head` would.
def first_ten(count, top, *options):
    command = ["timeout", "10", *program.command("count", count, "--to", top, *options)]
    numbers, ending = [], None
    with subprocess.Popen(command, stdout=subprocess.PIPE, text=True) as child:
        for ending in child.stdout:
            numbers += program.answers([ending])
            if len(numbers) == 10:
                child.terminate()
                return numbers
    assert child.returncode != 124, f"count {count} {' '.join(options)} took too long"
    expected = (0, "The list is complete.\n") if numbers else (1, "There is no solution in the range.\n")
    assert (child.returncode, ending) == expected, count
    return numbers


# A power whose part has the primes q0, q1, ... is at least the product of (p^(2^k))^(qk - 1). So give
# the count's largest primes to the smallest numbers p^(2^k), where p is a prime from `start` on.
@cache
def lower_bound(count, start):
    factors = [q for q in reversed(PRIMES) if count % q == 0 for e in range(1, 64) if count % q**e == 0]
    slots = sorted(p ** (1 << k) for p in PRIMES[start : start + len(factors)] for k in range(4))
    return math.prod(slot ** (q - 1) for slot, q in zip(slots, factors))


# Yields the exponents, largest first, of each pattern that has a number up to `top`.
def patterns(count, most, start, top):
    if count == 1:
        yield []
    elif lower_bound(count, start) <= top:
        for part in range(2, most + 1):
            if count % part == 0 and (room := top // PRIMES[start] ** (part - 1)):
                yield from ([part - 1, *rest] for rest in patterns(count // part, part, start + 1, room))


# Puts primes into a pattern. Those with the same exponent rise, so the next is from `start` on.
def fill(exponents, unused, start, top):
    if not exponents:
        yield 1
        return
    e, rest, ties = exponents[0], exponents[1:], exponents.count(exponents[0])
    for at in range(start, len(unused)):
        best = unused[at : at + ties] + unused[:at] + unused[at + ties :]
        if math.prod(p**f for f, p in zip(exponents, best)) > top:
            return
        power, others = unused[at] ** e, unused[:at] + unused[at + 1 :]
        yield from (power * n for n in fill(rest, others, at if ties > 1 else 0, top // power))
    assert False, "too few primes"


def every_solution(count, top):
    found = patterns(count, top.bit_length(), 0, top)
    return sorted(n for pattern in found for n in fill(pattern, PRIMES, 0, top))


def compare(count):
    numbers = first_ten(count, TOP, "--limit", "10")
    assert numbers == every_solution(count, numbers[-1] if len(numbers) == 10 else TOP), count
    assert first_ten(count, TOP) == numbers, count
    if numbers:
        assert first_ten(count, numbers[-1]) == numbers, count
        for options in [["--limit", "1"], ["--limit", "0"], ["--last", "1"]]:
            assert first_ten(count, numbers[0] - 1, *options) == [], count


for count in [math.factorial(20), 18401055938125660800, 2**63, 3**40, 2**32 * 3**20, 2**50 * 3001]:
    compare(count)

# Small primes give the most choices, and larger ones put the solutions far apart or out of range.
random.seed(1)
for spread in [1, 2, 3, 5, 8, 15] * 4:
    count = 1
    while (larger := count * PRIMES[int(random.expovariate(1 / spread))]) < 2**64:
        count = larger
    compare(count)
