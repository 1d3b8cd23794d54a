#!/usr/bin/env python3
# Holds the built program, $PROGRAM, to a few seconds for the first ten numbers with any divisor count
# below 2^64, or for the word that there are none. They're compared with a search of the patterns,
# which has a bound of its own.
import math
import random
import subprocess

import program
from model import PRIMES, every_solution

TOP = 10**1000


# Reads no more than ten solutions, as `head` would.
def first_ten(count, top, *options):
    command = ["timeout", "10", *program.command("count", count, "--to", top, *options)]
    numbers, ending = [], None
    with subprocess.Popen(command, stdout=subprocess.PIPE, text=True) as child:
        for ending in child.stdout:
            numbers += program.answers([ending])
            if len(numbers) == 10:
                child.terminate()
                return numbers
    assert child.returncode != 124, f"count {count} {' '.join(options)} took too long"
    expected = (0, "The list is complete.\n") if numbers else (1, "There is no solution in the range.\n")
    assert (child.returncode, ending) == expected, count
    return numbers


def compare(count):
    numbers = first_ten(count, TOP, "--limit", "10")
    assert numbers == every_solution(count, numbers[-1] if len(numbers) == 10 else TOP), count
    assert first_ten(count, TOP) == numbers, count
    if numbers:
        assert first_ten(count, numbers[-1]) == numbers, count
        for options in [["--limit", "1"], ["--limit", "0"], ["--last", "1"]]:
            assert first_ten(count, numbers[0] - 1, *options) == [], count


for count in [math.factorial(20), 18401055938125660800, 2**63, 3**40, 2**32 * 3**20, 2**50 * 3001]:
    compare(count)

# Small primes give the most choices, and larger ones put the solutions far apart or out of range.
random.seed(1)
for spread in [1, 2, 3, 5, 8, 15] * 4:
    count = 1
    while (larger := count * PRIMES[int(random.expovariate(1 / spread))]) < 2**64:
        count = larger
    compare(count)
