#!/usr/bin/env python3
# Tries the built program, $PROGRAM, on ranges that are too large for the other tests, and holds each
# run to a few seconds.
import math
import random
from collections import defaultdict
from functools import partial

import program
from model import PRIMES, every_solution
from program import answers

run = partial(program.run, seconds=20)

LEFT_OUT = "Smaller solutions are left out because of --last."
STOPPED = "The list stops here because of --limit."


def solutions_of(*arguments):
    return answers(run(*arguments)[1])


def expect(arguments, numbers, closing):
    code, lines = run(*arguments)
    assert (code, answers(lines), lines[-1]) == (0 if numbers else 1, numbers, closing), arguments


def expect_last_three(arguments, solutions):
    closing = "The list is complete." if solutions else "There is no solution in the range."
    expect([*arguments, "--last", 3], solutions[-3:], LEFT_OUT if len(solutions) > 3 else closing)


# Groups a range by divisor count. Its end has to be below the square of the last of the primes.
def scan(start, end):
    rests, counts = list(range(start, end + 1)), [1] * (end + 1 - start)
    for p in PRIMES:
        for at in range(-start % p, len(rests), p):
            part = 1
            while rests[at] % p == 0:
                rests[at] //= p
                part += 1
            counts[at] *= part
    groups = defaultdict(list)
    for at, count in enumerate(counts):
        groups[count * (2 if rests[at] > 1 else 1)].append(start + at)
    return groups


# These come from a search that keeps the three largest numbers for each divisor of the target.
code, lines = run("totient", math.factorial(20), "--last", 3)
assert (code, lines[1], lines[-1]) == (0, "Found 8389371542 solutions.", LEFT_OUT)
assert answers(lines) == [16421021496514785150, 16455431659806389250, 16504589035937252250]

# These were picked out of the whole list, which takes minutes.
question = ["totient", math.factorial(17)]
expect([*question, "--to", 10**15, "--last", 3], [999999946155470, 999999968917400, 999999993486370], LEFT_OUT)
expect([*question, "--from", 10**15, "-n", 3], [1000000017985696, 1000000073323880, 1000000075657700], STOPPED)

# A range has just the part of the whole list that's in it, however many batches that takes.
random.seed(1)
for function in ["totient", "sum"]:
    for target in [math.factorial(12), 2**128, 2**4 * 3**50, 2**9 * 3**2 * (2**89 - 1) ** 2 * 5]:
        whole = solutions_of(function, target)
        for _ in range(3 if whole else 0):
            low, high = sorted(random.choice(whole) + random.randint(-1, 1) for _ in range(2))
            inside = [n for n in whole if low <= n <= high]
            question = [function, target, "--from", low, "--to", high]
            assert solutions_of(*question) == inside, question
            assert solutions_of(*question, "--last", 2000) == inside[-2000:], question
            assert not inside or run(*question, "-n", 0)[1][2].split()[1] == str(len(inside)), question

# The common divisor counts are all near 10^9, and the rare ones have few solutions below it.
for count, solutions in scan(10**9 - 200_000, 10**9).items():
    if len(solutions) > 3:
        expect_last_three(["count", count, "--to", 10**9], solutions)
for count in [1, 3, 5, 7, 25, 29, 31, 49, 105, 1024, 1344, 1345, 10**30, 2**10000, math.factorial(10000)]:
    expect_last_three(["count", count, "--to", 10**9], every_solution(count, 10**9) if count < 2000 else [])

for count in [1001, 65536, 103680, 1000000007]:
    solutions = every_solution(count, 10**18)
    expect_last_three(["count", count, "--to", 10**18], solutions)
    assert solutions_of("count", count, "--to", 10**18) == solutions, count

first = solutions_of("count", 100, "--to", 10**18, "-n", 1000)
expect(["count", 100, "--to", 10**18, "-n", 1000], every_solution(100, first[-1])[:1000], STOPPED)
assert len(first) == 1000

# The first in a range of any size is the smallest example, which is found another way.
for count in [720720, 2**30, 2**3 * 1009, 10**12]:
    assert solutions_of("count", count, "--to", 10**400, "-n", 1) == solutions_of("count", count, "-n", 0), count
