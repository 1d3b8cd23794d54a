#!/usr/bin/env python3
# Compares the built program, $PROGRAM, with a plain recursive search, on targets that no scan could
# reach. The reference shares no method with the program: it tests primes by Euler's criterion, finds
# roots by bisection, and collects whole sets.
import itertools
import math
import random
from collections import Counter
from functools import cache

from program import answers, run


@cache
def is_prime(n):
    if n < 10**10:
        return n > 1 and all(n % d for d in range(2, math.isqrt(n) + 1))
    # Half of all bases give -1 for a prime, and none does for a composite that always gives 1 or -1.
    roots = set()
    bases = random.Random(n)
    for _ in range(200):
        roots.add(pow(bases.randrange(2, n - 1), (n - 1) // 2, n))
        if not roots <= {1, n - 1}:
            return False
    return n - 1 in roots


def product(factors):
    return math.prod(p**e for p, e in factors.items())


def at_power(function, p, e):
    return p**e - p ** (e - 1) if function == "totient" else sum(p**i for i in range(e + 1))


def powers_with_value(function, value):
    for e in range(1, value.bit_length() + 2):
        low, high = 2, 2 << (value.bit_length() // e + 1)
        while low < high:
            middle = (low + high) // 2
            low, high = (middle + 1, high) if at_power(function, middle, e) < value else (low, middle)
        if at_power(function, low, e) == value and is_prime(low):
            yield low, e


def contributing_powers(function, factors):
    divisors = [1]
    for p, e in factors.items():
        divisors = [d * p**i for d in divisors for i in range(e + 1)]
    return sorted((p, e, d) for d in divisors for p, e in powers_with_value(function, d))


def reference(function, factors):
    powers = contributing_powers(function, factors)

    @cache
    def making(left, below):
        found = [(1, "")] if left == 1 else []
        for p, e, d in powers:
            if p >= below:
                break
            if left % d == 0:
                term = f"{p}^{e}" if e > 1 else f"{p}"
                found += [(n * p**e, f"{text} * {term}") for n, text in making(left // d, p)]
        return found

    return [f"{n} = {text[3:] or 1}" for n, text in sorted(making(product(factors), math.inf))]


def reference_count(function, factors):
    ways = Counter({product(factors): 1})  # By what's left to make.
    for _, powers in itertools.groupby(contributing_powers(function, factors), lambda power: power[0]):
        earlier = list(ways.items())
        for _, _, d in powers:
            ways.update({left // d: count for left, count in earlier if left % d == 0})
    return ways[1]


def compare(function, factors):
    target = product(factors)
    expected = reference(function, factors)
    code, lines = run(function, target)
    assert [line for line in lines if line[0].isdigit()] == expected, (function, target)
    ending = (0, "The list is complete.") if expected else (1, "There is no solution.")
    assert (code, lines[-1]) == ending, (function, target)


random.seed(1)
for function in ["totient", "sum"]:
    compare(function, {2: 10, 3: 5, 5: 2, 7: 1, 11: 1})  # 12!
    compare(function, {2: 128})
    compare(function, {2: 4, 3: 50})
    compare(function, {2: 3, 3: 2, 2**89 - 1: 2})
    for _ in range(25):
        primes = random.sample([3, 5, 7, 13, 31, 1031, 65537, 1000003, 2**31 - 1], 3)
        compare(function, {2: random.randint(1, 5)} | {p: random.randint(1, 2) for p in primes})

# The program checks its total only against a list that it finishes, and these are far too long.
for function in ["totient", "sum"]:
    for factors in [{2: 40, 3: 20}, {2: 30, 3: 8, 5: 4}, {2: 28, 3: 6, 7: 2, 1031: 1, 65537: 1}]:
        total = reference_count(function, factors)
        code, lines = run(function, product(factors), "--limit", 1)
        assert total > 100_000 and (code, lines[1]) == (0, f"Found {total} solutions."), (function, factors)

# A long list comes out whole and in order. Its length is from OEIS A055506.
code, lines = run("totient", math.factorial(14))
numbers = answers(lines)
assert (code, len(numbers), lines[-1]) == (0, 696647, "The list is complete.")
assert all(a < b for a, b in zip(numbers, numbers[1:]))

# The Fermat numbers past the fifth are composite, so a large power of two has just 32 solutions.
code, lines = run("totient", 2**1000)
assert (code, lines[1], lines[-1]) == (0, "Found 32 solutions.", "The list is complete.")

# There's a pattern for each partition of 50.
code, lines = run("count", 2**50)
assert (code, sum(line.startswith("p1") for line in lines)) == (0, 204226)

# A prime whose neighbor has only small factors is proved with no effort, whichever those are.
for bound in [10, 100, 400, 1024]:
    for side in [1, -1]:
        step = math.prod(p for p in range(bound) if is_prime(p)) << random.randint(10, 100)
        prime = next(n for n in itertools.count(step + side, step) if is_prime(n))
        code, lines = run("count", prime, "--effort", 0)
        assert (code, lines[-2:]) == (0, [f"p1^{prime - 1}", "The list is complete."]), (bound, side)
