#!/usr/bin/env python3
# Tries the built program, $PROGRAM, on the largest products, and holds each run to a few seconds.
import math
import random
from functools import partial

import program
from model import PRIMES

run = partial(program.run, seconds=5)


def text(powers):
    return " * ".join(f"{base}^{e}" if e > 1 else f"{base}" for base, e in powers)


def value(powers):
    return math.prod(base**e for base, e in powers)


def expect_factors(product, powers):
    code, lines = run("sum", product, "--max-divisors", 0)
    assert lines[0] == f"Numbers whose divisor sum is {value(powers)} = {text(powers)}", product[:80]
    count = math.prod(e + 1 for _, e in powers)
    assert (code, lines[2:]) == (3, [f"  The target has {count} divisors, which is more than --max-divisors."])


# A product gives just what its digits do, wherever those can be factored.
random.seed(1)
for _ in range(60):
    bases = random.choices([1, 2, 4, 6, 15, 1031, 1031 * 65537, 2**31 - 1, 6 * (2**61 - 1), 10**20], k=3)
    powers = [(base, random.randint(1, 2)) for base in bases]
    for command in ["totient", "sum", "count"]:
        options = ["-n", 3, "--max-divisors", 5000]
        assert run(command, text(powers), *options) == run(command, value(powers), *options), powers

# Dividing these out one prime at a time would take longer than a run is given.
expect_factors("2^332192", [(2, 332192)])
expect_factors("10^99999", [(2, 99999), (5, 99999)])
expect_factors("*".join(["2"] * 60_000), [(2, 60_000)])

# These are within --max-divisors, but their divisors alone would take gigabytes.
for function in ["totient", "sum"]:
    for powers in [[(2, 332000)], [(2, 300000), (3, 5)]]:
        code, lines = run(function, text(powers), "-n", 1)
        divisors = f"{math.prod(e + 1 for _, e in powers)} divisors of up to {len(str(value(powers)))} digits"
        assert (code, lines[2:]) == (3, [f"  The target has {divisors}, which is more than --max-divisors allows."])

# 20000! has 77,338 digits. Its exponents are from Legendre's formula.
factorial = [(p, sum(20_000 // p**i for i in range(1, 15))) for p in PRIMES if p <= 20_000]
expect_factors("*".join(map(str, range(1, 20_001))), factorial)
expect_factors(text(reversed(factorial)), factorial)

# No effort could find these Mersenne primes again.
mersenne = [(2**e - 1, 50) for e in [61, 89, 107, 127, 521, 607]]
expect_factors(text(reversed(mersenne)), mersenne)

code, lines = run("count", 4, "--from", "2*3", "--to", "10^99999", "-n", 1)
assert (code, lines[1:3]) == (0, [f"Only those from 6 to {10**99999}.", "6 = 2 * 3"])

# What's too large is refused before it's multiplied out.
for product in ["2^" + "9" * 100_000, "9" * 60_000 + "^99999", "*".join(["10^99999"] * 14_000)]:
    for arguments in [[product], [6, "--from", product], [6, "--to", product]]:
        assert run("sum", *arguments, is_wrong=True) == (2, [])
