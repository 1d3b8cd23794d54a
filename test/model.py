# A slow search for the numbers with a given divisor count, which puts primes into each pattern.
import math
from functools import cache

PRIMES = [n for n in range(2, 32_000) if all(n % d for d in range(2, math.isqrt(n) + 1))]


# A power whose part has the primes q0, q1, ... is at least the product of (p^(2^k))^(qk - 1). So give
# the count's largest primes to the smallest numbers p^(2^k), where p is a prime from `start` on.
@cache
def lower_bound(count, start):
    factors = [q for q in reversed(PRIMES) if count % q == 0 for e in range(1, 64) if count % q**e == 0]
    slots = sorted(p ** (1 << k) for p in PRIMES[start : start + len(factors)] for k in range(4))
    return math.prod(slot ** (q - 1) for slot, q in zip(slots, factors))


# Yields the exponents, largest first, of each pattern that has a number up to `top`.
def patterns(count, most, start, top):
    if count == 1:
        yield []
    elif lower_bound(count, start) <= top:
        for part in range(2, most + 1):
            if count % part == 0 and (room := top // PRIMES[start] ** (part - 1)):
                yield from ([part - 1, *rest] for rest in patterns(count // part, part, start + 1, room))


# Puts primes into a pattern. Those with the same exponent rise, so the next is from `start` on.
def fill(exponents, unused, start, top):
    if not exponents:
        yield 1
        return
    e, rest, ties = exponents[0], exponents[1:], exponents.count(exponents[0])
    for at in range(start, len(unused)):
        best = unused[at : at + ties] + unused[:at] + unused[at + ties :]
        if math.prod(p**f for f, p in zip(exponents, best)) > top:
            return
        power, others = unused[at] ** e, unused[:at] + unused[at + 1 :]
        yield from (power * n for n in fill(rest, others, at if ties > 1 else 0, top // power))
    assert False, "too few primes"


# Returns the numbers up to `top` that have `count` divisors. Their primes have to be among PRIMES.
def every_solution(count, top):
    found = patterns(count, top.bit_length(), 0, top)
    return sorted(n for pattern in found for n in fill(pattern, PRIMES, 0, top))
