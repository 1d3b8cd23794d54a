# preimage

Finds every positive integer with a given totient, divisor sum or divisor count. It factors the
target, finds the prime powers that could contribute and combines them, so it never scans a range,
and a target can have any number of digits.

Build it with `stet build -o out/preimage`.

```console
$ out/preimage sum 24
Numbers whose divisor sum is 24 = 2^3 * 3
Found 3 solutions.
14 = 2 * 7
15 = 3 * 5
23 = 23
The list is complete.

$ out/preimage totient 14
Numbers whose totient is 14 = 2 * 7
A number's totient is the product of those of its prime powers.
Only these prime powers have a totient that divides 14:
  2 gives 1
  2^2 gives 2
  3 gives 2
None of them gives a multiple of 7, which the target is.
There is no solution.

$ out/preimage count 12
Numbers whose divisor count is 12 = 2^2 * 3
There are infinitely many. The smallest is:
60 = 2^2 * 3 * 5
These are their patterns, for any different primes p1, p2 and so on:
p1^2 * p2 * p3
p1^3 * p2^2
p1^5 * p2
p1^11
The list is complete.

$ out/preimage totient 2432902008176640000 --limit 2
Numbers whose totient is 2432902008176640000 = 2^18 * 3^8 * 5^4 * 7^2 * 11 * 13 * 17 * 19
Found 8389371542 solutions.
2432902011297772771 = 1510913251 * 1610219521
2432902011308078881 = 1429428001 * 1702010881
The list stops here because of --limit.

$ out/preimage totient 4 | grep '^[0-9]' | cut -d' ' -f1
5
8
10
12
```

| Option | What it does |
|-|-|
| `-n N`, `--limit N` | Prints only the first N solutions or patterns. With 0, you get just the number of solutions, or for `count` the smallest example. |
| `--effort N` | Sets how hard to try to split or prove each number above 2^64, in units of about 0.1 s. The default is 10. |
| `--max-divisors N` | Gives up on a target with more divisors than this, since they're all held in memory. The default is 2,000,000. |

| Exit code | Meaning |
|-|-|
| 0 | There are solutions, and every branch was resolved. |
| 1 | There is no solution. |
| 2 | The command line is wrong. |
| 3 | A branch is unresolved, and the last lines say which. What's printed is right, but answers may be missing. |

A branch is unresolved if a factor of the target can't be split, if a large prime can't be proved
prime, or if the target has too many divisors. No answer rests on a prime that's merely probable.

The first answers for a target below 2^64 take a few seconds at most, as do those for 10^100. Time
grows with the target's divisors, so 25! takes about 80 s. A list of solutions also takes memory
as it goes: the 16 million whose totient is 16! take 45 s and 1 GB.

## How it's checked

**Proved**
- The factors that are shown for a target multiply to it.
- The check on a solution passes exactly when its bases increase, the textbook formula on its
  factors gives the target, and their product is above the solution before it.
- The check on a pattern passes only if the pattern has the target as its divisor count.
- The verdict "complete" is reached only if the listing ran to its end, with no factor of the target
  and no candidate left in doubt. So is "no solution", unless the target is ruled out before any
  search, as 0 and an odd totient are. The words that are printed for a verdict are only tested.

**Checked on every run.** Each solution, pattern and smallest example goes through those checks
before it's printed, and patterns are checked to be in order. A finished list of solutions is
compared with a count that's worked out separately. The program stops if any of these fails.

**Only tested**
- That no solution or pattern is missing, that the smallest example is the smallest, and that the
  reasons for no solution are true. Small targets are compared with a scan, and large ones with a
  plain search and with published counts.
- That what's called prime is prime. Below 2^64 that's decided by a Miller-Rabin test that has no
  exceptions there, and above it by Pocklington's or Morrison's theorem.
