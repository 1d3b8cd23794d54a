# preimage

Finds every positive integer with a given totient, divisor sum or divisor count. It factors the
target, finds the prime powers that could contribute and combines them, so it never scans a range,
and a target can have any number of digits.

Build it with `stet build -o out/preimage`.

```console
$ out/preimage sum 24
Numbers whose divisor sum is 24 = 2^3 * 3
Found 3 solutions.
14 = 2 * 7
15 = 3 * 5
23 = 23
The list is complete.

$ out/preimage totient 14
Numbers whose totient is 14 = 2 * 7
A number's totient is the product of those of its prime powers.
Only these prime powers have a totient that divides 14:
  2 gives 1
  2^2 gives 2
  3 gives 2
None of them gives a multiple of 7, which the target is.
There is no solution.

$ out/preimage count 12
Numbers whose divisor count is 12 = 2^2 * 3
There are infinitely many. The smallest is:
60 = 2^2 * 3 * 5
These are their patterns, for any different primes p1, p2 and so on:
p1^2 * p2 * p3
p1^3 * p2^2
p1^5 * p2
p1^11
The list is complete.

$ out/preimage totient 2432902008176640000 --limit 2
Numbers whose totient is 2432902008176640000 = 2^18 * 3^8 * 5^4 * 7^2 * 11 * 13 * 17 * 19
Found 8389371542 solutions.
2432902011297772771 = 1510913251 * 1610219521
2432902011308078881 = 1429428001 * 1702010881
The list stops here because of --limit.

$ out/preimage totient 4 | grep '^[0-9]' | cut -d' ' -f1
5
8
10
12
```

| Option | What it does |
|-|-|
| `-n N`, `--limit N` | Prints only the first N solutions or patterns. With 0, you get just the number of solutions, or for `count` the smallest example. |
| `--effort N` | Sets how hard to try to split or prove each number above 2^64, in units of about 0.1 s. The default is 10. |
| `--max-divisors N` | Gives up on a target with more divisors than this, since they're all held in memory. The default is 2,000,000. |

| Exit code | Meaning |
|-|-|
| 0 | There are solutions, and every branch was resolved. |
| 1 | There is no solution. |
| 2 | The command line is wrong. |
| 3 | A branch is unresolved, and the last lines say which. What's printed is right, but answers may be missing. |
| 101 | Output was lost, as on a full disk, or one of the checks below failed. Standard error says which. |

A branch is unresolved if a factor of the target can't be split, if a large prime can't be proved
prime, or if the target has too many divisors. No answer rests on a prime that's merely probable.

The first answers for a target below 2^64 take a few seconds at most, as do those for 10^100. Time
grows with the target's divisors, so 25! takes about 80 s. Three other things can be costly:
- A list of solutions takes memory as it goes. The 16 million whose totient is 16! take 45 s and
  1 GB, and the first 4 million for 20! take 1.4 GB. So give a longer list a `--limit`.
- `--effort` is for each number, and not for the run. A target with an unresolved factor and many
  divisors can have a thousand hard candidates, at about a second each. `--effort 0` is quick.
- A target of thousands of digits can take minutes whatever the effort, as `sum` of 2^10000 and
  `count` of 10000! do.

## How it's checked

The claims are about the definitions in src/theory.stet, which count and add up divisors and count
the numbers that share no factor. The textbook formulas are proved from those. The main claims are
on `invert` and `invert_count` in src/report.stet, and most of the lemmas are in src/proofs/.

**Taken on trust.** The proofs about answers assume that the prime test was right each time that it
called a number prime or composite in that run. Below 2^64 that's a Miller-Rabin test that has no
exceptions there, and above it Pocklington's or Morrison's theorem. Those results aren't proved
here, and the arithmetic of the tests is only tested. It's proved that no larger number is called
prime by Miller-Rabin alone, and that the factors for a theorem multiply to an F with (F - 1)^2 > n.

**Proved**
- If it says that there's no solution, then there is none.
- With every branch resolved, no prime power that could contribute is overlooked, and there are no
  more solutions than it says that it found.
- A list of patterns that's called complete has every pattern, and every number with that divisor
  count fits one of them.
- No number below the example that's called the smallest has that divisor count.
- A list is called complete only if it ran to its end. The verdict is "unresolved" exactly when a
  factor or a candidate was left in doubt, or the divisors were needed and were too many. Each
  verdict gets its own closing words.
- `--limit N` lists at most N answers, and is blamed only if N is 0 or the search had another.
- The factors that are found for a target multiply to it. If they're all prime, the number of
  divisors that's compared with `--max-divisors` is right.

**Checked on every run.** The program stops if one of these checks fails. What each one guarantees
is proved, but that they never fail is only tested.
- A solution is checked before it's printed. It then gives exactly the target, is above all those
  before it, and comes with different primes whose powers multiply to it.
- A finished list of solutions has to be as long as the count. So one that's called complete has
  every solution, though the search that lists them isn't proved.
- A pattern is checked before it's printed. It then gives the target for any different primes, has
  its largest exponent first, and comes after all those before it, so it comes once.
- The smallest example is checked to have the target as its divisor count.

**Only tested**
- That the number of solutions isn't too high when `--limit` cuts the list.
- That branches get resolved. The claims would allow leaving any number in doubt.
- The lines of a reason for no solution, which are compared with the definitions for small targets,
  and the lines that say which branches are unresolved.
- Reading the command line, the exit code for each verdict, and how the total, factors, patterns
  and the example are written out.
- That no other line of the output looks like an answer.
- That a run stops, and says so, within a thousand answers of losing any output.
- That a run ends, and how much time and memory it takes.

Small targets are compared with a scan, and large ones with a plain search and with published counts.
