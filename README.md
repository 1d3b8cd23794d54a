# preimage

Finds every positive integer with a given totient, divisor sum or divisor count. It factors the
target, finds the prime powers that could contribute and combines them, so it never scans a range,
and a target can have any number of digits.

Build it with `stet build -o out/preimage`.

```console
$ out/preimage sum 24
Numbers whose divisor sum is 24 = 2^3 * 3
Found 3 solutions.
14 = 2 * 7
15 = 3 * 5
23 = 23
The list is complete.

$ out/preimage totient 14
Numbers whose totient is 14 = 2 * 7
A number's totient is the product of those of its prime powers.
Only these prime powers have a totient that divides 14:
  2 gives 1
  2^2 gives 2
  3 gives 2
None of them gives a multiple of 7, which the target is.
There is no solution.

$ out/preimage count 12
Numbers whose divisor count is 12 = 2^2 * 3
There are infinitely many. The smallest is:
60 = 2^2 * 3 * 5
These are their patterns, for any different primes p1, p2 and so on:
p1^2 * p2 * p3
p1^3 * p2^2
p1^5 * p2
p1^11
The list is complete.

$ out/preimage totient 2432902008176640000 --limit 2
Numbers whose totient is 2432902008176640000 = 2^18 * 3^8 * 5^4 * 7^2 * 11 * 13 * 17 * 19
Found 8389371542 solutions.
2432902011297772771 = 1510913251 * 1610219521
2432902011308078881 = 1429428001 * 1702010881
The list stops here because of --limit.

$ out/preimage sum 72 --from 47
Numbers whose divisor sum is 72 = 2^3 * 3^2
Only those from 47 up.
51 = 3 * 17
55 = 5 * 11
71 = 71
Found 3 solutions in the range.
The list is complete.

$ out/preimage count 12 --to 1000000000 --last 2
Numbers whose divisor count is 12 = 2^2 * 3
Only those up to 1000000000.
999999987 = 3 * 7^2 * 6802721
999999996 = 2^2 * 3 * 83333333
Smaller solutions are left out because of --last.

$ out/preimage count '3*2^2' --from '2^3 * 3^2' --to 10^2
Numbers whose divisor count is 12 = 2^2 * 3
Only those from 72 to 100.
72 = 2^3 * 3^2
84 = 2^2 * 3 * 7
90 = 2 * 3^2 * 5
96 = 2^5 * 3
Found 4 solutions in the range.
The list is complete.

$ out/preimage totient 4 | grep '^[0-9]' | cut -d' ' -f1
5
8
10
12
```

The first word of a line that begins with a digit is a whole answer. A smallest example of more than
10,000 digits is shown only as a product, with no spaces, as in `2^1000000006*3`. Each line reaches a
pipe or a file within about a second, so you can stop a slow list and keep what it has found.

A target, `--from` or `--to` is in digits, or is a product such as `'2^8 * 3^4 * 5'` or `10^18`.
Quote a product, so that the shell passes it as one argument. Its factors may come in any order and
needn't be prime, and an exponent is at least 1. A product or a power may have up to 100,000 digits,
while plain digits have no limit. The other options take digits alone.

A target that's a product is factored one written number at a time. So write out its large primes
if you know them, and they won't have to be found. One above 2^64 still has to be proved prime.

A range is ruled out at a glance when `--to` is below the target of `totient` or `count`, or `--from`
is above the target of `sum`. The target isn't factored, and the run only says that there's no
solution in the range, even if there's none anywhere. But 0 and an odd totient keep their reasons.

| Option | What it does |
|-|-|
| `--from A`, `--to B` | Keeps the solutions with A ≤ n ≤ B. Either one makes a range, and a bound in plain digits can have any number of them. With a range, `count` lists numbers in place of patterns, and it needs `--to`. |
| `-n N`, `--limit N` | Prints only the first N solutions or patterns. With 0, you get just the number of solutions, or for `count` with no range the smallest example. |
| `--last N` | Prints only the N largest solutions, still in increasing order. N is at least 1. It can't be used with `--limit`, and for `count` it needs `--to`. |
| `--effort N` | Sets how hard to try to split or prove each number above 2^64, in units of about 0.1 s. The default is 10. |
| `--max-divisors N` | Gives up on a target with more divisors than this, since they're all held in memory. The default is 2,000,000. `totient` and `sum` also give up when the target's divisors times its decimal digits exceed 100 times N. |

| Exit code | Meaning |
|-|-|
| 0 | There are solutions, and every branch was resolved. |
| 1 | There is no solution, or none in the range. |
| 2 | The command line is wrong. |
| 3 | A branch is unresolved, and the last lines say which. What's printed is right, but answers may be missing. |
| 101 | Output was lost, as on a full disk, or one of the checks below failed. Standard error says which. |

A branch is unresolved if a factor of the target can't be split, if a large prime can't be proved
prime, or if the target is more than `--max-divisors` allows. No answer rests on a prime that's merely
probable.

The first answers for a target below 2^64 take a few seconds at most, as do those for 10^100. Time
grows with the target's divisors, so 25! takes about 80 s. Four other things can be costly:
- A run that's within `--max-divisors` can still take gigabytes. `totient 10^500 -n 1` takes 3.5 GB.
- A list of solutions takes memory as it goes. The 16 million whose totient is 16! take 45 s and
  1 GB, and the first 4 million for 20! take 1.4 GB. So give a longer list a `--limit`.
- `--effort` is for each number, and not for the run. A target with an unresolved factor and many
  divisors can have a thousand hard candidates, at about a second each. `--effort 0` is quick.
- A target of thousands of digits can take minutes whatever the effort, as `sum` of 2^10000 and
  `count` of 10000! do.

### Which ranges are slow

The last 3 for the totient 20! take a second. So do the 3 on either side of 10^15 for the totient
17!, the last 3 up to 10^9 for a divisor count, and the first 1,000 up to 10^18 with 100 divisors.
With no `--from`, so do the first ten solutions, or the word that there are none, for any divisor
count below 2^64 and any `--to` up to 10^1000. These kinds take longer:
- **A divisor count that many numbers have, near a large bound.** That's `--last` with a large `--to`,
  or any large `--from`, however narrow the range. Every choice of all but the largest prime is tried.
  Up to 10^12, the last 3 with 64 divisors take 10 s. Up to 10^18, those with 4 take 30 s and 1.7 GB,
  and most counts up to several thousand are out of reach. Counts with few choices stay quick
  there, such as 2, 1001, 65536 and 103680.
- **The first solutions for a far larger divisor count or `--to`.** For 18401055938125660800 up to
  10^99999 they take 15 s, and for 2^3000 up to 10^20000 they take over a minute.
- **A totient or a divisor sum with billions of solutions.** A range or `--last` takes about ten
  times the memory that `--limit` alone does, and a bound in the thick of the solutions takes time
  too. For the totient 20!, such a bound takes 4 s and 600 MB. For 22! it takes 25 s and 2.2 GB, and
  `--last` alone takes 5 s and 1 GB.
- **Counting a range that has millions.** `--limit 0` goes through them all, so the 38 million up to
  10^15 for the totient 17! take two minutes. `--last N` holds its N solutions in memory.
- **A divisor count whose solutions have a prime above 2^64.** Each such prime has to be proved, which
  can take 2 s at the default effort. Far above that, most can't be, and the run is unresolved.

## How it's checked

The claims are about the definitions in src/theory.stet, which count and add up divisors and count
the numbers that share no factor. The textbook formulas are proved from those. The main claims are
on `invert` and `invert_count` in src/report.stet, and on `invert_count_in` in
src/report_ranges.stet. Those on reading a product are on `parse` in src/products.stet. Most of the
lemmas are in src/proofs/.

**Taken on trust.** The proofs assume that the prime test was right each time that it called a
number prime or composite in that run. Below 2^64 that's a Miller-Rabin test that has no exceptions
there, and above it Pocklington's or Morrison's theorem. Those results aren't proved here, and the
arithmetic of the tests is only tested. It's proved that no larger number n is called prime by
Miller-Rabin alone, and that enough of n - 1 or n + 1 has been factored before a theorem is used.

**Proved, when every branch is resolved**
- If it says that there's no solution, or none in the range, then there is none.
- For a totient or a divisor sum, no prime power that could contribute is overlooked, and the total
  that it gives is never too low.
- If a range's list is called complete, none of the range's solutions is missing from it.
- The total that it gives for a range is exact.
- If `--last N` cuts a list, you get just the N largest solutions in the range. If `--limit N` cuts a
  range's list, you get just the N smallest. In both cases, some really were left out.
- If a list of patterns is called complete, it has every pattern, and every number with that divisor
  count fits one of them.
- No number below the example that's called the smallest has that divisor count.

**Proved for every run**
- A list is called complete only if it ran to its end.
- A run is called unresolved exactly when a factor or a possible prime was left in doubt, or the
  target was found to be more than `--max-divisors` allows. The closing lines match the verdict.
- For a totient or a divisor sum, the divisors are listed only if they're within both of the limits
  that `--max-divisors` sets.
- A range that can be ruled out at a glance always is, and the target isn't factored.
- `--limit N` and `--last N` list at most N solutions or patterns. With no range, it says that
  `--limit` stopped the list only if N is 0 or the search had another answer.
- The factors that are found for a target multiply to it. If they're all prime, the number of
  divisors that's compared with `--max-divisors` is right.
- Once a product's bases and exponents are read, it stands for exactly the number that they multiply
  out to. It's refused as too large exactly when that number, or one of its powers, has more than
  100,000 digits. Plain digits are read exactly, however many there are.
- If you write a target as a product of primes, it never says that a factor wasn't split. It may
  still fail to prove that one above 2^64 is prime, and then the run is unresolved.

**Checked on every run.** The program stops if one of these checks fails. What each one guarantees
is proved, but that they never fail is only tested.
- A solution is checked before it's printed. It then gives exactly the target, lies in the range, is
  above all those before it, and comes with different primes whose powers multiply to it.
- With no range, a finished list of solutions has to be as long as the total above it. So one that's
  called complete has every solution, though the search that lists them isn't proved.
- A pattern is checked before it's printed. It then gives the target for any different primes, has
  its largest exponent first, and comes after all those before it, so it comes once.
- The smallest example is checked to have the target as its divisor count.

**Only tested**
- With no range, that the number of solutions isn't too high when `--limit` or `--last` cuts the
  list, and that `--limit` gives the very smallest.
- When the line with a range's total is printed, and that a target with no solution at all gets its
  reason when its range isn't ruled out at a glance.
- That the line about `--limit` or `--last` is right when a range is unresolved.
- That branches get resolved. The claims would allow leaving any number in doubt.
- The lines of a reason for no solution, which are compared with the definitions for small targets,
  and the lines that say which branches are unresolved.
- Reading the command line, including a product's bases and exponents, the exit code for each
  verdict, and how the range, totals, factors, patterns and the example are written out.
- That a written prime also splits any composite that's written beside it, and that numbers which
  share a factor are split at it.
- That an answer is the first word of its line, and that no other line looks like an answer.
- That a line reaches a pipe or a file in good time. It's proved that the output is flushed after the
  heading, at the end, and before a range's next solution is searched for or proved.
- That a run stops, and says so, within a thousand answers of losing any output.
- That a run ends, and how much time and memory it takes.

Small targets are compared with a scan, and large ones with a plain search and with published counts.
