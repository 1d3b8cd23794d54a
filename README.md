# preimage

preimage finds every positive integer that has a given totient, divisor sum or divisor count. It's
for the problem setters of a programming club, who need nasty test cases, such as every number whose
divisors add up to a given total.

The totient of n is how many of the numbers from 1 to n share no factor with n. The totient of 12 is
4, for 1, 5, 7 and 11, and the totient of 1 is 1. The divisors of 12 are 1, 2, 3, 4, 6 and 12, so its
divisor sum is 28 and its divisor count is 6.

The value that you ask for is called the target. The program factors it, finds the prime powers that
could contribute and combines them. It never scans a range, so a target can be very large.

## Getting started

Build the program with `stet build -o out/preimage`. Then give it `totient`, `sum` or `count`, and a
target. It prints each solution with its factorization, smallest first.

```console
$ out/preimage sum 24
Numbers whose divisor sum is 24 = 2^3 * 3
Found 3 solutions.
14 = 2 * 7
15 = 3 * 5
23 = 23
The list is complete.
```

Say that your problem allows inputs up to 10^9, and you want the three largest that have 240
divisors. Only answers begin with a digit, and the answer is the line's first word, so this puts
them in a file:

```console
$ out/preimage count 240 --to 10^9 --last 3 | grep '^[0-9]' | cut -d' ' -f1 > out/inputs.txt
$ cat out/inputs.txt
999996192
999997440
999999792
```

When there's no solution, the program says why.

```console
$ out/preimage totient 14
Numbers whose totient is 14 = 2 * 7
A number's totient is the product of those of its prime powers.
Only these prime powers have a totient that divides 14:
  2 gives 1
  2^2 gives 2
  3 gives 2
None of them gives a multiple of 7, which the target is.
There is no solution.
```

A divisor count above 1 has infinitely many solutions. So unless you give `--to`, you get the
smallest of them, and the patterns of exponents that they all follow.

```console
$ out/preimage count 12
Numbers whose divisor count is 12 = 2^2 * 3
There are infinitely many. The smallest is:
60 = 2^2 * 3 * 5
These are their patterns, for any different primes p1, p2 and so on:
p1^2 * p2 * p3
p1^3 * p2^2
p1^5 * p2
p1^11
The list is complete.
```

## Using it

### Options

| Option | What it does |
|-|-|
| `--from A`, `--to B` | Keeps the solutions with A ≤ n ≤ B. Either one makes a range. With a range, `count` lists numbers in place of patterns, and it needs `--to`. |
| `-n N`, `--limit N` | Prints only the first N solutions or patterns. With 0, you get just the number of solutions, or for `count` with no range the smallest example. |
| `--last N` | Prints only the N largest solutions, still in increasing order. N is at least 1. It can't be used with `--limit`, and for `count` it needs `--to`. |
| `--effort N` | Sets how hard to try to split or prove each number above 2^64, in units of about 0.1 s. The default is 10. |
| `--max-divisors N` | Gives up on a target with more divisors than this, since they're all held in memory. The default is 2,000,000. `totient` and `sum` also give up when the target's divisors times its decimal digits exceed 100 times N. |

### Writing large numbers

A target, `--from` or `--to` is in digits, or is a product such as `'2^8 * 3^4 * 5'` or `10^18`.
Quote a product, so that the shell passes it as one argument. Its factors may come in any order and
needn't be prime, and an exponent is at least 1. A product or a power may have up to 100,000 digits,
while plain digits have no limit. The other options take digits alone.

A target that's a product is factored one written number at a time. So write out its large primes
if you know them, and they won't have to be found. One above 2^64 still has to be proved prime.

### Reading the output

A smallest example of more than 10,000 digits is shown only as a product, with no spaces, as in
`2^1000000006*3`. Each line reaches a pipe or a file within about a second, so you can stop a slow
list and keep what it has found.

With no range, `totient` and `sum` give the number of solutions before the list. A range gets its
number after a whole list, or under `--limit 0`.

A range is ruled out at a glance when `--to` is below the target of `totient` or `count`, or `--from`
is above the target of `sum`. The target isn't factored, and the run only says that there's no
solution in the range, even if there's none anywhere. But 0 and an odd totient above 1, which are
ruled out at a glance too, keep their reasons under any range.

### Exit codes

| Exit code | Meaning |
|-|-|
| 0 | There are solutions, and every branch of the search was resolved. |
| 1 | There is no solution, or none in the range. |
| 2 | The command line is wrong. |
| 3 | A branch is unresolved, and the last lines say which. What's printed is right, but answers may be missing. |
| 101 | Output was lost, as on a full disk, whatever the verdict. Or else one of the checks below failed. Standard error says which. |
| 141 | The pipe was closed, as after `head`, and the run ended quietly. |

A branch is unresolved if a factor of the target can't be split, if a large prime can't be proved
prime, or if the target is more than `--max-divisors` allows. No answer rests on a prime that's merely
probable.

## Which runs are slow

### Large targets

The first answers for a target below 2^64 take a few seconds at most, as do those for 10^100. Time
grows with the target's divisors, so 25! takes about 80 s. These can be costly too:
- A run that's within `--max-divisors` can still take gigabytes. `totient 10^500 -n 1` takes 3.5 GB.
- A list of solutions takes memory as it goes. The 16 million whose totient is 16! take 45 s and
  1 GB, and the first 4 million for 20! take 1.4 GB. So give a longer list a `--limit`.
- `--effort` is for each number, and not for the run. A target with an unresolved factor and many
  divisors can have a thousand hard candidates, at about a second each. `--effort 0` is quick.
- A target of thousands of digits can take minutes whatever the effort, as `sum` of 2^10000 and
  `count` of 10000! do.
- `count` of a huge target takes memory as well as time. `count 2^100000 -n 1` took 48 s and 630 MB.

### Ranges

The last 3 for the totient 20! take a second. So do the 3 on either side of 10^15 for the totient
17!, the last 3 up to 10^9 for a divisor count, and the first 1,000 up to 10^18 with 100 divisors.
With no `--from`, so do the first ten solutions, or the word that there are none, for any divisor
count below 2^64 and any `--to` up to 10^1000. These kinds take longer:
- **A divisor count that many numbers have, near a large bound.** That's `--last` with a large `--to`,
  or any large `--from`, however narrow the range. Every choice of all but the largest prime is tried.
  Up to 10^12, the last 3 with 64 divisors take 10 s. Up to 10^18, those with 4 take 30 s and 1.7 GB,
  and most counts up to several thousand are out of reach. Counts with few choices stay quick
  there, such as 2, 1001, 65536 and 103680.
- **The first solutions for a far larger divisor count or `--to`.** For 18401055938125660800 up to
  10^99999 they take 15 s, and for 2^3000 up to 10^20000 they take over a minute.
- **A totient or a divisor sum with billions of solutions.** A range or `--last` takes about ten
  times the memory that `--limit` alone does, and a bound in the thick of the solutions takes time
  too. For the totient 20!, such a bound takes 4 s and 600 MB. For 22! it takes 25 s and 2.2 GB, and
  `--last` alone takes 5 s and 1 GB.
- **Counting a range that has millions.** `--limit 0` goes through them all, so the 38 million up to
  10^15 for the totient 17! take two minutes. `--last N` holds its N solutions in memory.
- **A divisor count whose solutions have a prime above 2^64.** Each such prime has to be proved, which
  can take 2 s at the default effort. Far above that, most can't be, and the run is unresolved.

## What you can rely on

The program carries claims, which Stet's compiler proves for every input. They're about the plain
definitions in src/theory.stet, which count and add up divisors and count the numbers that share no
factor. The textbook formulas are proved from those. `stet prove` checks the proofs, and
`stet test --scripts` runs the tests.

### Taken on trust

The proofs assume that the prime test was right each time that it called a number prime or composite
in that run. Below 2^64 that's a Miller-Rabin test that has no exceptions there, and above it
Pocklington's or Morrison's theorem. Those results aren't proved here, and the arithmetic of the
tests is only tested. It's proved that no larger number n is called prime by Miller-Rabin alone, and
that enough of n - 1 or n + 1 has been factored before a theorem is used.

### Proved

**Nothing is missing when every branch is resolved.** If the program says that there's no solution,
or none in the range, then there is none. For a totient or a divisor sum, no prime power that could
contribute is overlooked, and the total is never too low. A complete list of patterns has every
pattern, and every number with that divisor count fits one of them. No number below the example
that's called the smallest has that divisor count.

**A range is exact when every branch is resolved.** Its total is right, and a list that's called
complete has all of its solutions. If `--limit N` cuts a range's list, you get just the N smallest,
and if `--last N` cuts any list, you get just the N largest. In both cases, some really were left out.

**The verdict is honest in every run.** A list is called complete only if it ran to its end. A run is
called unresolved exactly when a factor or a possible prime was left in doubt, or the target was
found to be more than `--max-divisors` allows. The closing lines match the verdict.

**The limits are kept in every run.** `--limit N` and `--last N` list at most N solutions or patterns.
With no range, `--limit` is said to have stopped the list only if N is 0 or the search had another
answer. For a totient, a divisor sum or a list of patterns, the target's divisors are listed only if
`--max-divisors` allows them. A range that can be ruled out at a glance always is, and the target
isn't factored.

**The target is the number that you wrote.** Plain digits are read exactly. Once a product's bases
and exponents are read, it stands for exactly the number that they multiply out to. It's refused as
too large exactly when that number, or one of its powers, has more than 100,000 digits. The factors
that are found for a target multiply to it, and if they're all prime, the number of divisors that's
compared with `--max-divisors` is right. If you write a target as a product of primes, the run never
says that a factor wasn't split, though it may fail to prove that one above 2^64 is prime.

### Checked on every run

The program stops if one of these checks fails. What each one guarantees is proved, but that they
never fail is only tested.

A solution is checked before it's printed. It then gives exactly the target, lies in the range, is
above all those before it, and comes with different primes whose powers multiply to it. With no
range, a finished list has to be as long as the total above it. So one that's called complete has
every solution, though the search that lists them isn't proved.

A pattern is checked in the same way. It then gives the target for any different primes, has its
largest exponent first, and comes after all those before it, so it comes once. The smallest example
is checked to have the target as its divisor count.

### Only tested

Small targets are compared with a scan, and large ones with a plain search and with published counts.

**Some facts about a list are only tested.** With no range, these are that the total isn't too high
when `--limit` or `--last` cuts the list, and that `--limit` gives the very smallest. With a range,
they're when its total is printed, that the line about `--limit` or `--last` is right in an
unresolved run, and that a target with no solution at all gets its reason unless the range is ruled
out at a glance.

**So is the text that goes in and out.** That covers reading the command line, including a product's
bases and exponents, the exit code for each verdict, and how ranges, totals, factors, patterns and
the example are written. It covers the lines that give a reason for no solution or name an unresolved
branch. It also covers that an answer is the first word of its line, and that no other line looks
like one.

**So is how far a run gets.** The claims would allow leaving any number in doubt, and don't say that
a run ends, or how much time and memory it takes. Only tests show that a written prime splits any
composite that's written beside it, and that numbers which share a factor are split at it.

**So is the timing of the output.** Tests show that a line reaches a pipe or a file in good time, and
that a run stops, and says so, within a thousand answers of losing any output. It's only proved that
the output is flushed after the heading, at the end, and before a range's next solution is searched
for or proved.

## Which file does what

These modules are in src/, and most have their tests beside them.

| Modules | What they do |
|-|-|
| main, products | They read the command line, and the numbers in it. |
| report and its report_ parts | They answer a question from start to end. The main claims are in report.stet. |
| cuts, ranges, limits | They stand for `--limit` and `--last`, for `--from` and `--to`, and for `--max-divisors`. |
| factoring, primes, proving, divisors | They factor the target, prove its primes and list its divisors. |
| candidates, counting | They find the prime powers for a totient or a divisor sum, and count the solutions. |
| ordered_search | It lists the solutions for a totient or a divisor sum with no range. |
| range_search | It finds those in a range, or the largest. |
| assembly, lower_bounds | They find the numbers in a range that have a divisor count. |
| listing, shortlist | They put what either search of a range finds in order, a batch at a time. |
| patterns, smallest | They find a divisor count's patterns and its smallest example. |
| checker | It checks each answer before it's printed. |
| reasons, verdicts, output | They explain an empty answer, decide what may be said of a list, and flush the lines. |
| numbers, functions, theory | They hold the arithmetic, the three functions, and the definitions for the claims. |

Most of the lemmas are in src/proofs/. The tests in src/end_to_end/ run whole commands on a simulated
machine, and the scripts in test/ try the built program on large inputs. NOTES.md has the finer rules.
