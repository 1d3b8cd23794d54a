# Reviews

## 2027-01-09, at 750ebc7
No wrong answer, panic or false verdict was found. There's one bug, in speed.

### What was tried
- 11,700 random command lines with products, ranges, `--limit` and `--last`, against a sieve and a
  separate search. They had primes on both sides of 2^64, and bounds on and beside a solution.
- 500 targets with composites that share large primes, as products and in digits, at effort 0 and 1.
- The patterns and the smallest example for every divisor count below 1,200, strong pseudoprimes,
  malformed products, the 100,000-digit limit, extreme options, and a full or closed output.
- The last 3 up to 10^9 for every count up to 1,400 (0.2 s at most), and about 80 large commands,
  timed four at a time on four cores. The six timings that were taken from README.md hold.

### Bug: the first solution of `count` in a wide range can take minutes, with no `--from`
Input: `count 2432902008176640000 --to 10^1000 --limit 1`. The target is 20!, which is below 2^64.

The right answer is the 127-digit smallest example, within seconds. `count 2432902008176640000
--limit 0` prints that number in under 0.1 s. README.md says that "the first answers for a target
below 2^64 take a few seconds at most", and names a count's first solutions with no `--from` as
quick. The ticket for ranges allowed other ranges to be slow, but asked that README.md say
which, and this kind isn't in its list.

The program took 255 s to print one solution. These are slow too, each with `--limit 1`:

| Target | `--to` | What it did |
|-|-|-|
| 2432902008176640000 | 10^200 | One solution after 42 s. |
| 2432902008176640000 | 10^100 | "No solution in the range" after 19 s. |
| 18401055938125660800 | 10^300 | One solution after 177 s. |
| 18401055938125660800 | 10^200 | "No solution in the range" after 89 s. |
| 10^100 | 10^5000 | Nothing after 100 s, when it was stopped. With no range it takes under 0.1 s. |

With `--to 10^18`, the first of these takes 0.1 s, so the usual contest bounds aren't affected.

### For the owner to decide
These follow from gaps that README.md or NOTES.md names, so they aren't counted as bugs.
1. **A short product can fill the memory within seconds.** `totient 2^332000 -n 1` passed 4 GB in
   0.5 s, and `totient '2^300000*3^5' -n 1` in 3 s. Both were stopped there. The second's divisors
   alone would need over 30 GB. `--max-divisors` counts divisors whatever their size, and README.md
   warns only that such a target takes minutes. Should it give up on these?
2. **Writing out a large prime often still gives exit code 3.** Of 40 random primes P of each size,
   `totient '2*P'` was unresolved for none at 30 digits, 2 at 40, 4 at 50, 12 at 60 and 32 at 100.
   One is 3475998011083179725412976616484950994733. `count 2 --to 10^100 --last 3` likewise lists
   no solution. Is that enough for the targets that you build?
3. **A range of one number can be out of reach.** `count 240 --from 10^18 --to 10^18` and the same
   for 8 had no answer after 100 s, though factoring 10^18 would settle them. And
   `count 4 --to 10^30 --last 1` passed 4 GB in 82 s with no answer. Nothing in the run warns of it.
4. **README.md's pipeline cuts an example that's too long for digits.** `count 2^10000 -n 0 |
   grep '^[0-9]' | cut -d' ' -f1` prints `2^31`, which is only the example's first factor.

## 2027-01-09, a second review, at df19761
No new bug was found. The code hasn't changed since the review above, so its bug is still open.

### What was tried
- 1,234 ranges of 1,023 to 349,186 solutions, with `--limit` and `--last` on and beside the sizes at
  which a listing starts a new batch. Counts were compared with a sieve, and totients and sums with
  the program's own list for no range.
- 3,000 targets made from a known answer, with powers of primes on both sides of 1,024, 2^32 and
  2^64, at effort 0 and 1. No resolved run missed its answer, and every printed solution was right.
- 2,468 targets below 2^110 against a separate count: the total for 1,008, and the prime powers and
  dead ends in the reason for 1,460. Printed factors were fed back in as targets and as bounds.
- The first 1,000 up to 10^18 for all 2,501 divisor counts that occur there (0.2 s at most), the
  same up to 10^30 for 300 counts, and about 100 other large commands, most timed four at a time.
- A terminal, a slow reader on a non-blocking pipe, a limit on file size, interrupted runs, and
  repeated, misplaced or oddly written options. `-n +2` and `-n -0` are accepted, and do no harm.

### For the owner to decide
These follow from gaps that README.md or NOTES.md names, or could be wanted, so they aren't counted
as bugs.
1. **The first answer for a round target can fill the memory.** `totient 10^500 -n 1` took 59 s and
   3.5 GB. `totient 10^1000 -n 1` passed 12 GB after 7 minutes with no answer, and was stopped there.
   It has half the divisors that `--max-divisors` allows. Unlike those in the first review's item 1,
   they'd fit in under 1 GB. For such a run README.md warns only of time. Should it give up sooner?
2. **A range that's plainly empty costs as much as any other.** `totient 15511210043330985984000000
   --to 10^18` took 73 s and 6.4 GB to say that there's no solution in the range. The target is 25!,
   which is above the bound, and no number is below its own totient. Should that be quicker?
3. **A right and full answer can get exit code 3.** `count 2 --from 10^39 --to 10^40 -n 2` prints the
   two smallest primes there, both proved. It then says "Answers may be missing", because the third,
   10^39 + 81, wasn't proved. NOTES.md has this rule, but a script would throw the answer away.
4. **A slow list is held back when it goes to a pipe or a file.** `count 2 --from 10^60 --to 10^61 |
   head -3` took 51 s, though a terminal shows those lines in 2 s. Interrupting such a run loses
   what's held. From 10^40, a terminal had 44 solutions after 6 s, and a pipe got none.
5. **`--limit` doesn't shorten a reason for no solution.** `totient` of the product of the primes up
   to 71, with `-n 1`, prints 88,056 lines (4 MB). Is a reason that long of use?
