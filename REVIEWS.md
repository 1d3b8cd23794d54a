# Reviews

## 2027-01-09, at 750ebc7
No wrong answer, panic or false verdict was found. There's one bug, in speed.

### What was tried
- 11,700 random command lines with products, ranges, `--limit` and `--last`, against a sieve and a
  separate search. They had primes on both sides of 2^64, and bounds on and beside a solution.
- 500 targets with composites that share large primes, as products and in digits, at effort 0 and 1.
- The patterns and the smallest example for every divisor count below 1,200, strong pseudoprimes,
  malformed products, the 100,000-digit limit, extreme options, and a full or closed output.
- The last 3 up to 10^9 for every count up to 1,400 (0.2 s at most), and about 80 large commands,
  timed four at a time on four cores. The six timings that were taken from README.md hold.

### Bug: the first solution of `count` in a wide range can take minutes, with no `--from`
Input: `count 2432902008176640000 --to 10^1000 --limit 1`. The target is 20!, which is below 2^64.

The right answer is the 127-digit smallest example, within seconds. `count 2432902008176640000
--limit 0` prints that number in under 0.1 s. README.md says that "the first answers for a target
below 2^64 take a few seconds at most", and names a count's first solutions with no `--from` as
quick. The ticket for ranges allowed other ranges to be slow, but asked that README.md say
which, and this kind isn't in its list.

The program took 255 s to print one solution. These are slow too, each with `--limit 1`:

| Target | `--to` | What it did |
|-|-|-|
| 2432902008176640000 | 10^200 | One solution after 42 s. |
| 2432902008176640000 | 10^100 | "No solution in the range" after 19 s. |
| 18401055938125660800 | 10^300 | One solution after 177 s. |
| 18401055938125660800 | 10^200 | "No solution in the range" after 89 s. |
| 10^100 | 10^5000 | Nothing after 100 s, when it was stopped. With no range it takes under 0.1 s. |

With `--to 10^18`, the first of these takes 0.1 s, so the usual contest bounds aren't affected.

### For the owner to decide
These follow from gaps that README.md or NOTES.md names, so they aren't counted as bugs.
1. **A short product can fill the memory within seconds.** `totient 2^332000 -n 1` passed 4 GB in
   0.5 s, and `totient '2^300000*3^5' -n 1` in 3 s. Both were stopped there. The second's divisors
   alone would need over 30 GB. `--max-divisors` counts divisors whatever their size, and README.md
   warns only that such a target takes minutes. Should it give up on these?
2. **Writing out a large prime often still gives exit code 3.** Of 40 random primes P of each size,
   `totient '2*P'` was unresolved for none at 30 digits, 2 at 40, 4 at 50, 12 at 60 and 32 at 100.
   One is 3475998011083179725412976616484950994733. `count 2 --to 10^100 --last 3` likewise lists
   no solution. Is that enough for the targets that you build?
3. **A range of one number can be out of reach.** `count 240 --from 10^18 --to 10^18` and the same
   for 8 had no answer after 100 s, though factoring 10^18 would settle them. And
   `count 4 --to 10^30 --last 1` passed 4 GB in 82 s with no answer. Nothing in the run warns of it.
4. **README.md's pipeline cuts an example that's too long for digits.** `count 2^10000 -n 0 |
   grep '^[0-9]' | cut -d' ' -f1` prints `2^31`, which is only the example's first factor.
