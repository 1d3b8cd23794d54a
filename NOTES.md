# Notes

## Rules that must always hold
1. Every answer gives exactly the target, and lies in the range if there is one. It's the whole first
   word of its line, and no other line begins with a digit.
2. Every answer appears once, in increasing order.
3. The factorization beside an answer multiplies out to it, and its factors really are primes.
4. What I'm told of a list is true. It's called complete, or empty, only when every branch has been
   resolved and no answer in the range is missing. A reason for no solution is true too.
5. Unless a branch is unresolved, `--limit` gives the very smallest solutions in the range, and
   `--last` the very largest.
6. When there are infinitely many answers and no range, I get each exponent pattern once, and no
   answer is smaller than the one that's called the smallest.
7. A product stands for exactly the number that it multiplies out to.
8. If I write out a target's primes, the run never says that a factor of the target wasn't split.

## Other rules

### Reading numbers
- A target of 0 is a question with no solution, a bound may be 0, and a negative number is a wrong
  command line.
- In a product, spaces may stand only beside a `*`. A factor may be 0, 1 or repeated, and a power of
  0 or 1 may have any exponent from 1 up.
- A product with a power that's too long is refused even if it comes to 0, so `0 * 2^999999` is a
  wrong command line.
- A factor that I write isn't taken to be prime. It's split or proved like any other number, with
  the help of the other factors.

### What's printed
- A target that's ruled out at a glance has no factors in its heading, even if it was written as a
  product.
- There's one smallest example for the whole answer, and not one for each pattern.
- Only patterns begin with `p1`. A pattern has its largest exponent first, and patterns come in
  dictionary order of their exponents.
- A `--limit` or `--last` that leaves nothing out doesn't stop a list from being called complete.
- A range with no solution in it is called empty under `--limit 0` too, and never gets "Found 0".

### Unresolved runs
- While a factor of the target is in doubt, the target is said to have "at least" so many divisors,
  and a divisor count's example is only "the smallest that was found".
- A target that's over both of the limits of `--max-divisors` is only said to have too many divisors.
- `count` with `--limit 0` and no range lists no divisors, so `--max-divisors` doesn't apply to it.
  A factor that's in doubt still leaves it unresolved.
- `count` with a range is unresolved for a target that it can't factor, or that has more divisors
  than `--max-divisors`, though its search needs neither. A range that's ruled out at a glance comes
  first.
- An unresolved run that lists a whole range still says how many it found there, unless that's none.
- For `count` with a range, a number whose largest prime can't be proved isn't printed or counted,
  and leaves the run unresolved. It still takes a place under `--limit` or `--last`, so that the run
  ends where few primes can be proved. So does the one after them, which shows that there are more.
- `--effort` counts steps and not time, so a command prints the same on every machine.
