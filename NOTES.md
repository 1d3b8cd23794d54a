# Notes

## Open questions about the spec
- Is `0 * 2^999999` a wrong command line? The product is 0, but it has a power of more than 100,000
  digits in it. It's refused, as is any product with a factor that long.

## Rules that must always hold
1. Every answer gives exactly the target, and lies in the range if there is one.
2. Every answer appears once, in increasing order.
3. A list is called complete only when every branch has been resolved, and then no answer is
   missing from it. With a range, that's no answer in the range.
4. I'm told that there's no solution, or none in the range, only when there is none, and the reason
   given is true.
5. The factorization beside an answer multiplies out to it, and its factors really are primes.
6. When there are infinitely many answers and no range, I get each exponent pattern once, and no
   answer is smaller than the one that's called the smallest.
7. Unless a branch is unresolved, `--limit` gives the very smallest solutions in the range, and
   `--last` the very largest.
8. A product stands for exactly the number that it multiplies out to.
9. If I write out a target's primes, the run never says that a factor of the target wasn't split.
10. The first word of a line that begins with a digit is a whole answer, which gives exactly the
    target.

## Other rules
- A target of 0 is a question with no solution, a bound may be 0, and a negative number is a wrong
  command line.
- In a product, spaces may stand only beside a `*`. A factor may be 0, 1, composite or repeated, and
  a power of 0 or 1 may have any exponent from 1 up.
- A factor that I write isn't taken to be prime. It's split or proved like any other number, with
  the help of the other factors, and one that can't be proved leaves the run unresolved.
- A target that's ruled out at a glance, such as an odd totient, has no factors in its heading, even
  if it was written as a product. It keeps its reason under any range.
- The totient of 1 is 1.
- There's one smallest example for the whole answer, and not one for each pattern.
- Only solutions and the smallest example begin with a digit, and only patterns begin with `p1`.
- A pattern has its largest exponent first, and patterns come in dictionary order of their exponents.
- While a factor of a divisor count is in doubt, the example is only "the smallest that was found".
- While a factor of the target is in doubt, it's said to have "at least" so many divisors.
- A target that's over both of the limits of `--max-divisors` is only said to have too many divisors.
- Lost output gives exit code 101, whatever the verdict. A closed pipe, as after `| head`, ends the
  run quietly with 141.
- A `--limit` or `--last` that leaves nothing out doesn't stop a list from being called complete.
- `count` with `--limit 0` and no range lists no divisors, so `--max-divisors` doesn't apply to it.
  A factor that's in doubt still leaves it unresolved.
- `count` with a range gives up on a target that it can't factor, or that has more divisors than
  `--max-divisors`, though its search needs neither. A range that's ruled out at a glance comes first.
- A range with no solution in it is called empty under `--limit 0` too, and never gets "Found 0".
- An unresolved run that lists a whole range still says how many it found there, unless that's none.
- For `count` with a range, a number whose largest prime can't be proved isn't printed or counted,
  and leaves the run unresolved. It still takes a place under `--limit` or `--last`, so that the run
  ends where few primes can be proved. So does the one after them, which shows that there are more.
- `--effort` counts steps and not time, so a command prints the same on every machine.
