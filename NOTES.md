# Notes

## Open questions about the spec
- The spec says that the totient "counts smaller numbers sharing no factor". Read to the letter,
  that gives 1 a totient of 0. The program follows the usual convention, in which it's 1.
- "The smallest example" could be one for the whole answer, or one for each pattern. The program
  gives one for the whole answer.
- The spec doesn't say when to give up on a branch. The program takes a target of any size, and
  gives up only on a number that it can't factor or prove prime, or on a target with too many
  divisors to hold. The user can raise both thresholds.
- Should `--effort` be a budget for the whole run? It's for each number, so the totient
  20! * (2^89 - 1) * (2^107 - 1) spends about a second on each of 1,019 candidates, much of it on
  the same unsplit factor, and is unresolved anyway. One budget would end in seconds, but would
  find fewer of the answers.
- Should a list of hundreds of millions of solutions be possible? Keeping it in order takes memory
  as it goes, and nothing stops that, so the totient 20! with no `--limit` runs out of it. The
  program could refuse such a list without a `--limit`, or use a slower search in fixed memory.

## Rules that must always hold
1. Every answer gives exactly the target.
2. Every answer appears once, in increasing order.
3. A list is called complete only when every branch has been resolved, and then no answer is
   missing from it.
4. I'm told that there's no solution only when there is none, and the reason given is true.
5. The factorization beside an answer multiplies out to it, and its factors really are primes.
6. When there are infinitely many answers, I get each exponent pattern once, and no answer is
   smaller than the one that's called the smallest.

## Other rules
- A target is written in decimal digits alone. 0 is a question with no solution, and a negative
  number is a wrong command line.
- Only solutions and the smallest example begin with a digit, and only patterns begin with `p1`.
- A pattern has its largest exponent first, and patterns come in dictionary order of their exponents.
- A smallest example of more than 10,000 digits, such as 2^1000000006, is shown only as a product.
- While a factor of a divisor count is in doubt, the example is only "the smallest that was found".
- While a factor of the target is in doubt, it's said to have "at least" so many divisors.
- Lost output gives exit code 101, whatever the verdict. A closed pipe, as after `| head`, ends the
  run quietly with 141.
- A `--limit` that leaves nothing out doesn't stop a list from being called complete.
- `count` with `--limit 0` lists no divisors, so `--max-divisors` doesn't apply to it. A factor
  that's in doubt still leaves it unresolved.
- `--effort` counts steps and not time, so a command prints the same on every machine.
