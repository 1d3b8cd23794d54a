// The command line of preimage, which runs divisor functions backward.
import big { Nat }
import cli
import io
import system
import ./factoring { Effort }
import ./report { Budget }
import ./verdicts { Verdict }

// Finds every integer with a given totient, divisor sum or divisor count.
data Options {
  limit: Size?,                    // print only the first N solutions or patterns
  effort: Effort = 10,             // how hard to try each number above 2^64, in about 0.1 s
  max_divisors: Size = 2_000_000,  // give up on a target with more divisors than this
  question: Question,
}

type Question =
  | totient(target: Text)  // the numbers n that share no factor with exactly TARGET of 1..n
  | sum(target: Text)      // the numbers whose divisors add up to TARGET
  | count(target: Text)    // the patterns of the numbers that have TARGET divisors

Options is cli.Cli { limit as "-n --limit N", question as "COMMAND" }

fn main() -> u8 {
  options = cli.read<Options>("preimage") catch e { return cli.report(e) }
  digits = match options.question {
    :totient(text) | :sum(text) | :count(text) => text
  }

  target = Nat.parse_decimal(digits, system.no_limit) else return cli.report(
    cli.invalid("preimage", "TARGET must be a whole number, in digits alone")
  )

  budget = Budget {
    limit: options.limit,
    effort: options.effort,
    max_divisors: options.max_divisors,
  }

  verdict = answer(options.question, target, budget) catch e {
    return io.report(101, "preimage: output was lost: {e}")
  }

  verdict.exit_code
}

fn answer(question: Question, target: Nat, budget: Budget) -> Verdict {
  verdict = match question {
    :totient(_) => report.invert(:totient, target, budget)
    :sum(_) => report.invert(:sum, target, budget)
    :count(_) => report.invert_count(target, budget)
  }

  report.flush()  // A verdict is about all that was printed, so none of that may have been lost.
  verdict
}
