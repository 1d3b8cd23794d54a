// The command line of preimage, which runs divisor functions backward.
import big { Nat }
import cli
import io
import ./cuts { Count }
import ./factoring { Effort }
import ./output
import ./products { Product }
import ./ranges { Range }
import ./report { Budget }
import ./verdicts { Verdict }

// Finds every integer with a given totient, divisor sum or divisor count.
// TARGET, A and B are in digits, or are products such as '2^8 * 3^4 * 5' or 10^18.
// totient and sum give up if TARGET's divisors times its digits exceed 100 times --max-divisors.
data Options {
  from: Text?,                     // print only the solutions that are at least A
  to: Text?,                       // print only the solutions that are at most B
  limit: Size?,                    // print only the first N solutions or patterns
  last: Count?,                    // print only the N largest solutions
  effort: Effort = 10,             // how hard to try each number above 2^64, in about 0.1 s
  max_divisors: Size = 2_000_000,  // give up on a target with more divisors than this
  question: Question,
} where limit is none or last is none, "--last can't be used with --limit"

type Question =
  | totient(target: Text)  // the numbers n that share no factor with exactly TARGET of 1..n
  | sum(target: Text)  // the numbers whose divisors add up to TARGET
  | count(target: Text)  // the numbers that have TARGET divisors, as patterns unless there's a --to

Options is cli.Cli {
  from as "--from A",
  to as "--to B",
  limit as "-n --limit N",
  last as "--last N",
  question as "COMMAND"
}

fn main() -> u8 {
  options = cli.read<Options>("preimage") catch e { return cli.report(e) }
  target = read_target(options.question) catch e { return cli.report(e) }
  range = read_range(options) catch e { return cli.report(e) }

  budget = Budget {
    cut: cuts.from_options(options.limit, options.last),
    effort: options.effort,
    max_divisors: options.max_divisors,
  }

  verdict = answer(options.question, target, range, budget) catch e {
    return io.report(101, "preimage: output was lost: {e}")
  }

  verdict.exit_code
}

fn read_target(question: Question) -> Product {
  match question {
    :totient(text) | :sum(text) | :count(text) => read_number("TARGET", text)
  }
}

fn read_range(options: Options) -> Range {
  range = Range { from: read_bound(options.from), to: read_bound(options.to) }
  if range.from is some(low) and range.ends_below(low) {
    fail cli.invalid("preimage", "--from is above --to")
  }

  lists_numbers = range.is_bounded() or options.last is not none
  if options.question is :count(_) and lists_numbers and range.to is none {
    fail cli.invalid("preimage", "count needs --to with --from or --last")
  }

  range
}

fn read_bound(text: Text?) -> Nat? { read_number("a bound", try text).number }

fn read_number(name: LogLine, text: Str) -> Product {
  products.parse(text) catch e { fail cli.invalid("preimage", "{name} {e.complaint}") }
}

fn answer(question: Question, target: Product, range: Range, budget: Budget) -> Verdict {
  verdict = match question {
    :totient(_) => report.invert(:totient, target, range, budget)
    :sum(_) => report.invert(:sum, target, range, budget)
    :count(_) if range.is_bounded() => report.invert_count_in(target, range, budget)
    :count(_) => report.invert_count(target, budget)
  }

  // A verdict is about all that was printed, so none of that may have been lost.
  output.flush_or_fail()
  verdict
}
