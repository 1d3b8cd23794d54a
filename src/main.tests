// These tests run the real main on a simulated machine.
import system { FakeEnv, FakeLog }
import server/scenarios { CommandResult, run_command }

// Runs the real main on a simulated machine. The arguments are quoted as in a shell.
pub fn run(arguments: Str) -> CommandResult {
  var result = CommandResult {}
  scenarios.run(main, autostart: false, () => { result = run_command(arguments) })
  result
}

pub fn expect_output(arguments: Str, exit_code: u8, lines: Str) {
  expect run(arguments) == CommandResult { exit_code, stdout: "{lines}\n" }
}

pub fn expect_refused(arguments: Str) {
  result = run(arguments)
  expect result.exit_code == 2 and result.stdout == "" and result.stderr != ""
}

// Calls main itself, so that the test's own fakes get its output. The arguments can't be quoted.
pub fn call_main(arguments: Str) -> u8 {
  env = FakeEnv { arguments: arguments.words().map(word => "{word}"), trusts_arguments: true }
  with Env = env { main() }
}

test "solutions come with their factorizations" with scenarios {
  expect_output("totient 8", 0, """
    Numbers whose totient is 8 = 2^3
    Found 5 solutions.
    15 = 3 * 5
    16 = 2^4
    20 = 2^2 * 5
    24 = 2^3 * 3
    30 = 2 * 3 * 5
    The list is complete.
    """)
}

test "1 is a solution too" with scenarios {
  expect_output("sum 1", 0, """
    Numbers whose divisor sum is 1
    Found 1 solution.
    1 = 1
    The list is complete.
    """)
}

test "0 is ruled out" with scenarios {
  expect_output("sum 0", 1, """
    Numbers whose divisor sum is 0
    The divisor sum of a positive integer is at least 1.
    There is no solution.
    """)
}

test "an odd totient is ruled out, however hard it is to factor" with scenarios {
  target = each("3", "7".repeat(6000))
  expect_output("totient {target}", 1, """
    Numbers whose totient is {target}
    The totient of 1 or 2 is 1, and every other totient is even.
    There is no solution.
    """)
}

test "a target with no candidates is explained" with scenarios {
  expect_output("sum 10", 1, """
    Numbers whose divisor sum is 10 = 2 * 5
    A number's divisor sum is the product of those of its prime powers.
    No prime power has a divisor sum that divides 10.
    There is no solution.
    """)
}

test "a factor that nothing supplies is named" with scenarios {
  expect_output("totient 14", 1, """
    Numbers whose totient is 14 = 2 * 7
    A number's totient is the product of those of its prime powers.
    Only these prime powers have a totient that divides 14:
      2 gives 1
      2^2 gives 2
      3 gives 2
    None of them gives a multiple of 7, which the target is.
    There is no solution.
    """)
}

test "dead ends are named" with scenarios {
  expect_output("sum 21", 1, """
    Numbers whose divisor sum is 21 = 3 * 7
    A number's divisor sum is the product of those of its prime powers.
    Only these prime powers have a divisor sum that divides 21:
      2 gives 3
      2^2 gives 7
    A solution needs one that gives a multiple of 3, but each is a dead end:
      2 leaves 7, which the other primes can't make
    There is no solution.
    """)
}

test "finding nothing is no proof while a branch is unresolved" with scenarios {
  // The target is one less than a prime, which would be a solution.
  expect_output("totient 1000000000000000000000000000056 --effort 0", 3, """
    Numbers whose totient is 1000000000000000000000000000056 = 2^3 * 3 * 41666666666666666666666666669
    Answers may be missing, because not every branch was resolved:
      The target's factor 41666666666666666666666666669 is composite, but wasn't split. A higher --effort may help.
      The candidate 1000000000000000000000000000057 is probably prime, but wasn't proved. A higher --effort may help.
    """)
}

test "a list that --limit cuts isn't called complete" with scenarios {
  heading = "Numbers whose divisor sum is 24 = 2^3 * 3\nFound 3 solutions.\n"
  cut = "The list stops here because of --limit."
  match each(0, 2, 3) {
    0 => expect_output("sum 24 -n 0", 0, "{heading}{cut}")
    2 => expect_output("sum 24 -n 2", 0, "{heading}14 = 2 * 7\n15 = 3 * 5\n{cut}")
    else => expect_output(
      "sum 24 --limit 3",
      0,
      "{heading}14 = 2 * 7\n15 = 3 * 5\n23 = 23\nThe list is complete.",
    )
  }
}

test "an unsplit factor leaves a list unresolved, though its answers are right" with scenarios {
  // The target is 2^67 - 1.
  expect_output("sum 147573952589676412927 --effort 0", 3, """
    Numbers whose divisor sum is 147573952589676412927
    Found 1 solution.
    73786976294838206464 = 2^66
    Answers may be missing, because not every branch was resolved:
      The target's factor 147573952589676412927 is composite, but wasn't split. A higher --effort may help.
    """)
}

test "enough effort resolves the same list" with scenarios {
  expect_output("sum 147573952589676412927", 0, """
    Numbers whose divisor sum is 147573952589676412927 = 193707721 * 761838257287
    Found 1 solution.
    73786976294838206464 = 2^66
    The list is complete.
    """)
}

test "a divisor count has patterns and a smallest example" with scenarios {
  expect_output("count 12", 0, """
    Numbers whose divisor count is 12 = 2^2 * 3
    There are infinitely many. The smallest is:
    60 = 2^2 * 3 * 5
    These are their patterns, for any different primes p1, p2 and so on:
    p1^2 * p2 * p3
    p1^3 * p2^2
    p1^5 * p2
    p1^11
    The list is complete.
    """)
}

test "an example that's too long for digits is one word" with scenarios {
  expect_output("count 2000000014", 0, """
    Numbers whose divisor count is 2000000014 = 2 * 1000000007
    There are infinitely many. The smallest is:
    2^1000000006*3
    These are their patterns, for any different primes p1, p2 and so on:
    p1^1000000006 * p2
    p1^2000000013
    The list is complete.
    """)
}

test "the counts 0 and 1 have finite answers" with scenarios {
  expect_output("count 1", 0, """
    Numbers whose divisor count is 1
    Found 1 solution.
    1 = 1
    The list is complete.
    """)
  expect_output("count 0", 1, """
    Numbers whose divisor count is 0
    The divisor count of a positive integer is at least 1.
    There is no solution.
    """)
}

test "the smallest example is given even if its pattern isn't reached" with scenarios {
  expect_output("count 8 -n 1", 0, """
    Numbers whose divisor count is 8 = 2^3
    There are infinitely many. The smallest is:
    24 = 2^3 * 3
    These are their patterns, for any different primes p1, p2 and so on:
    p1 * p2 * p3
    The list stops here because of --limit.
    """)
}

test "patterns are called complete just when --limit leaves none out" with scenarios {
  limit = each(0..=5)
  patterns: List<Text> = ["p1^2 * p2 * p3", "p1^3 * p2^2", "p1^5 * p2", "p1^11"]
  var lines: List<Text> = [
    "Numbers whose divisor count is 12 = 2^2 * 3",
    "There are infinitely many. The smallest is:",
    "60 = 2^2 * 3 * 5",
  ]

  if limit > 0 {
    lines.push("These are their patterns, for any different primes p1, p2 and so on:")
  }

  lines.extend(patterns.first_items(limit))
  lines.push(
    if limit < 4 { "The list stops here because of --limit." } else { "The list is complete." }
  )
  expect_output("count 12 -n {limit}", 0, lines.join("\n"))
}

test "an example isn't called the smallest while a factor is unsplit" with scenarios {
  expect_output("count 18446744073709551617 --effort 0", 3, """
    Numbers whose divisor count is 18446744073709551617
    There are infinitely many. The smallest that was found is:
    2^18446744073709551616
    These are their patterns, for any different primes p1, p2 and so on:
    p1^18446744073709551616
    Answers may be missing, because not every branch was resolved:
      The target's factor 18446744073709551617 is composite, but wasn't split. A higher --effort may help.
    """)
}

test "--limit 0 doesn't hide an unsplit factor of a divisor count" with scenarios {
  expect_output("count 18446744073709551617 --effort 0 -n 0", 3, """
    Numbers whose divisor count is 18446744073709551617
    There are infinitely many. The smallest that was found is:
    2^18446744073709551616
    The list stops here because of --limit.
    Answers may be missing, because not every branch was resolved:
      The target's factor 18446744073709551617 is composite, but wasn't split. A higher --effort may help.
    """)
}

test "the count 1 is complete only once its solution is listed" with scenarios {
  heading = "Numbers whose divisor count is 1\nFound 1 solution.\n"
  expect_output("count 1 -n 0", 0, "{heading}The list stops here because of --limit.")
  expect_output("count 1 -n 1", 0, "{heading}1 = 1\nThe list is complete.")
}

test "a wrong command line exits with 2" with scenarios {
  arguments = each("", "sum", "sum -4", "sum 1e9", "sum 6 7", "product 6", "sum 6 -n -1")
  expect_refused(arguments)
}
