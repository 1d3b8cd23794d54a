// Tests `count` with no range, which gives the smallest example and the patterns.
import server/scenarios
import ../main { expect_output }

test "a divisor count has patterns and a smallest example" with scenarios {
  expect_output("count 12", 0, """
    Numbers whose divisor count is 12 = 2^2 * 3
    There are infinitely many. The smallest is:
    60 = 2^2 * 3 * 5
    These are their patterns, for any different primes p1, p2 and so on:
    p1^2 * p2 * p3
    p1^3 * p2^2
    p1^5 * p2
    p1^11
    The list is complete.
    """)
}

test "an example that's too long for digits is one word" with scenarios {
  expect_output("count 2000000014", 0, """
    Numbers whose divisor count is 2000000014 = 2 * 1000000007
    There are infinitely many. The smallest is:
    2^1000000006*3
    These are their patterns, for any different primes p1, p2 and so on:
    p1^1000000006 * p2
    p1^2000000013
    The list is complete.
    """)
}

test "the counts 0 and 1 have finite answers" with scenarios {
  expect_output("count 1", 0, """
    Numbers whose divisor count is 1
    Found 1 solution.
    1 = 1
    The list is complete.
    """)
  expect_output("count 0", 1, """
    Numbers whose divisor count is 0
    The divisor count of a positive integer is at least 1.
    There is no solution.
    """)
}

test "the smallest example is given even if its pattern isn't reached" with scenarios {
  expect_output("count 8 -n 1", 0, """
    Numbers whose divisor count is 8 = 2^3
    There are infinitely many. The smallest is:
    24 = 2^3 * 3
    These are their patterns, for any different primes p1, p2 and so on:
    p1 * p2 * p3
    The list stops here because of --limit.
    """)
}

test "patterns are called complete just when --limit leaves none out" with scenarios {
  limit = each(0..=5)
  patterns: List<Text> = ["p1^2 * p2 * p3", "p1^3 * p2^2", "p1^5 * p2", "p1^11"]
  var lines: List<Text> = [
    "Numbers whose divisor count is 12 = 2^2 * 3",
    "There are infinitely many. The smallest is:",
    "60 = 2^2 * 3 * 5",
  ]

  if limit > 0 {
    lines.push("These are their patterns, for any different primes p1, p2 and so on:")
  }

  lines.extend(patterns.first_items(limit))
  lines.push(
    if limit < 4 { "The list stops here because of --limit." } else { "The list is complete." }
  )
  expect_output("count 12 -n {limit}", 0, lines.join("\n"))
}

test "an example isn't called the smallest while a factor is unsplit" with scenarios {
  expect_output("count 18446744073709551617 --effort 0", 3, """
    Numbers whose divisor count is 18446744073709551617
    There are infinitely many. The smallest that was found is:
    2^18446744073709551616
    These are their patterns, for any different primes p1, p2 and so on:
    p1^18446744073709551616
    Answers may be missing, because not every branch was resolved:
      The target's factor 18446744073709551617 is composite, but wasn't split. A higher --effort may help.
    """)
}

test "--limit 0 doesn't hide an unsplit factor of a divisor count" with scenarios {
  expect_output("count 18446744073709551617 --effort 0 -n 0", 3, """
    Numbers whose divisor count is 18446744073709551617
    There are infinitely many. The smallest that was found is:
    2^18446744073709551616
    The list stops here because of --limit.
    Answers may be missing, because not every branch was resolved:
      The target's factor 18446744073709551617 is composite, but wasn't split. A higher --effort may help.
    """)
}

test "the count 1 is complete only once its solution is listed" with scenarios {
  heading = "Numbers whose divisor count is 1\nFound 1 solution.\n"
  expect_output("count 1 -n 0", 0, "{heading}The list stops here because of --limit.")
  expect_output("count 1 -n 1", 0, "{heading}1 = 1\nThe list is complete.")
}
