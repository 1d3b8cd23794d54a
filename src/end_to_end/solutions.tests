// Tests `totient` and `sum` with no range: their lists, and their reasons for no solution.
import server/scenarios
import ../main { expect_output }

test "solutions come with their factorizations" with scenarios {
  expect_output("totient 8", 0, """
    Numbers whose totient is 8 = 2^3
    Found 5 solutions.
    15 = 3 * 5
    16 = 2^4
    20 = 2^2 * 5
    24 = 2^3 * 3
    30 = 2 * 3 * 5
    The list is complete.
    """)
}

test "1 is a solution too" with scenarios {
  expect_output("sum 1", 0, """
    Numbers whose divisor sum is 1
    Found 1 solution.
    1 = 1
    The list is complete.
    """)
}

test "0 is ruled out" with scenarios {
  expect_output("sum 0", 1, """
    Numbers whose divisor sum is 0
    The divisor sum of a positive integer is at least 1.
    There is no solution.
    """)
}

test "an odd totient is ruled out, however hard it is to factor" with scenarios {
  target = each("3", "7".repeat(6000))
  expect_output("totient {target}", 1, """
    Numbers whose totient is {target}
    The totient of 1 or 2 is 1, and every other totient is even.
    There is no solution.
    """)
}

test "a target with no candidates is explained" with scenarios {
  expect_output("sum 10", 1, """
    Numbers whose divisor sum is 10 = 2 * 5
    A number's divisor sum is the product of those of its prime powers.
    No prime power has a divisor sum that divides 10.
    There is no solution.
    """)
}

test "a factor that nothing supplies is named" with scenarios {
  expect_output("totient 14", 1, """
    Numbers whose totient is 14 = 2 * 7
    A number's totient is the product of those of its prime powers.
    Only these prime powers have a totient that divides 14:
      2 gives 1
      2^2 gives 2
      3 gives 2
    None of them gives a multiple of 7, which the target is.
    There is no solution.
    """)
}

test "dead ends are named" with scenarios {
  expect_output("sum 21", 1, """
    Numbers whose divisor sum is 21 = 3 * 7
    A number's divisor sum is the product of those of its prime powers.
    Only these prime powers have a divisor sum that divides 21:
      2 gives 3
      2^2 gives 7
    A solution needs one that gives a multiple of 3, but each is a dead end:
      2 leaves 7, which the other primes can't make
    There is no solution.
    """)
}

test "finding nothing is no proof while a branch is unresolved" with scenarios {
  // The target is one less than a prime, which would be a solution.
  expect_output("totient 1000000000000000000000000000056 --effort 0", 3, """
    Numbers whose totient is 1000000000000000000000000000056 = 2^3 * 3 * 41666666666666666666666666669
    Answers may be missing, because not every branch was resolved:
      The target's factor 41666666666666666666666666669 is composite, but wasn't split. A higher --effort may help.
      The candidate 1000000000000000000000000000057 is probably prime, but wasn't proved. A higher --effort may help.
    """)
}

test "a list that --limit cuts isn't called complete" with scenarios {
  heading = "Numbers whose divisor sum is 24 = 2^3 * 3\nFound 3 solutions.\n"
  cut = "The list stops here because of --limit."
  match each(0, 2, 3) {
    0 => expect_output("sum 24 -n 0", 0, "{heading}{cut}")
    2 => expect_output("sum 24 -n 2", 0, "{heading}14 = 2 * 7\n15 = 3 * 5\n{cut}")
    else => expect_output(
      "sum 24 --limit 3",
      0,
      "{heading}14 = 2 * 7\n15 = 3 * 5\n23 = 23\nThe list is complete.",
    )
  }
}

test "an unsplit factor leaves a list unresolved, though its answers are right" with scenarios {
  // The target is 2^67 - 1.
  expect_output("sum 147573952589676412927 --effort 0", 3, """
    Numbers whose divisor sum is 147573952589676412927
    Found 1 solution.
    73786976294838206464 = 2^66
    Answers may be missing, because not every branch was resolved:
      The target's factor 147573952589676412927 is composite, but wasn't split. A higher --effort may help.
    """)
}

test "enough effort resolves the same list" with scenarios {
  expect_output("sum 147573952589676412927", 0, """
    Numbers whose divisor sum is 147573952589676412927 = 193707721 * 761838257287
    Found 1 solution.
    73786976294838206464 = 2^66
    The list is complete.
    """)
}
