// These tests run the real main on a simulated machine.
import server/scenarios { CommandResult, run_command }

fn expect_output(arguments: Str, exit_code: u8, lines: Str) {
  scenarios.run(main, autostart: false, () => {
    expect run_command(arguments) == CommandResult { exit_code, stdout: "{lines}\n" }
  })
}

test "solutions come with their factorizations" with scenarios {
  expect_output("totient 8", 0, """
    Numbers whose totient is 8 = 2^3
    Found 5 solutions.
    15 = 3 * 5
    16 = 2^4
    20 = 2^2 * 5
    24 = 2^3 * 3
    30 = 2 * 3 * 5
    The list is complete.
    """)
}

test "1 is a solution too" with scenarios {
  expect_output("sum 1", 0, """
    Numbers whose divisor sum is 1
    Found 1 solution.
    1 = 1
    The list is complete.
    """)
}

test "a list that --limit cuts isn't called complete" with scenarios {
  heading = "Numbers whose divisor sum is 24 = 2^3 * 3\nFound 3 solutions.\n"
  cut = "The list stops here because of --limit."
  match each(0, 2, 3) {
    0 => expect_output("sum 24 -n 0", 0, "{heading}{cut}")
    2 => expect_output("sum 24 -n 2", 0, "{heading}14 = 2 * 7\n15 = 3 * 5\n{cut}")
    else => expect_output(
      "sum 24 --limit 3",
      0,
      "{heading}14 = 2 * 7\n15 = 3 * 5\n23 = 23\nThe list is complete.",
    )
  }
}

test "an unsplit factor leaves a list unresolved, though its answers are right" with scenarios {
  // The target is 2^67 - 1.
  expect_output("sum 147573952589676412927 --effort 0", 3, """
    Numbers whose divisor sum is 147573952589676412927
    Found 1 solution.
    73786976294838206464 = 2^66
    Answers may be missing, because not every branch was resolved:
      The target's factor 147573952589676412927 is composite, but wasn't split. A higher --effort may help.
    """)
}

test "enough effort resolves the same list" with scenarios {
  expect_output("sum 147573952589676412927", 0, """
    Numbers whose divisor sum is 147573952589676412927 = 193707721 * 761838257287
    Found 1 solution.
    73786976294838206464 = 2^66
    The list is complete.
    """)
}

test "a target with too many divisors isn't said to have no solution" with scenarios {
  expect_output("totient 24 --max-divisors 7", 3, """
    Numbers whose totient is 24 = 2^3 * 3
    Answers may be missing, because not every branch was resolved:
      The target has 8 divisors, which is more than --max-divisors.
    """)
}

test "a wrong command line exits with 2" with scenarios {
  arguments = each("", "sum", "sum -4", "sum 1e9", "sum 6 7", "product 6", "sum 6 -n -1")
  scenarios.run(main, autostart: false, () => {
    result = run_command(arguments)
    expect result.exit_code == 2 and result.stdout == "" and result.stderr != ""
  })
}
