// Tests the limits that --max-divisors sets.
import big { Nat }
import server/scenarios
import ../fixtures { Exponent, hard_primes }
import ../main { expect_output, run }
import ../model
import ../numbers { nat }

test "a target with too many divisors isn't said to have no solution" with scenarios {
  expect_output("totient 24 --max-divisors 7", 3, """
    Numbers whose totient is 24 = 2^3 * 3
    Answers may be missing, because not every branch was resolved:
      The target has 8 divisors, which is more than --max-divisors.
    """)
}

test "the divisors aren't counted exactly while a factor is unsplit" with scenarios {
  // The target is 2 * 274177 * 67280421310721, so it has 8.
  expect_output("totient 36893488147419103234 --effort 0 --max-divisors 3", 3, """
    Numbers whose totient is 36893488147419103234 = 2 * 18446744073709551617
    Answers may be missing, because not every branch was resolved:
      The target's factor 18446744073709551617 is composite, but wasn't split. A higher --effort may help.
      The target has at least 4 divisors, which is more than --max-divisors.
    """)
}

test "a target whose divisors are too long to hold is given up on" with scenarios {
  target = nat(2).pow(333)
  expect_output("sum 2^333 --max-divisors 337 -n 0", 3, """
    Numbers whose divisor sum is {target} = 2^333
    Answers may be missing, because not every branch was resolved:
      The target has 334 divisors of up to 101 digits, which is more than --max-divisors allows.
    """)
  expect_output("totient 2^333 --max-divisors 338 -n 0", 0, """
    Numbers whose totient is {target} = 2^333
    Found 32 solutions.
    The list stops here because of --limit.
    """)
}

test "long divisors aren't counted exactly while a factor is unsplit" with scenarios {
  unsplit = model.parse("18446744073709551617")
  expect_output("totient '2^300 * {unsplit}' --effort 0 --max-divisors 602", 3, """
    Numbers whose totient is {unsplit.shl(300)} = 2^300 * {unsplit}
    Answers may be missing, because not every branch was resolved:
      The target's factor {unsplit} is composite, but wasn't split. A higher --effort may help.
      The target has at least 602 divisors of up to 110 digits, which is more than --max-divisors allows.
    """)
}

test "the default limit rules out a target that would fill the memory" with scenarios {
  expect_output("totient 10^1000 -n 1", 3, """
    Numbers whose totient is {nat(10).pow(1000)} = 2^1000 * 5^1000
    Answers may be missing, because not every branch was resolved:
      The target has 1002001 divisors of up to 1001 digits, which is more than --max-divisors allows.
    """)
}

type LongExponent = Int where 1 <= it <= 700

test "a target is given up on just when it's over a limit" (twos: LongExponent, fives: Exponent)
    with scenarios {
  set_time_limit(120s)
  count = (twos + 1) * (fives + 1)
  digits = nat(2).pow(twos).mul(nat(5).pow(fives)).decimal().size
  max_divisors = each(count, (count * digits).ceil_div(100)) - each(0, 1)
  command = each("totient", "sum", "count")
  reason = if count > max_divisors {
    "  The target has {count} divisors, which is more than --max-divisors."
  } else if command != "count" and count * digits > 100 * max_divisors {
    "  The target has {count} divisors of up to {digits} digits, which is more than --max-divisors allows."
  } else {
    none
  }

  target = "2^{twos}*{Int(5).pow(fives)}"
  result = run("{command} '{target}' -n 1 --max-divisors {max_divisors}")
  expect result.stdout.lines().first_where(line => line.contains("--max-divisors")) == reason
  expect reason is none or result.exit_code == 3
}

// Whether `count` divisors are over the limit that `line` names.
fn is_over(count: Int, line: Str, target: Nat, max_divisors: Int) -> Bool {
  digits = target.decimal().size
  if line.contains("of up to {digits} digits") {
    count <= max_divisors and count * digits > 100 * max_divisors
  } else {
    count > max_divisors
  }
}

test "what's said of an unresolved target is true" (
  small: u8,
  exponents: [Exponent; 3],
  max_divisors: u8,
) with scenarios {
  var target = nat(2 * Int(small) + 2), divisor_count = model.divisors(2 * Int(small) + 2).size
  for at, prime in hard_primes {
    target = target.mul(model.parse(prime).pow(exponents[at]))
    divisor_count *= exponents[at] + 1
  }

  command = each("totient", "sum", "count")
  result = run("{command} {target} -n 1 --effort 0 --max-divisors {max_divisors}")
  for line in result.stdout.lines() {
    match line.words().list()[..] {
      ["The", "target", "has", "at", "least", n, ..] => expect n.to_int() is some(least)
        and least <= divisor_count
        and is_over(least, line, target, max_divisors)
      ["The", "target", "has", n, ..] =>
        expect n.to_int() == divisor_count and is_over(divisor_count, line, target, max_divisors)
      ["The", "target's", "factor", n, "is", kind, ..] => {
        expect numbers.divides(model.parse(n), target)
        expect kind == if hard_primes.has(n) { "probably" } else { "composite," }
      }
      else => {}
    }
  }
}

test "--limit isn't blamed for a divisor count that has too many divisors" with scenarios {
  expect_output("count 12 --max-divisors 5{each("", " -n 2")}", 3, """
    Numbers whose divisor count is 12 = 2^2 * 3
    There are infinitely many. The smallest is:
    60 = 2^2 * 3 * 5
    Answers may be missing, because not every branch was resolved:
      The target has 6 divisors, which is more than --max-divisors.
    """)
}

test "a target that's over both limits is only said to have too many divisors" with scenarios {
  expect_output("totient 2^333 --max-divisors 333", 3, """
    Numbers whose totient is {nat(2).pow(333)} = 2^333
    Answers may be missing, because not every branch was resolved:
      The target has 334 divisors, which is more than --max-divisors.
    """)
}

test "--max-divisors doesn't apply when only the example is asked for" with scenarios {
  expect_output("count 36 --max-divisors 8 -n 0", 0, """
    Numbers whose divisor count is 36 = 2^2 * 3^2
    There are infinitely many. The smallest is:
    1260 = 2^2 * 3^2 * 5 * 7
    The list stops here because of --limit.
    """)
  expect_output("count 36 --max-divisors 8 -n 1", 3, """
    Numbers whose divisor count is 36 = 2^2 * 3^2
    There are infinitely many. The smallest is:
    1260 = 2^2 * 3^2 * 5 * 7
    Answers may be missing, because not every branch was resolved:
      The target has 9 divisors, which is more than --max-divisors.
    """)
}

test "a target with exactly --max-divisors divisors is answered" with scenarios {
  command = each("totient", "sum", "count")
  result = run("{command} 24 --max-divisors 8")
  expect result.exit_code == 0 and result == run("{command} 24")
}

test "a divisor count with a range gives up on a target with too many divisors" with scenarios {
  expect_output("count 12 --to 100 --max-divisors 5", 3, """
    Numbers whose divisor count is 12 = 2^2 * 3
    Only those up to 100.
    Answers may be missing, because not every branch was resolved:
      The target has 6 divisors, which is more than --max-divisors.
    """)
}
