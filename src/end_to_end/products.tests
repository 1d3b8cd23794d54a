// Tests targets and bounds that are written as products.
import server/scenarios
import ../fixtures { Exponent, hard_primes }
import ../main { expect_output, expect_refused, run }

test "a bound may be a product, and is shown in digits" with scenarios {
  expect_output("sum 72 --from '2^4 * 3' --to 2^6", 0, """
    Numbers whose divisor sum is 72 = 2^3 * 3^2
    Only those from 48 to 64.
    51 = 3 * 17
    55 = 5 * 11
    Found 2 solutions in the range.
    The list is complete.
    """)
}

test "a target may be a product" with scenarios {
  expect_output("sum '2^3 * 3'", 0, """
    Numbers whose divisor sum is 24 = 2^3 * 3
    Found 3 solutions.
    14 = 2 * 7
    15 = 3 * 5
    23 = 23
    The list is complete.
    """)
}

test "a product's factors may come in any order" with scenarios {
  expect_output("totient '7^1*2'", 1, """
    Numbers whose totient is 14 = 2 * 7
    A number's totient is the product of those of its prime powers.
    Only these prime powers have a totient that divides 14:
      2 gives 1
      2^2 gives 2
      3 gives 2
    None of them gives a multiple of 7, which the target is.
    There is no solution.
    """)
}

test "a target and both bounds may be products" with scenarios {
  expect_output("count '3*2^2' --from '2^3 * 3^2' --to 10^2", 0, """
    Numbers whose divisor count is 12 = 2^2 * 3
    Only those from 72 to 100.
    72 = 2^3 * 3^2
    84 = 2^2 * 3 * 7
    90 = 2 * 3^2 * 5
    96 = 2^5 * 3
    Found 4 solutions in the range.
    The list is complete.
    """)
}

test "a power alone is a product" with scenarios {
  expect_output("count 2^16 --to 10^18 --last 1", 0, """
    Numbers whose divisor count is 65536 = 2^16
    Only those up to 1000000000000000000.
    999977673716461440 = 2^7 * 3^3 * 5 * 7^3 * 11 * 13 * 17 * 19 * 23 * 31 * 47 * 109
    Smaller solutions are left out because of --last.
    """)
}

test "a totient's written primes aren't searched for" with scenarios {
  expect_output("totient '2 * 1000000000000000003 * 2000000000000008673'", 0, """
    Numbers whose totient is 4000000000000017358000000000000052038 = 2 * 1000000000000000003 * 2000000000000008673
    Found 2 solutions.
    4000000000000017358000000000000052039 = 4000000000000017358000000000000052039
    8000000000000034716000000000000104078 = 2 * 4000000000000017358000000000000052039
    The list is complete.
    """)
}

test "a divisor sum's written primes aren't searched for" with scenarios {
  expect_output("sum '3000000000000001157 * 2^2 * 1000000000000000003'", 0, """
    Numbers whose divisor sum is 12000000000000004664000000000000013884 = 2^2 * 1000000000000000003 * 3000000000000001157
    Found 1 solution.
    12000000000000004664000000000000013883 = 12000000000000004664000000000000013883
    The list is complete.
    """)
}

type Base = Int where 0 <= it <= 6

test "a product gets the answer that its digits do" (written: [(Base, Exponent); 2])
    with scenarios {
  product = written.map(((base, exponent)) => "{base}^{exponent + 1}").join("*")
  digits = written[0].0.pow(written[0].1 + 1) * written[1].0.pow(written[1].1 + 1)
  command = each("totient -n 3", "sum -n 3", "count -n 3", "count --to 1000 -n 3")
  expect run("{command} '{product}'") == run("{command} {digits}")
}

test "a target whose primes are written has no unsplit factor" (exponents: [Exponent; 3])
    with scenarios {
  var product = "2"
  for at, prime in hard_primes { product.add(" * {prime}".repeat(exponents[at])) }

  command = each("totient", "sum", "count", "count --to 10^200")
  result = run("{command} '{product}' -n 1 --effort 0")
  expect result.exit_code != 2 and result.stderr == ""
  expect not result.stdout.contains("wasn't split")
}

test "a written factor that's composite isn't taken for a prime" with scenarios {
  expect_output("count '18446744073709551617 * 6' --to 10^21 --effort 0", 3, """
    Numbers whose divisor count is 110680464442257309702 = 2 * 3 * 18446744073709551617
    Only those up to 1000000000000000000000.
    Answers may be missing, because not every branch was resolved:
      The target's factor 18446744073709551617 is composite, but wasn't split. A higher --effort may help.
    """)
}

test "a wrong product exits with 2" with scenarios {
  arguments = each(
    "sum 2^3^2",
    "sum '2**3'",
    "sum '2 *'",
    "sum 2^0",
    "sum 2 '*' 3",
    "totient 10^100000",
    "count 2^99999999999999999999",
    "sum 6 --limit 2^2",
    "sum 6 --last '2*2'",
    "sum 6 --effort 2^2",
    "sum 6 --max-divisors 10^6",
  )
  expect_refused(arguments)
}

test "a power that's too long is refused, even in a product that comes to 0" with scenarios {
  result = run("sum '0 * 2^999999'")
  expect result.exit_code == 2 and result.stdout == "" and result.stderr.contains("digits")
}
