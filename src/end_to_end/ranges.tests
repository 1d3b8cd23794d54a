// Tests --from, --to and --last.
import server/scenarios { CommandResult }
import ../main { expect_output, expect_refused, run }
import ../model
import ../numbers { nat }

test "a range keeps the solutions between its bounds" with scenarios {
  expect_output("totient 24 --from 39 --to 72", 0, """
    Numbers whose totient is 24 = 2^3 * 3
    Only those from 39 to 72.
    39 = 3 * 13
    45 = 3^2 * 5
    52 = 2^2 * 13
    56 = 2^3 * 7
    70 = 2 * 5 * 7
    72 = 2^3 * 3^2
    Found 6 solutions in the range.
    The list is complete.
    """)
}

test "a divisor count with a range has numbers in place of patterns" with scenarios {
  expect_output("count 12 --to 100", 0, """
    Numbers whose divisor count is 12 = 2^2 * 3
    Only those up to 100.
    60 = 2^2 * 3 * 5
    72 = 2^3 * 3^2
    84 = 2^2 * 3 * 7
    90 = 2 * 3^2 * 5
    96 = 2^5 * 3
    Found 5 solutions in the range.
    The list is complete.
    """)
}

test "--limit takes the first solutions in the range" with scenarios {
  expect_output("sum 72 --from 47 --limit 2", 0, """
    Numbers whose divisor sum is 72 = 2^3 * 3^2
    Only those from 47 up.
    51 = 3 * 17
    55 = 5 * 11
    The list stops here because of --limit.
    """)
}

test "--limit 0 counts the solutions in the range" with scenarios {
  expect_output("count 6 --from 100 --to 1000 --limit 0", 0, """
    Numbers whose divisor count is 6 = 2 * 3
    Only those from 100 to 1000.
    Found 94 solutions in the range.
    The list stops here because of --limit.
    """)
}

test "a range can be empty, though the target has solutions" with scenarios {
  expect_output("sum 24 --from 16 --to 22{each("", " -n 0", " -n 1")}", 1, """
    Numbers whose divisor sum is 24 = 2^3 * 3
    Only those from 16 to 22.
    There is no solution in the range.
    """)
}

test "a target with no solution at all keeps its reason under a range" with scenarios {
  question = each("totient 0", "totient 3", "totient 14", "sum 21", "count 0")
  (heading, rest) = run(question).stdout.cut('\n')
  stdout = "{heading}\nOnly those up to 50.\n{rest else ""}"
  expect run("{question} --to 50") == CommandResult { exit_code: 1, stdout }
}

const huge: Text = "9".repeat(6000)

test "a divisor count's bound may be of any size" with scenarios {
  expect_output("count 4 --from 007 --to {huge} -n 1", 0, """
    Numbers whose divisor count is 4 = 2^2
    Only those from 7 to {huge}.
    8 = 2^3
    The list stops here because of --limit.
    """)
}

test "the first numbers with a large divisor count come without a wait" with scenarios {
  common = "2^18 * 3^16 * 5^12 * 7^10 * 11^6 * 13^6 * 17^4 * 19^4 * 23^4 * 29^4 * 31^2 * 37^2 * 41^2 * 43^2 * 47^2 * 53^2 * 59^2 * 61^2 * 67 * 71 * 73 * 79 * 83 * 89 * 97 * 101 * 103 * 107 * 109 * 113 * 127 * 131 * 137 * 139"
  expect_output("count 2432902008176640000 --to 10^1000 --limit 3", 0, """
    Numbers whose divisor count is 2432902008176640000 = 2^18 * 3^8 * 5^4 * 7^2 * 11 * 13 * 17 * 19
    Only those up to {nat(10).pow(1000)}.
    9051416755819158034760778244942302037914861873304431743466697630311202379988402464466472339242545802152893884343872000000000000 = {common} * 149 * 151
    9411075699758992128857233009641996158626710689462223733273321377210985256014431701465140114311786032702015495642304000000000000 = {common} * 149 * 157
    9537398863514146385620417345341888724514317544354334118954842469522542105088450918934470854101205979449693555986496000000000000 = {common} * 151 * 157
    The list stops here because of --limit.
    """)
}

test "a range on the wrong side of the target is ruled out at a glance" with scenarios {
  factorial = "15511210043330985984000000"
  ending = "There is no solution in the range."
  expect_output("count 10^2000 --to 100", 1, """
    Numbers whose divisor count is {nat(10).pow(2000)}
    Only those up to 100.
    {ending}
    """)
  expect_output("totient {factorial} --to 10^18", 1, """
    Numbers whose totient is {factorial}
    Only those up to 1000000000000000000.
    {ending}
    """)
  expect_output("sum {factorial} --from 10^26 --last 2", 1, """
    Numbers whose divisor sum is {factorial}
    Only those from 100000000000000000000000000 up.
    {ending}
    """)
}

test "a plainly empty range leaves the target unfactored, however it's written" with scenarios {
  (written, digits) = each(
    ("{huge}", "{huge}"),
    ("{nat(2).pow(3000)}", "{nat(2).pow(3000)}"),
    ("1031^300", "{nat(1031).pow(300)}"),
    ("'{huge} * 10'", "{huge}0"),
  )
  expect_output("count {written} --to 1000000000 --last 3", 1, """
    Numbers whose divisor count is {digits}
    Only those up to 1000000000.
    There is no solution in the range.
    """)
}

test "no option gets in the way of ruling a range out" with scenarios {
  // The first two targets have no solution anywhere.
  (question, start) = each(
    ("totient 14 --to 13", "totient is 14\nOnly those up to 13."),
    ("sum 21 --from 22 --to 30", "divisor sum is 21\nOnly those from 22 to 30."),
    ("count 1 --from 0 --to 0", "divisor count is 1\nOnly those from 0 to 0."),
  )
  option = each("", "-n 0", "-n 1", "--last 1", "--max-divisors 0", "--effort 0")
  expect_output(
    "{question} {option}",
    1,
    "Numbers whose {start}\nThere is no solution in the range.",
  )
}

test "a bound that's the target itself rules nothing out" with scenarios {
  question = each("totient 1 --to 1", "sum 1 --from 1", "count 1 --to 1", "count 2 --to 2")
  expect run(question).stdout.contains("Found 1 solution in the range.")
}

test "a target that's ruled out at a glance keeps its reason, whatever the range" with scenarios {
  (question, bound) = each(("totient 3", "--to 2"), ("sum 0", "--from 1"))
  result = run("{question} {bound}")
  expect result.exit_code == 1 and result.stdout.lines()[2..] == run(question).stdout.lines()[1..]
}

test "a range that ends at the target gets the search's reason" with scenarios {
  expect_output("totient 90 --to 90", 1, """
    Numbers whose totient is 90 = 2 * 3^2 * 5
    Only those up to 90.
    A number's totient is the product of those of its prime powers.
    Only these prime powers have a totient that divides 90:
      2 gives 1
      2^2 gives 2
      3 gives 2
      3^2 gives 6
      3^3 gives 18
      7 gives 6
      11 gives 10
      19 gives 18
      31 gives 30
    A solution needs one that gives a multiple of 5, but each is a dead end:
      11 leaves 9, which the other primes can't make
      31 leaves 3, which the other primes can't make
    There is no solution.
    """)
}

test "an odd totient has no factors in its heading, though it's a product" with scenarios {
  expect_output("totient '3*5' --to 10", 1, """
    Numbers whose totient is 15
    Only those up to 10.
    The totient of 1 or 2 is 1, and every other totient is even.
    There is no solution.
    """)
}

test "a bound may be far above every solution" with scenarios {
  expect_output("totient 4 --from {huge}", 1, """
    Numbers whose totient is 4 = 2^2
    Only those from {huge} up.
    There is no solution in the range.
    """)
}

test "an unresolved run calls no range complete or empty" with scenarios {
  (bound, middle) = each(
    ("--to 9", "Only those up to 9."),
    ("--to 9 -n 0", "Only those up to 9."),
    (
      "--from 9",
      "Only those from 9 up.\n73786976294838206464 = 2^66\nFound 1 solution in the range.",
    ),
  )
  expect_output("sum 147573952589676412927 --effort 0 {bound}", 3, """
    Numbers whose divisor sum is 147573952589676412927
    {middle}
    Answers may be missing, because not every branch was resolved:
      The target's factor 147573952589676412927 is composite, but wasn't split. A higher --effort may help.
    """)
}

test "a number isn't printed or counted while its prime is unproved" with scenarios {
  prime = "1000000000000000000000000000057"
  expect_output("count 2 --from {prime} --to {prime} --effort 0{each("", " -n 0")}", 3, """
    Numbers whose divisor count is 2
    Only those from {prime} to {prime}.
    Answers may be missing, because not every branch was resolved:
      The candidate {prime} is probably prime, but wasn't proved. A higher --effort may help.
    """)
}

test "an unproved prime just past --limit leaves the run unresolved" with scenarios {
  start = "1{"0".repeat(37)}"
  expect_output("count 2 --from 10^39 --to 10^40 -n 2", 3, """
    Numbers whose divisor count is 2
    Only those from {start}00 to {start}000.
    {start}03 = {start}03
    {start}37 = {start}37
    The list stops here because of --limit.
    Answers may be missing, because not every branch was resolved:
      The candidate {start}81 is probably prime, but wasn't proved. A higher --effort may help.
    """)
}

test "--last gives the largest solutions, after the total" with scenarios {
  expect_output("sum 72 --last 2", 0, """
    Numbers whose divisor sum is 72 = 2^3 * 3^2
    Found 5 solutions.
    55 = 5 * 11
    71 = 71
    Smaller solutions are left out because of --last.
    """)
}

test "--last gives the largest solutions in a range" with scenarios {
  expect_output("count 103680 --to 1000000000000000000 --last 1", 0, """
    Numbers whose divisor count is 103680 = 2^8 * 3^4 * 5
    Only those up to 1000000000000000000.
    994651672331116800 = 2^8 * 3^4 * 5^2 * 7^2 * 11 * 13 * 17 * 19 * 23 * 29 * 31 * 41
    Smaller solutions are left out because of --last.
    """)
}

test "the count 1 has its one solution under --last" with scenarios {
  expect_output("count 1 --to 1 --last 1", 0, """
    Numbers whose divisor count is 1
    Only those up to 1.
    1 = 1
    Found 1 solution in the range.
    The list is complete.
    """)
}

test "a --last that leaves nothing out changes nothing" with scenarios {
  question = each("sum 72", "sum 21", "sum 0", "count 12 --to 100", "totient 24 --from 91")
  last = each(5, 6, Int.max_value())
  expect run("{question} --last {last}") == run(question)
}

test "an unresolved branch comes after the line about --last" with scenarios {
  // The target is 24 * (2^67 - 1).
  expect_output("sum 3541774862152233910248 --effort 0 --last 1", 3, """
    Numbers whose divisor sum is 3541774862152233910248 = 2^3 * 3 * 147573952589676412927
    Found 2 solutions.
    1697100454781278748672 = 2^66 * 23
    Smaller solutions are left out because of --last.
    Answers may be missing, because not every branch was resolved:
      The target's factor 147573952589676412927 is composite, but wasn't split. A higher --effort may help.
    """)
}

test "a prime that's unproved takes a place under --last" with scenarios {
  expect_output("count 2 --to 1000000000000000000000000000057 --last 1 --effort 0", 3, """
    Numbers whose divisor count is 2
    Only those up to 1000000000000000000000000000057.
    Smaller solutions are left out because of --last.
    Answers may be missing, because not every branch was resolved:
      The candidate 1000000000000000000000000000057 is probably prime, but wasn't proved. A higher --effort may help.
      The candidate 999999999999999999999999999989 is probably prime, but wasn't proved. A higher --effort may help.
    """)
}

type Target = Int where 1 <= it <= 24
type Bound = Int where 0 <= it <= 300
type Few = Int where 0 <= it <= 6
type Cut = whole | first(Few) | last(Few)

// Returns the exit code, and the lines after the range's with no factorizations, from a plain list.
fn modeled_ending(solutions: [Int], cut: Cut) -> (u8, List<Text>) {
  if solutions.is_empty() { return (1, ["There is no solution in the range."]) }

  lines = solutions.map(n => "{n}")
  found = "Found {lines.size} solution{if lines.size == 1 { "" } else { "s" }} in the range."
  stop = "The list stops here because of --limit."
  match cut {
    :first(0) => (0, [found, stop])
    :first(n) if n < lines.size => (0, lines.first_items(n) + [stop])
    :last(n) if n < lines.size =>
      (0, lines.last_items(n) + ["Smaller solutions are left out because of --last."])
    else => (0, lines + [found, "The list is complete."])
  }
}

test "any range and cut give what a scan does" (multiple: Target, bounds: [Bound; 2], cut: Cut)
    with scenarios {
  (command, target, scanned) = match each(0..3) {
    0 => ("totient", 4 * multiple, model.by_totient(700))
    1 => ("sum", 12 * multiple, model.by_divisor_total(700, d => d))
    else => ("count", multiple, model.by_divisor_total(700, _ => 1))
  }

  (from, to) = (min(bounds[0], bounds[1]), max(bounds[0], bounds[1]))
  is_plainly_empty = if command == "sum" { from > target } else { to < target }
  option = match cut {
    :whole => ""
    :first(n) => "--limit {n}"
    :last(n) => "--last {n}"
  }

  result = run("{command} {target} --from {from} --to {to} {option}")
  lines = result.stdout.lines().map(line => "{line.cut_text(" = ").0}")
  if cut is :last(0) {
    expect result.exit_code == 2 and lines.is_empty()
  } else if command == "count" or scanned.has(target) or is_plainly_empty {
    solutions = scanned.get(target).map(all => all.filter(n => from <= n <= to)) else []
    expect (result.exit_code, copy lines[2..]) == modeled_ending(solutions, cut)
  } else {
    expect result.exit_code == 1 and lines.last() == "There is no solution."
  }
}

test "a wrong range or --last exits with 2" with scenarios {
  arguments = each(
    "sum 6 --from 8 --to 7",
    "sum 0 --from 8 --to 7",
    "sum 6 --from -1",
    "sum 6 --to 1e9",
    "sum 6 --to +9",
    "sum 6 --to=",
    "sum 6 --from 2^3 --to 7",
    "sum 6 --from '2 *'",
    "count 12 --to 2^99999999999999999999 --limit 1",
    "count 12 --from 100 --limit 3",
    "count 1 --from 0",
    "count 12 --last 3",
    "count 12 --from 5 --to 4",
    "totient 8 --to 4 --last 0",
    "sum 6 --last 0",
    "sum 6 --last -1",
    "sum 6 --last 1 --limit 1",
    "sum 6 --last 1 --limit 0",
  )
  expect_refused(arguments)
}
