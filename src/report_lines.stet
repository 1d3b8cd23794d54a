// Words the lines of a report.
//
// Only a solution or the smallest example begins with a digit, and only a pattern with p1, so that
// a script can pick them out.
part of report

fn heading(function: Function, target: Nat) -> Text { "Numbers whose {function.noun} is {target}" }

fn factored_heading(function: Function, target: Nat, powers: [Power]) -> Text {
  factored = product_text(powers)
  ending = if factored == "{target}" { "" } else { " = {factored}" }
  heading(function, target) + ending
}

fn print_bounds(range: Range) {
  match (range.from, range.to) {
    (some(low), some(high)) => print_now("Only those from {low} to {high}.")
    (some(low), none) => print_now("Only those from {low} up.")
    (none, some(high)) => print_now("Only those up to {high}.")
    (none, none) => {}
  }
}

// What a total counts the solutions of.
table Scope   | ending: Str {
  all_numbers | ""
  range       | " in the range"
}

fn print_total(total: Nat, scope: Scope) {
  print_now("Found {total} {if total == one { "solution" } else { "solutions" }}{scope.ending}.")
}

fn print_solution(number: Nat, powers: [Power]) {
  claim io.printed() == "{number} = {product_text(powers)}\n".bytes

  Console.print("{number} = {product_text(powers)}")
}

fn print_example(example: Example, is_smallest: Bool) {
  description = if is_smallest { "The smallest is" } else { "The smallest that was found is" }
  Console.print("There are infinitely many. {description}:")
  print_now(example.text())
}

fn print_pattern(pattern: Pattern) {
  claim io.printed() == "{pattern.text()}\n".bytes

  Console.print(pattern.text())
}

fn conclude(gaps: [Gap], extent: Extent) -> Verdict {
  claim result == verdicts.judge(gaps, extent)
  claim io.printed() == verdicts.closing_lines(gaps, extent).flat_map(line => "{line}\n".bytes)

  for line in verdicts.closing_lines(gaps, extent) { Console.print(line) }
  flush_quietly()
  verdicts.judge(gaps, extent)
}
