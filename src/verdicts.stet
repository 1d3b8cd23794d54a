// Decides what may be said of a list, and words it.
import big { Nat }
import ./factoring { Factor }

// A branch that the search couldn't resolve.
pub type Gap =
  | unsplit_factor(Nat)
  | unproved_factor(Nat)
  | unproved_candidate(Nat)
  | too_many_divisors(count: Nat, is_exact: Bool)  // A factor that's in doubt may hide more.
  | too_many_digits(count: Nat, is_exact: Bool, digits: Size)  // The longest has `digits`.

// How far a list was printed.
pub type Extent = nothing_found | none_in_range | all_found | stopped_at_limit | only_last

pub table Verdict | exit_code: u8 {
  complete        | 0
  limited         | 0
  no_solution     | 1
  empty_range     | 1
  unresolved      | 3
}

// Whether the verdict says that nothing is missing.
pub spec fn Verdict.is_final(self) -> Bool { self is :complete | :no_solution | :empty_range }

pub fn judge(gaps: [Gap], extent: Extent) -> Verdict {
  claim (result is :complete) == (gaps.is_empty() and extent is :all_found)
  claim (result is :no_solution) == (gaps.is_empty() and extent is :nothing_found)
  claim (result is :empty_range) == (gaps.is_empty() and extent is :none_in_range)
  claim (result is :unresolved) == not gaps.is_empty()

  if not gaps.is_empty() { return :unresolved }
  match extent {
    :nothing_found => :no_solution
    :none_in_range => :empty_range
    :all_found => :complete
    :stopped_at_limit | :only_last => :limited
  }
}

pub spec fn has_no_unsplit_factor(gaps: [Gap]) -> Bool {
  every gap in gaps { gap is not :unsplit_factor(_) }
}

pub fn factoring_gaps(factors: [Factor]) -> List<Gap> {
  claim result.is_empty() == every factor in factors { factor.primality is :prime }
  claim if every factor in factors { factor.primality is not :not_prime } {
    has_no_unsplit_factor(result)
  }

  var gaps = List<Gap>()
  for factor in factors {
    match factor.primality {
      :prime => {}
      :not_prime => gaps.push(:unsplit_factor(factor.power.base))
      :unproved => gaps.push(:unproved_factor(factor.power.base))
    }
  }

  gaps
}

// Returns the lines that end a report.
pub fn closing_lines(gaps: [Gap], extent: Extent) -> List<Text> {
  claim result.has("The list is complete.") == (judge(gaps, extent) is :complete)
  claim result.has("There is no solution.") == (judge(gaps, extent) is :no_solution)
  claim result.has("There is no solution in the range.") == (judge(gaps, extent) is :empty_range)
  claim result.has("Answers may be missing, because not every branch was resolved:")
    == (judge(gaps, extent) is :unresolved)
  claim result.has("The list stops here because of --limit.") == (extent is :stopped_at_limit)
  claim result.has("Smaller solutions are left out because of --last.") == (extent is :only_last)

  var lines = List<Text>()
  if extent is :stopped_at_limit { lines.push("The list stops here because of --limit.") }
  if extent is :only_last {
    lines.push("Smaller solutions are left out because of --last.")
  }

  match judge(gaps, extent) {
    :complete => lines.push("The list is complete.")
    :limited => {}
    :no_solution => lines.push("There is no solution.")
    :empty_range => lines.push("There is no solution in the range.")
    :unresolved => {
      lines.push("Answers may be missing, because not every branch was resolved:")
      for gap in gaps { lines.push("  {gap_text(gap)}") }
    }
  }

  lines
}

fn gap_text(gap: Gap) -> Text {
  advice = "A higher --effort may help."
  match gap {
    :unsplit_factor(n) => "The target's factor {n} is composite, but wasn't split. {advice}"
    :unproved_factor(n) => "The target's factor {n} is probably prime, but wasn't proved. {advice}"
    :unproved_candidate(n) => "The candidate {n} is probably prime, but wasn't proved. {advice}"
    :too_many_divisors(count, is_exact) =>
      "The target has {divisors_text(count, is_exact)}, which is more than --max-divisors."
    :too_many_digits(count, is_exact, digits) => {
      divisors = "{divisors_text(count, is_exact)} of up to {digits} digits"
      "The target has {divisors}, which is more than --max-divisors allows."
    }
  }
}

fn divisors_text(count: Nat, is_exact: Bool) -> Text {
  if is_exact { "{count} divisors" } else { "at least {count} divisors" }
}
