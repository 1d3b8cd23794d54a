// Why the search of a range passes over no solution.
part of range_search

// What a search is for, and what it has to work with.
spec data Setup { function: Function, divisors: Divisors, candidates: [Candidate] }

spec fn setup_of(function: Function, divisors: Divisors, candidates: [Candidate]) -> Setup {
  Setup { function, divisors, candidates }
}

spec fn Setup.is_ready(self) -> Bool {
  opaque
  candidates.are_all_for(@candidates, @function, @divisors) and are_in_order(@candidates)
}

// Whether the function takes n to the divisor at `position`.
spec fn Setup.makes(self, n: Int, position: Int) -> Bool {
  @is_ready()
    and @divisors.is_divisor_at(position)
    and @function.is_solution(n, @divisors.value_at(position))
}

// The index of the candidate that's the power of n's least prime.
spec fn Setup.lead(self, n: Int) -> Int {
  opaque
  if n <= 1 { return -1 }
  @candidates.find_where(candidate => {
    candidate.power.base.value() == theory.least_prime(n)
      and candidate.power.exponent == theory.first_exponent(n)
  }) else -1
}

spec fn Setup.rank_of(self, n: Int) -> Int {
  if @candidates.get(@lead(n)) is some(candidate) { candidate.rank } else { Int.max_value() }
}

proof fn Setup.lead_is_found(self, n: Int) {
  require @is_ready(), n > 1, is_divisor(@function.value_of(n), @divisors.product())
  claim @candidates.get(@lead(n)) is some(candidate)
    and candidate.power.base.value() == theory.least_prime(n)
    and candidate.power.exponent == theory.first_exponent(n)

  power = candidates.PrimePower { prime: theory.least_prime(n), exponent: theory.first_exponent(n) }
  functions.value_splits(@function, power.prime, n)
  share = @function.value_at_power(power.prime, power.exponent)
  theory.divisor_of_divisor(share, @function.value_of(n), @divisors.product())
  prove power.is_among(@candidates)
}

// A number is its lead times a number that makes the rest of the divisor from later primes.
proof fn Setup.splits(self, n: Int, position: Int) {
  require n > 1, @makes(n, position)
  claim @candidates.get(@lead(n)) is some(lead)
    and lead.number.value() * theory.later_part(n) == n
    and @makes(theory.later_part(n), position - lead.share)
    and @rank_of(theory.later_part(n)) > lead.rank
    and (theory.later_part(n) == 1 or @lead(theory.later_part(n)) > @lead(n))
    and @divisors.is_divisor_at(lead.share)
    and is_divisor(@divisors.value_at(lead.share), @divisors.value_at(position))

  rest = theory.later_part(n)
  @lead_is_found(n)
  lead = @candidates[@lead(n)]
  theory.splits_at_least_prime(n)
  functions.value_splits(@function, theory.least_prime(n), n)
  prove lead.has_right_share(@function, @divisors)
  @divisors.positions_subtract(@divisors.value_at(lead.share), @function.value_of(n))
  @divisors.lists(@function.value_of(rest))
  if rest > 1 { @lead_is_found(rest) }
}

// Whether the history has a record that n doesn't beat, and that's open wherever n is.
spec fn Setup.is_recorded(self, n: Int, history: [Record], end: End) -> Bool {
  any record in history {
    record.rank >= @rank_of(n) and not end.comes_before(n, record.number.value())
  }
}

spec fn improves(history: [Record], end: End) -> Bool {
  every j in 0..history.size {
    every i in 0..j {
      not end.comes_before(history[i].number.value(), history[j].number.value())
    }
  }
}

// Whether the records allow for 1, and for each number whose lead is at `from` or later.
spec fn Setup.has_records(self, records: [List<Record>], end: End, from: Int) -> Bool {
  opaque
  every position in 0..records.size {
    every n: Whole {
      if @makes(n.value, position) and (n.value == 1 or @lead(n.value) >= from) {
        @is_recorded(n.value, records[position], end)
      }
    }
  }
}

spec fn Setup.has_all_records(self, records: [List<Record>], end: End) -> Bool {
  records.size == @divisors.values.size
    and @has_records(records, end, 0)
    and every history in records { improves(history, end) }
}

// Whether each history improves, and has no rank below `rank`.
spec fn are_tidy(records: [List<Record>], end: End, rank: Int) -> Bool {
  every history in records {
    improves(history, end) and every record in history { record.rank >= rank }
  }
}

spec fn keeps_all(earlier: [List<Record>], records: [List<Record>]) -> Bool {
  earlier.size == records.size
    and every position in 0..records.size { earlier[position].is_prefix_of(records[position]) }
}

spec fn has_tried(
  earlier: [List<Record>],
  records: [List<Record>],
  rests: [Position],
  candidate: Candidate,
  end: End,
) -> Bool {
  every rest in rests {
    rest < earlier.size and every record in earlier[rest] {
      if record.rank > candidate.rank {
        records.get(rest + candidate.share) is some(history) and any best in history {
          best.rank >= candidate.rank
            and not end.comes_before(
              candidate.number.value() * record.number.value(),
              best.number.value(),
            )
        }
      }
    }
  }
}

proof fn Setup.one_is_made(self, position: Int) {
  claim if @makes(1, position) { position == 0 }

  theory.values_at_one()
  if @divisors.is_exact() { @divisors.ends() }
}

proof fn Setup.records_start(self, records: [List<Record>], end: End) {
  require records.first() is some(history) and any record in history {
    record.rank == Int.max_value() and record.number.value() == 1
  }

  claim @has_records(records, end, @candidates.size)

  prove every position in 0..records.size { not @makes(1, position) or position == 0 } by {
    @one_is_made(position)
  }
}

// What follows n's lead has a record that's open to the lead, and that gives a bound for n.
proof fn Setup.record_is_beaten(self, n: Int, position: Int, records: [List<Record>], end: End) {
  require n > 1, @makes(n, position), records.size == @divisors.values.size
  require @has_records(records, end, 0) or @has_records(records, end, @lead(n) + 1)
  claim @candidates.get(@lead(n)) is some(lead)
    and records.get(position - lead.share) is some(history)
    and any record in history {
      record.rank > lead.rank
        and not end.comes_before(n, lead.number.value() * record.number.value())
    }

  @splits(n, position)
}

proof fn Setup.records_go_on(
  self,
  earlier: [List<Record>],
  records: [List<Record>],
  rests: [Position],
  end: End,
  index: Int,
) {
  require 0 <= index < @candidates.size, records.size == @divisors.values.size
  require @has_records(earlier, end, index + 1), keeps_all(earlier, records)

  spec left = @divisors.values.size - 1 - @candidates[index].share

  require if @is_ready() { has_tried(earlier, records, rests, @candidates[index], end) }
  require every part in 1..=@divisors.value_at(left) {
    if @divisors.is_divisor_at(left) and is_divisor(part, @divisors.value_at(left)) {
      any rest in rests { rest == @divisors.position_of(part) }
    }
  }

  claim @has_records(records, end, index)

  prove every position in 0..records.size {
    every n: Whole {
      if @makes(n.value, position) and (n.value == 1 or @lead(n.value) >= index) {
        @is_recorded(n.value, records[position], end)
      }
    }
  } by {
    if n.value > 1 and @lead(n.value) == index {
      share = @candidates[index].share
      @splits(n.value, position)
      @record_is_beaten(n.value, position, earlier, end)
      counting.rest_is_visited(@divisors, share, @divisors.value_at(position))
      prove any rest in rests { rest == position - share }
    } else {
      prove @is_recorded(n.value, earlier[position], end)
    }
  }
}

spec fn Setup.is_led_to(self, n: Int, choices: [Choice]) -> Bool {
  any choice in choices {
    choice.candidate == @lead(n)
      and choice.rank == @rank_of(n)
      and choice.least.value() <= n <= choice.greatest.value()
  }
}

spec fn Setup.has_all_choices(self, choices: [Choice], position: Int) -> Bool {
  opaque
  every n: Whole {
    if n.value > 1 and @makes(n.value, position) { @is_led_to(n.value, choices) }
  }
}
