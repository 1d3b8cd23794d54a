// What the loops in report_ranges.stet keep true.
part of report

spec fn Query.is_owed_by(self, listing: Listing) -> Bool {
  listing.is_sound() and every n: Whole {
    if @wants(n.value) { listing.owes(n.value) }
  }
}

spec fn Query.allows(self, number: Nat, powers: [Power], is_sound: Bool) -> Bool {
  @range.holds(number.value())
    and if is_sound and decisions_were_right() {
      is_right_answer(@function, @target, number, powers)
    }
}

spec fn was_accepted(n: Int, checker: Checker) -> Bool {
  any number in checker.accepted { number.value() == n }
}

spec fn notes_doubts(earlier: Listing, listing: Listing) -> Bool {
  listing.end == earlier.end
    and listing.unproved.is_empty() == (earlier.unproved.is_empty() and not met_a_doubt())
    and if earlier.is_certain() { listing.is_certain() and not met_a_doubt() }
}

spec fn Query.is_checked_by(self, checker: Checker, earlier: Listing, listing: Listing) -> Bool {
  checker.function == @function
    and checker.target == @target
    and if earlier.is_sound() and decisions_were_right() {
      listing.is_sound() and every number in checker.accepted { @wants(number.value()) }
    }
}

// Whether these are the finds that took the listing from `earlier` to where it is.
spec fn are_next(finds: [Find], earlier: Listing, listing: Listing) -> Bool {
  (every find in finds { find.doubt is none or met_a_doubt() })
    and (if earlier.is_sound() and decisions_were_right() {
      listing.is_sound() and every find in finds {
        find.doubt is not none or numbers.has_prime_bases(find.powers)
      }
    })
    and every n: Whole {
      if decisions_were_right() and earlier.owes(n.value) {
        (any find in finds { find.number.value() == n.value })
          or (listing.owes(n.value)
            and every find in finds { earlier.end.comes_before(find.number.value(), n.value) })
      }
    }
}

proof fn Query.count_is_exact(self, checker: Checker) {
  claim if (every number in checker.accepted { @wants(number.value()) })
      and (every n: Whole {
        if @wants(n.value) { was_accepted(n.value, checker) }
      }) {
    @has_exactly(checker.accepted.size)
  }

  list = Wholes { values: checker.accepted.map(number => number.value()) }
  prove list.values.all_distinct(n => n)
  prove every n: Whole { list.values.has(n.value) == was_accepted(n.value, checker) }
}

proof fn Query.zero_means_empty(self, total: Int) {
  claim if @has_exactly(total) { total >= 0 and (total == 0) == @is_empty() }

  prove every list: Wholes {
    if list.values.size > 0 {
      any n: Whole { n.value == list.values[0] and list.values.has(n.value) }
    }
  } by {
    first = Whole { value: list.values[0] }
    prove list.values.has(first.value)
  }
}
