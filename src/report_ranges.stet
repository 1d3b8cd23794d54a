// Prints the solutions that lie in a range, or the largest of them.
part of report

data Query { function: Function, target: Nat, range: Range }

fn print_range(query: Query, take source: Source, budget: Budget, edit gaps: List<Gap>) -> Extent {
  spec is_sound = (old source).is_sound()
  spec has_all = every n: Whole {
    if query.wants(n.value) { (old source).can_find(n.value) }
  }

  claim never uses Console except [print_solution, print_total]
  claim every print_total(_, scope) returned _ { scope is :range }
  claim before print_solution(number, powers) { query.allows(number, powers, is_sound) }
  claim before print_solution(number, _) {
    every print_solution(earlier, _) returned _ { earlier.value() < number.value() }
  }

  claim if succeeds { budget.cut.allows(print_solution.calls.size) }
  claim if succeeds and is_sound and has_all {
    not is_resolved() or query.bears_out(verdicts.judge([], result), budget.cut)
  }

  claim if succeeds {
    gaps.is_empty() == ((old gaps).is_empty() and not met_a_doubt())
  }

  claim if has_no_unsplit_factor(old gaps) { has_no_unsplit_factor(gaps) }
  claim if old source is :candidates(_) { not met_a_doubt() }
  claim if succeeds {
    budget.cut.could_give(result) and result is not :nothing_found
  } else {
    flush_or_fail failed _
  }

  (end, wanted) = budget.cut.takes()
  var listing = Listing(source, query.range, end, budget.effort, wanted)
  total = match budget.cut {
    :whole | :first(_) => print_first(query, edit listing, wanted)
    :last(most) => print_last(query, edit listing, most)
    :counted => count_all(query, edit listing)
  }

  flush_quietly()  // A large listing takes seconds to free.
  gaps.append(listing.unproved.map(number => :unproved_candidate(number)))
  count = total else return budget.cut.extent()
  proof query.zero_means_empty(count)
  if count == 0 { return :none_in_range }
  print_total(nat(count), :range)
  if budget.cut is :counted { budget.cut.extent() } else { :all_found }
}

fn count_all(query: Query, edit listing: Listing) -> Int {
  spec is_ready = query.is_owed_by(old listing)
  claim if is_ready and is_resolved() { query.has_exactly(result) }
  claim notes_doubts(old listing, listing)

  var checker = Checker(query.function, query.target), total = 0
  while listing.next() is some(find) {
    invariant notes_doubts(old listing, listing)
      and query.is_checked_by(checker, old listing, listing)
    invariant total == checker.accepted.size
    invariant every n: Whole {
      if is_ready and is_resolved() and query.wants(n.value) {
        was_accepted(n.value, checker) or listing.owes(n.value)
      }
    }

    if is_answer(edit checker, query.range, find) { total += 1 }
  }

  proof query.count_is_exact(checker)
  total
}

// Returns how many it printed, or none if it left some out.
fn print_first(query: Query, edit listing: Listing, limit: Count?) -> Int? {
  spec is_ready = query.is_owed_by(old listing) and old listing.end is :smallest
  spec is_sound = (old listing).is_sound()
  claim before print_solution(number, powers) { query.allows(number, powers, is_sound) }
  claim before print_solution(number, _) {
    every print_solution(earlier, _) returned _ { earlier.value() < number.value() }
  }

  claim before print_solution(_, _) { limit is not some(most) or print_solution.calls.size < most }
  claim limit is not some(most) or print_solution.calls.size <= most
  claim if succeeds and is_ready {
    not is_resolved() or match result {
      some(total) => query.has_exactly(total) and query.was_printed_whole()
      none => limit is some(most) and query.was_cut(most, :smallest)
    }
  }

  // No solution is held back while the next is searched for or proved.
  claim before Listing.next(waiting) { waiting.has_next_at_hand() or is_all_sent() }

  claim notes_doubts(old listing, listing)
  claim if succeeds { result is not none or limit is not none } else { flush_or_fail failed _ }

  var checker = Checker(query.function, query.target), taken = 0, shown = 0
  while listing.next() is some(find) {
    invariant notes_doubts(old listing, listing)
      and query.is_checked_by(checker, old listing, listing)
    invariant checker.accepted.size == shown and print_solution.calls.size == shown
    invariant shown <= taken and (met_a_doubt() or shown == taken)
    invariant limit is not some(most) or taken <= most
    invariant every number in checker.accepted { was_printed(number.value()) }
    invariant every print_solution(number, _) returned _ { checker.accepted.has(number) }
    invariant every n: Whole {
      if is_ready and is_resolved() and query.wants(n.value) {
        was_accepted(n.value, checker)
          or (listing.owes(n.value) and comes_after_printed(n.value, :smallest))
      }
    }

    is_proved = is_answer(edit checker, query.range, find)
    if limit == taken {
      spec extra = Whole { value: find.number.value() }
      prove met_a_doubt() or not was_printed(extra.value)
      return none
    }

    taken += 1
    if not is_proved { continue }

    print_solution(find.number, find.powers)
    shown += 1

    // A batch's solutions come fast, so the clock wouldn't foresee the wait at its end.
    output.pace_or_fail(shown, may_wait: not listing.has_next_at_hand())
  }

  proof query.count_is_exact(checker)
  shown
}

// Returns how many it printed, or none if it left some out.
fn print_last(query: Query, edit listing: Listing, most: Count) -> Int? {
  spec is_ready = query.is_owed_by(old listing) and old listing.end is :largest
  spec is_sound = (old listing).is_sound()
  claim before print_solution(number, powers) { query.allows(number, powers, is_sound) }
  claim before print_solution(number, _) {
    every print_solution(earlier, _) returned _ { earlier.value() < number.value() }
  }

  claim before print_solution(_, _) { print_solution.calls.size < most }
  claim print_solution.calls.size <= most
  claim if succeeds and is_ready {
    not is_resolved() or match result {
      some(total) => query.has_exactly(total) and query.was_printed_whole()
      none => query.was_cut(most, :largest)
    }
  }

  claim notes_doubts(old listing, listing)
  claim succeeds or flush_or_fail failed _

  // One more than is wanted shows that some are left out.
  finds = take_finds(edit listing, most)
  var checker = Checker(query.function, query.target), shown = 0
  for at, find in reverse finds {
    invariant query.is_checked_by(checker, old listing, listing)
    invariant print_solution.calls.size == shown and shown <= max(min(finds.size, most) - at, 0)
    invariant met_a_doubt() or shown == max(min(finds.size, most) - at, 0)
    invariant finds.size > most or checker.accepted.size == shown
    invariant every print_solution(number, _) returned _ {
      checker.accepted.has(number)
        and (any find in finds { find.number == number })
        and (met_a_doubt() or finds.size <= most or finds[most].number.value() < number.value())
    }

    invariant every done in at..finds.size {
      met_a_doubt()
        or (checker.accepted.has(finds[done].number)
          and (done == most or was_printed(finds[done].number.value())))
    }

    if not is_answer(edit checker, query.range, find) or at == most { continue }

    print_solution(find.number, find.powers)
    shown += 1
    output.pace_or_fail(shown, may_wait: false)  // They have all been found already.
  }

  proof query.count_is_exact(checker)
  proof if finds.size > most {
    extra = Whole { value: finds[most].number.value() }
    prove met_a_doubt() or not was_printed(extra.value)
  }

  if finds.size > most { none } else { shown }
}

// Returns the next `most` finds, and the one after them if there is one.
fn take_finds(edit listing: Listing, most: Count) -> List<Find> {
  claim result.size <= most + 1 and notes_doubts(old listing, listing)
  claim are_next(result, old listing, listing)
  claim every n: Whole {
    if decisions_were_right() and (old listing).owes(n.value) and result.size <= most {
      any find in result { find.number.value() == n.value }
    }
  }

  var finds = List<Find>()
  while finds.size <= most { finds.push(listing.next() else break) }

  finds
}

// Returns false for a find that's in doubt. Any other has to be right.
fn is_answer(edit checker: Checker, range: Range, find: Find) -> Bool {
  if find.doubt is not none { return false }
  if checker.accept(find.powers) != find.number or not range.has(find.number) {
    panic("the search proposed a wrong answer")
  }

  true
}
