// Gives out every solution of a totient or a divisor sum, smallest first.
//
// This is the search for a list with no range. It can only start at the smallest solution, but it
// needs far less memory to get there than range_search.stet, which can start anywhere. It isn't
// proved, so a finished list is checked against the total from counting.stet.
//
// A solution is built from its largest prime down, so ranks fall along a branch. A first pass finds
// the least number that makes each divisor from the primes below each rank. That tells which
// branches are dead, so the search never enters one, and what each live branch's first solution is,
// so a heap can keep them in order.
import big { Nat }
import ./candidates { Candidate, group_by_share }
import ./divisors { Divisors, Position }
import ./numbers { Power, is_less, one }

// The least number that makes some divisor, using no prime that ranks above `rank`.
data LeastBelow { rank: Int, least: Nat }

// One way to go on from a divisor that's left to make, and the least number that it leads to. With
// no candidate it ends the solution, and is open when only 1 is left.
data Step { candidate: Size?, least: Nat }

// The solutions that begin with the `chosen` candidates, and go on with the step at `next` or a
// later one.
data Branch { least: Nat, chosen: List<Size>, next: Size }

// Where some chosen candidates lead: their product, and what's left to make from smaller primes.
data Progress { product: Nat, left: Position, below_rank: Int }

pub type OrderedSearch {
  divisors: read Divisors,
  pub readonly candidates: [Candidate],
  by_share: List<List<Size>>,           // The candidates that have each divisor as their share.
  least_below: List<List<LeastBelow>>,  // For each divisor, by rising rank and falling number.
  steps: Map<Position, List<Step>>,     // For each divisor that's been reached, least first.
  branches: Heap<Branch>,
}

pub fn OrderedSearch.new(divisors: Divisors, candidates: [Candidate]) -> OrderedSearch {
  claim result.candidates == candidates

  by_share = group_by_share(candidates, divisors)
  least_below = find_least_below(divisors, candidates)
  var search = OrderedSearch {
    divisors,
    candidates,
    by_share,
    least_below,
    steps: Map(),
    branches: Heap(),
  }

  start = search.start()
  search.list_steps(start.left)
  search.queue([], start, 0)
  search
}

// Returns the next solution's factors, with the smallest prime first.
pub fn OrderedSearch.next(edit self) -> List<Power>? {
  claim @candidates == old @candidates
  claim if result is some(powers) {
    every power in powers {
      any candidate in @candidates { candidate.power == power }
    }
  }

  Branch { chosen: first_chosen, next: first_step, .. } = try @branches.pop(comes_first)
  var chosen = first_chosen, at = first_step, progress = @start()
  for index in chosen { progress.advance(@candidates[index]) }

  // Take the best step each time, and leave the others for later.
  loop {
    @queue(chosen, progress, at + 1)
    index = @steps_at(progress.left)[at].candidate else break
    chosen.push(index)
    progress.advance(@candidates[index])
    @list_steps(progress.left)
    at = @open_step(progress, 0) else panic("the search entered a dead branch")
  }

  chosen.reversed().map(index => @candidates[index].power)
}

fn OrderedSearch.start(self) -> Progress {
  Progress { product: one, left: @divisors.whole(), below_rank: Int.max_value() }
}

fn Progress.advance(edit self, candidate: Candidate) {
  @product = @product.mul(candidate.number)
  @left -= candidate.share
  @below_rank = candidate.rank
}

fn comes_first(a: Branch, b: Branch) -> Bool { is_less(a.least, b.least) }

// Adds a branch for the steps from `from` on, unless none of them is open.
fn OrderedSearch.queue(edit self, chosen: [Size], progress: Progress, from: Size) {
  next = @open_step(progress, from) else return
  least = progress.product.mul(@steps_at(progress.left)[next].least)
  @branches.push(Branch { least, chosen: copy chosen, next }, comes_first)
}

// Returns the first step from `from` on whose prime is below those that were chosen.
fn OrderedSearch.open_step(self, progress: Progress, from: Size) -> Size? {
  steps = @steps_at(progress.left)
  for at in from..steps.size {
    index = steps[at].candidate else return at
    if @candidates[index].rank < progress.below_rank { return at }
  }

  none
}

fn OrderedSearch.steps_at(self, position: Position) -> [Step] {
  @steps.get(position) else panic("a divisor's steps are listed when it's first reached")
}

// Lists the live steps for a divisor, unless that's been done.
fn OrderedSearch.list_steps(edit self, position: Position) {
  if @steps.has(position) { return }

  var steps = List<Step>()
  if position == 0 { steps.push(Step { candidate: none, least: one }) }
  for share in @divisors.dividing(position) {
    for index in @by_share[share] {
      least = least_with(@candidates[index], @least_below[position - share]) else continue
      steps.push(Step { candidate: index, least })
    }
  }

  steps.sort_with((a, b) => is_less(a.least, b.least))
  @steps[position] = steps
}

fn find_least_below(divisors: Divisors, candidates: [Candidate]) -> List<List<LeastBelow>> {
  var least_below = List.filled(divisors.values.size, List<LeastBelow>())
  least_below[0].push(LeastBelow { rank: -1, least: one })  // No prime is needed to make 1.

  for candidate in candidates {
    for rest in divisors.dividing(divisors.whole() - candidate.share) {
      least = least_with(candidate, least_below[rest]) else continue
      edit history = least_below[rest + candidate.share]
      if history.last() is some(best) and is_less(best.least, least) { continue }
      history.push(LeastBelow { rank: candidate.rank, least })
    }
  }

  least_below
}

// Returns the least number whose largest prime's power is `candidate`, and whose smaller primes
// make the divisor that has this history. Returns none if they can't.
fn least_with(candidate: Candidate, history: [LeastBelow]) -> Nat? {
  rest = try history.last_where(entry => entry.rank < candidate.rank)
  rest.least.mul(candidate.number)
}
