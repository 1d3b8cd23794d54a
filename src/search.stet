// Combines candidates into solutions, and gives them out smallest first.
//
// A solution is built from its largest prime down. A first pass finds the least number that makes
// each divisor from the primes below each rank. That tells which branches are dead, so the search
// never enters one, and what each live branch's first solution is, so a heap can keep them in
// order.
import big { Nat }
import ./candidates { Candidate }
import ./divisors { Divisors, Position }
import ./numbers { Power, is_less, one }

// The least number that makes some divisor, using no prime that ranks above `rank`.
data Record { rank: Int, least: Nat }

// One way to go on from a divisor that's left to make, and the least number that it leads to. With
// no candidate it's the choice to stop, which is open when only 1 is left.
data Choice { candidate: Size?, least: Nat }

// The solutions that begin with the `chosen` candidates, and go on with the choice at `next` or a
// later one.
data Branch { least: Nat, chosen: List<Size>, next: Size }

// Where some chosen candidates lead: their product, and what's left to make from smaller primes.
data Progress { product: Nat, left: Position, below_rank: Int }

pub type Search {
  divisors: read Divisors,
  pub readonly candidates: [Candidate],
  by_share: List<List<Size>>,            // The candidates that have each divisor as their share.
  records: List<List<Record>>,           // For each divisor, by rising rank and falling number.
  choices: Map<Position, List<Choice>>,  // For each divisor that's been reached, least first.
  branches: Heap<Branch>,
}

pub fn Search.new(divisors: Divisors, candidates: [Candidate]) -> Search {
  claim result.candidates == candidates

  var by_share = List.filled(divisors.values.size, List<Size>())
  for index, candidate in candidates { by_share[candidate.share].push(index) }

  records = find_records(divisors, candidates)
  var search = Search { divisors, candidates, by_share, records, choices: Map(), branches: Heap() }
  start = search.start()
  search.list_choices(start.left)
  search.queue([], start, 0)
  search
}

// Returns the next solution's factors, with the smallest prime first.
pub fn Search.next(edit self) -> List<Power>? {
  claim @candidates == old @candidates
  claim if result is some(powers) {
    every power in powers {
      any candidate in @candidates { candidate.power == power }
    }
  }

  Branch { chosen: first_chosen, next: first_choice, .. } = try @branches.pop(comes_first)
  var chosen = first_chosen, at = first_choice, progress = @start()
  for index in chosen { progress.advance(@candidates[index]) }

  // Take the best choice at each step, and leave the others for later.
  loop {
    @queue(chosen, progress, at + 1)
    index = @choices_at(progress.left)[at].candidate else break
    chosen.push(index)
    progress.advance(@candidates[index])
    @list_choices(progress.left)
    at = @open_choice(progress, 0) else panic("the search entered a dead branch")
  }

  chosen.reversed().map(index => @candidates[index].power)
}

fn Search.start(self) -> Progress {
  Progress { product: one, left: @divisors.whole(), below_rank: Int.max_value() }
}

fn Progress.advance(edit self, candidate: Candidate) {
  @product = @product.mul(candidate.number)
  @left -= candidate.share
  @below_rank = candidate.rank
}

fn comes_first(a: Branch, b: Branch) -> Bool { is_less(a.least, b.least) }

// Adds a branch for the choices from `from` on, unless none of them is open.
fn Search.queue(edit self, chosen: [Size], progress: Progress, from: Size) {
  next = @open_choice(progress, from) else return
  least = progress.product.mul(@choices_at(progress.left)[next].least)
  @branches.push(Branch { least, chosen: copy chosen, next }, comes_first)
}

// Returns the first choice from `from` on whose prime is below those that were chosen.
fn Search.open_choice(self, progress: Progress, from: Size) -> Size? {
  choices = @choices_at(progress.left)
  for at in from..choices.size {
    index = choices[at].candidate else return at
    if @candidates[index].rank < progress.below_rank { return at }
  }

  none
}

fn Search.choices_at(self, position: Position) -> [Choice] {
  @choices.get(position) else panic("a divisor's choices are listed when it's first reached")
}

// Lists the live choices for a divisor, unless that's been done.
fn Search.list_choices(edit self, position: Position) {
  if @choices.has(position) { return }

  var choices = List<Choice>()
  if position == 0 { choices.push(Choice { candidate: none, least: one }) }
  for share in @divisors.dividing(position) {
    for index in @by_share[share] {
      least = least_with(@candidates[index], @records[position - share]) else continue
      choices.push(Choice { candidate: index, least })
    }
  }

  choices.sort_with((a, b) => is_less(a.least, b.least))
  @choices[position] = choices
}

fn find_records(divisors: Divisors, candidates: [Candidate]) -> List<List<Record>> {
  var records = List.filled(divisors.values.size, List<Record>())
  records[0].push(Record { rank: -1, least: one })  // No prime is needed to make 1.

  for candidate in candidates {
    for rest in divisors.dividing(divisors.whole() - candidate.share) {
      least = least_with(candidate, records[rest]) else continue
      edit history = records[rest + candidate.share]
      if history.last() is some(best) and is_less(best.least, least) { continue }
      history.push(Record { rank: candidate.rank, least })
    }
  }

  records
}

// Returns the least number whose largest prime's power is `candidate`, and whose smaller primes
// make the divisor that has these records. Returns none if they can't.
fn least_with(candidate: Candidate, records: [Record]) -> Nat? {
  rest = try records.last_where(record => record.rank < candidate.rank)
  rest.least.mul(candidate.number)
}
