// The bounds that a solution has to lie within.
import big { Nat }
import ./numbers { is_less, plus_one }
import ./theory { Whole }

// Both bounds are in the range, and it goes on forever where it has none.
pub data Range { from: Nat? = none, to: Nat? = none }

// The end of a range that its solutions are taken from.
pub type End = smallest | largest

pub spec fn Range.holds(self, n: Int) -> Bool {
  (@from is not some(low) or low.value() <= n) and (@to is not some(high) or n <= high.value())
}

// Whether someone who comes from `end` has got to the range by n.
pub spec fn Range.is_reached_by(self, n: Int, end: End) -> Bool {
  match end {
    :smallest => @from is not some(low) or low.value() <= n
    :largest => @to is not some(high) or n <= high.value()
  }
}

pub fn Range.has(self, n: Nat) -> Bool {
  claim result == @holds(n.value())

  not @starts_above(n) and not @ends_below(n)
}

pub fn Range.is_bounded(self) -> Bool { @from is not none or @to is not none }

pub fn Range.starts_above(self, n: Nat) -> Bool { @from is some(low) and is_less(n, low) }

pub fn Range.ends_below(self, n: Nat) -> Bool { @to is some(high) and is_less(high, n) }

// Returns the part that's no farther from `end` than `edge`, which is in the range.
pub fn Range.as_far_as(self, edge: Nat, end: End) -> Range {
  match end {
    :smallest => Range { from: copy @from, to: edge }
    :largest => Range { from: edge, to: copy @to }
  }
}

// Returns the part that's farther from `end` than `edge`, which is in the range and above 0.
pub fn Range.past(self, edge: Nat, end: End) -> Range {
  match end {
    :smallest => Range { from: plus_one(edge), to: @to }
    :largest => Range { from: @from, to: numbers.minus_one(edge) }
  }
}

pub spec fn End.comes_before(self, a: Int, b: Int) -> Bool {
  if self is :smallest { a < b } else { a > b }
}

pub fn End.is_nearer(self, a: Nat, b: Nat) -> Bool {
  claim result == @comes_before(a.value(), b.value())

  match self {
    :smallest => is_less(a, b)
    :largest => is_less(b, a)
  }
}

// Returns the range of the numbers that are in this one when they're multiplied by `factor`.
pub fn Range.divided_by(self, factor: Nat) -> Range {
  require not factor.is_zero()
  claim every n: Whole { result.holds(n.value) == @holds(factor.value() * n.value) }
  claim every n: Whole {
    every end: End {
      result.is_reached_by(n.value, end) == @is_reached_by(factor.value() * n.value, end)
    }
  }

  Range {
    from: @from.map(low => numbers.divide(numbers.minus_one(low.add(factor)), factor).quotient),
    to: @to.map(high => numbers.divide(high, factor).quotient),
  }
}
