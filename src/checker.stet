// Checks each answer before it's printed, without relying on the search that proposed it.
import big { Nat }
import ./functions { Function }
import ./numbers { Power, is_less, one, zero }

pub type Checker { function: Function, target: Nat, last: Nat }

pub fn Checker.new(function: Function, target: Nat) -> Checker {
  Checker { function, target, last: zero }
}

// Returns the number that has these factors, or none if it can't be the next answer. It takes the
// bases to be prime.
pub fn Checker.accept(edit self, powers: [Power]) -> Nat? {
  if not is_well_formed(powers) or @function.at(powers) != @target { return none }
  number = numbers.product(powers)
  if not is_less(@last, number) { return none }
  @last = number
  number
}

fn is_well_formed(powers: [Power]) -> Bool {
  for i, power in powers {
    if power.exponent < 1 or not is_less(one, power.base) { return false }
    if i > 0 and not is_less(powers[i - 1].base, power.base) { return false }
  }

  true
}
