// How much of a list is printed, as --limit and --last ask.
import ./ranges { End }
import ./verdicts { Extent }

pub type Count = Int where it >= 1

pub type Cut =
  | whole
  | first(Count)  // --limit N
  | last(Count)   // --last N
  | counted       // --limit 0, which prints none of the list

// Whether a list may have printed this many.
pub spec fn Cut.allows(self, shown: Int) -> Bool {
  match self {
    :whole => true
    :first(most) | :last(most) => shown <= most
    :counted => shown <= 0
  }
}

// Whether an option that `extent` blames is the one that was given.
pub spec fn Cut.could_give(self, extent: Extent) -> Bool {
  (extent is not :stopped_at_limit or self is :first(_) | :counted)
    and (extent is not :only_last or self is :last(_))
}

pub fn from_options(limit: Size?, last: Count?) -> Cut {
  require limit is none or last is none
  claim match result {
    :whole => limit is none and last is none
    :first(most) => limit == most
    :last(most) => last == most
    :counted => limit == 0
  }

  if last is some(most) { return :last(most) }
  most = limit else return :whole
  if most == 0 { :counted } else { :first(most) }
}

// Whether a list that's printed from its start has to stop once it has shown this many.
pub fn Cut.stops_after(self, shown: Int) -> Bool { self is :first(most) and most == shown }

// Returns the end that solutions are taken from, and how many are taken, unless that's all of them.
pub table Cut.takes(self) -> (End, Count?) {
  :whole or :counted => (:smallest, none)
  :first(most)       => (:smallest, most)
  :last(most)        => (:largest, most)
}

// Returns how far a list went, given that this cut left some of it out.
pub fn Cut.extent(self) -> Extent {
  match self {
    :first(_) | :counted => :stopped_at_limit
    :last(_) => :only_last
    :whole => panic("a whole list leaves nothing out")
  }
}
