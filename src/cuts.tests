test from_options {
  none, none => :whole
  0, none    => :counted
  3, none    => :first(3)
  none, 3    => :last(3)
}
