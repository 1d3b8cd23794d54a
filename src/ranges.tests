import ./numbers { nat }

test "dividing a range keeps just the numbers whose multiples were in it" (from: u8?, to: u8?) {
  range = Range { from: from.map(n => nat(n)), to: to.map(n => nat(n)) }
  factor = each(1, 2, 7)
  divided = range.divided_by(nat(factor))
  for n in 0..300 {
    expect divided.has(nat(n))
      == ((from else 0) <= n * factor and (to is not some(high) or n * factor <= high))
  }
}

test "an edge splits a range in two" {
  range = Range { from: nat(3), to: nat(9) }
  expect range.as_far_as(nat(5), :smallest) == Range { from: nat(3), to: nat(5) }
  expect range.past(nat(5), :smallest) == Range { from: nat(6), to: nat(9) }
  expect range.as_far_as(nat(5), :largest) == Range { from: nat(5), to: nat(9) }
  expect range.past(nat(5), :largest) == Range { from: nat(3), to: nat(4) }
}
