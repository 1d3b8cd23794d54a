test "a root is the largest number whose power fits" (limbs: List<u64>, small_degree: u8) {
  n = plus_one(Nat.from_limbs(limbs))
  degree = Int(small_degree) + 1
  found = root(n, degree)
  expect not is_less(n, found.pow(degree))
  expect is_less(n, plus_one(found).pow(degree))
}

test "a root steps up exactly at a perfect power" {
  base = each(nat(2), nat(4099), nat(10).pow(30))
  degree = each(1, 2, 3, 7, 64)
  expect root(base.pow(degree), degree) == base
  expect root(minus_one(base.pow(degree)), degree) == minus_one(base)
}

test "both tests of divisibility agree" (limbs: List<u64>, small: u8) {
  n = Nat.from_limbs(limbs)
  divisor = Int(small) + 1
  expect small_divides(divisor, n) == divides(nat(divisor), n)
  expect small_divides(divisor, n.mul(nat(divisor)))
}

test "dividing out leaves the rest" {
  var n = nat(2).pow(70).mul(nat(45))
  expect divide_out(edit n, nat(2)) == 70
  expect divide_out(edit n, nat(7)) == 0
  expect n == nat(45)
}

test "a product's value and text" {
  powers = [Power { base: nat(2), exponent: 3 }, Power { base: nat(5), exponent: 1 }]
  expect product(powers) == nat(40) and product_text(powers) == "2^3 * 5"
  expect product([]) == one and product_text([]) == "1"
}
