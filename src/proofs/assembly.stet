// Why the assembler passes over no number that has the divisor count.
part of assembly

// Whether one of the choices has n's first part, and a bound that holds for `product` times n.
spec fn is_led_to(n: Int, product: Int, choices: [PartChoice]) -> Bool {
  any choice in choices {
    choice.part == first_exponent(n) + 1 and choice.least.value() <= product * n
  }
}

proof fn larger_number(product: Int, low: Int, high: Int, e: Int) {
  require product > 0, 0 <= low, 0 <= high, e > 0
  claim (low < high) == (product * big.power(low, e) < product * big.power(high, e))
}
