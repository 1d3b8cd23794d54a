const endless: Text = "9".repeat(30)

fn digits_of(text: Str) -> Text { "{parse(text).number}" }

test "a product is multiplied out" {
  expect digits_of("2^8 * 3^4 * 5") == "103680"
  expect digits_of(each("5*3^4*2^8", "3^4 *5*   2^8", "6^4 * 2^4 * 5^1", "0103680^01")) == "103680"
  expect digits_of("10^18") == "1000000000000000000"
}

test "0 and 1 may be factors, with any exponent" {
  expect digits_of("1^{endless} * 7") == "7"
  expect digits_of(each("0^{endless}", "0 * 7", "10^99999 * 10^99999 * 0")) == "0"
}

test "anything else is malformed" {
  text = each(
    "",
    " ",
    "*",
    "^",
    "2^3^2",
    "2**3",
    "2 * * 3",
    "2 *",
    "* 2",
    "2^",
    "^2",
    "2^0",
    "0^0",
    "1^00",
    "2 3",
    "2 ^3",
    "2^ 3",
    " 2",
    "2 ",
    " 2*3",
    "2*3 ",
    "2\t*3",
    "2*3\n",
    "-2*3",
    "2*+3",
    "2^-1",
    "2^+1",
    "(2)",
    "2x3",
    "2.0",
    "1e9",
    "1_000",
    "2×3",
    "2^{endless} *",
  )
  expect parse(text) fails :malformed
}

test "a product may have 100,000 digits, and no more" {
  nines = "9".repeat(100_000)
  for text in ["10^99999", "9 * 10^99999", "2^332192", "3^209590", "{nines}^1", "1 * {nines}"] {
    expect digits_of(text).size == 100_000
  }

  for text in ["10^100000", "5^100000 * 2^100000", "2^332193", "3^209591", "2 * {nines}"] {
    expect parse(text) fails :too_large
  }
}

test "a power is refused however large its exponent" {
  exponent = each("1000000", "9223372036854775807", "18446744073709551617", endless)
  expect parse("{each("2", "0 * 2", endless)}^{exponent}") fails :too_large
}

test "plain digits have no limit" {
  digits = "7".repeat(100_001)
  expect digits_of(digits) == digits
  expect parse("{digits}^1") fails :too_large
}

type Base = Int where 0 <= it <= 20
type Exponent = Int where 1 <= it <= 4

test "any product is what repeated multiplication gives" (written: [(Base, Exponent); 3]) {
  var expected = 1
  for (base, exponent) in written {
    for _ in 0..exponent { expected *= base }
  }

  product = parse(written.map(((base, exponent)) => "{base}^{exponent}").join(each("*", " * ")))
  expect product.number == nat(expected) and numbers.product(product.powers) == nat(expected)
}
