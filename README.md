# preimage

Finds every integer with a given totient, divisor sum or divisor count.
