test "a long ratio is named by its powers" {
  primes = Primes([3, 5])
  expect Ratio { exponents: [-84, 53, 0] }.name(primes) == "2^-84 3^53"
  expect Ratio { exponents: [-15, 8, 1] }.factors(primes) == "2^-15 3^8 5"
}

// The size comes from Python's decimal module, at 200 digits.
test "a gap that's too small for the stored logarithms is still measured to a float's precision" {
  ratio = Ratio {
    exponents: [-9642194910524470, -94993816316054926, 149910854987993577, -66923634370975854],
  }

  expect ratio.cents(Primes([3, 5, 7])) == 1.4285430643574079e-49
}

test "an exponent that doesn't fit is refused, and not cut down" {
  largest = Integer.from_int(Int.max_value())
  expect Ratio.of_big([largest, largest.neg()])?.inverse()
    == Ratio { exponents: [-Int.max_value(), Int.max_value()] }
  expect Ratio.of_big([largest.add_int(1).mul_int(each(1, -1, 2))]) is none
}
