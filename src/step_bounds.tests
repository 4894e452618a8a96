import ./ratio_parser

test "81/80 is only looked for in coarse divisions, and a unison in all" {
  primes = Primes([3, 5])
  expect finest_that_may_erase(primes, ratio_parser.parse("81/80", primes)) == 251
  expect finest_that_may_erase(primes, Ratio.unison(primes)) == most_steps
}

test "a wide interval or one with many factors may have too many steps for 16 bits" {
  primes = Primes([3])
  expect has_few_steps(primes, Ratio { exponents: [-19, 12] })
  expect not has_few_steps(primes, Ratio { exponents: [-1, 1] })
  expect not has_few_steps(primes, Ratio { exponents: [301_994, -190_537] })
}
