test "primes are sorted, counted once and joined by 2" {
  expect Primes([7, 3, 7]).values == [2, 3, 7]
  expect Primes([2, 5]).values == [2, 5]
}

test "a list needs an odd prime, and nothing but primes" {
  expect Primes([3, 9]) fails :not_prime(9)
  expect Primes([each(1, 0, -3, Int.min_value())]) fails :not_prime(_)
  expect Primes([2]) fails :only_the_octave
  expect Primes([]) fails :only_the_octave
}

test "the prime test agrees with trial division" {
  for n in 2..5000 {
    expect is_prime(n) == every d in 2..n.isqrt() + 1 { n % d != 0 }
  }
}

test "the prime test holds at the top of the range" {
  expect is_prime((1 << 61) - 1)
  expect is_prime(Int.max_value() - 24)
  expect not is_prime(Int.max_value())
  expect not is_prime(3_825_123_056_546_413_051)  // This fools every base up to 31.
}
