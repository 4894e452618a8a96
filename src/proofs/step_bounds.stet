part of step_bounds

// Both are for the first `count` primes.
spec fn short_size(primes: Primes, exponents: [Int], count: Int) -> Int {
  if not 0 < count <= min(exponents.size, primes.short_logs.size) { return 0 }
  short_size(primes, exponents, count - 1) + exponents[count - 1] * primes.short_logs[count - 1]
}

spec fn factor_count(exponents: [Int], count: Int) -> Int {
  claim result >= 0

  if not 0 < count <= exponents.size { return 0 }
  factor_count(exponents, count - 1) + exponents[count - 1].abs()
}

proof fn steps_are_near_size(primes: Primes, exponents: [Int], division: Division, count: Int) {
  require 0 <= count <= exponents.size, exponents.size == primes.values.size
  claim (
    tuning.tempered_by_first(nearest_steps(primes.values, division), exponents, count)
        * (1 << short_log_bits)
      - division * short_size(primes, exponents, count)
  ).abs() <= factor_count(exponents, count) * prime_slack

  if count > 0 {
    steps_are_near_size(primes, exponents, division, count - 1)
    (log, prime) = (primes.short_logs[count - 1], primes.values[count - 1])
    tuning.nearest_is_near_short_log(log, prime, division)
    off = nearest(prime, division) * (1 << short_log_bits) - division * log
    product_grows(exponents[count - 1].abs(), off.abs(), exponents[count - 1].abs(), prime_slack)
  }
}

proof fn too_fine_to_erase(primes: Primes, exponents: [Int], division: Division) {
  require exponents.size == primes.values.size

  spec size = short_size(primes, exponents, exponents.size).abs()

  require size > 0, division > factor_count(exponents, exponents.size) * prime_slack / size

  claim not vanishes(primes.values, division, exponents)

  steps_are_near_size(primes, exponents, division, exponents.size)
}
