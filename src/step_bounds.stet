// Bounds on the steps that an interval comes to, in every division at once.
part proofs/step_bounds

import ./logarithm { short_log_bits }
import ./primes { Primes }
import ./ratio { Ratio }
import ./tuning {
  Division, fewest_steps, most_steps, nearest, nearest_steps, prime_slack, tempered, vanishes,
}

// Returns the interval's size by the short logarithms, and how many prime factors it has.
fn size_and_factors(primes: Primes, ratio: Ratio) -> (i128, i128) {
  require ratio.exponents.size == primes.values.size
  claim result.0 == short_size(primes, ratio.exponents, ratio.exponents.size)
  claim result.1 == factor_count(ratio.exponents, ratio.exponents.size)

  var size = i128(0), factors = i128(0)
  for i, exponent in ratio.exponents {
    size += i128(exponent) * primes.short_logs[i]
    factors += i128(exponent).abs()
  }

  (size, factors)
}

// Each factor is off by at most half a step, so a comma can't vanish once it's more steps than all
// of those together.
pub fn finest_that_may_erase(primes: Primes, comma: Ratio) -> Size {
  claim result <= most_steps
  claim every division in max(result + 1, fewest_steps)..=most_steps {
    not vanishes(primes.values, division, comma.exponents)
  }

  (size, factors) = size_and_factors(primes, comma)
  if size == 0 { return most_steps }
  finest = Int(min(factors * prime_slack / size.abs(), most_steps))
  prove every division in max(finest + 1, fewest_steps)..=most_steps {
    not vanishes(primes.values, division, comma.exponents)
  } by {
    too_fine_to_erase(primes, comma.exponents, division)
  }

  finest
}

// Returns true only if the comma is under 2^16 steps in every division, so that the low bits are
// all. Its size then comes to under a twelfth of the division, and its factors' errors to about
// 50,000 at most.
pub fn has_few_steps(primes: Primes, comma: Ratio) -> Bool {
  claim if result { is_under_16_bits(primes.values, comma.exponents) }

  (size, factors) = size_and_factors(primes, comma)
  if size.abs() >= (1 << short_log_bits) / 12 or factors >= 100_000 { return false }
  prove every division in fewest_steps..=most_steps {
    tempered(nearest_steps(primes.values, division), comma.exponents).abs() < 1 << 16
  } by {
    steps_are_near_size(primes, comma.exponents, division, comma.exponents.size)
    mul_monotonic(division, most_steps, size.abs())
  }

  true
}

pub spec fn is_under_16_bits(primes: [Int], exponents: [Int]) -> Bool {
  every division in fewest_steps..=most_steps {
    tempered(nearest_steps(primes, division), exponents).abs() < 1 << 16
  }
}
