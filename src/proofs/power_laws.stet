// Laws of whole powers, for proofs. They let a claim speak of a logarithm without real numbers,
// since top / bottom <= log2(n) just when 2^top <= n^bottom.
import big { power }

// Returns true if top / bottom is at most log2(n).
pub spec fn is_at_most_log(top: Int, bottom: Int, n: Int) -> Bool {
  opaque
  power(2, top) <= power(n, bottom)
}

proof fn powers_agree(base: Int, n: Int) { claim power(base, n) == base.power(n) }

proof fn powers_multiply(base: Int, m: Int, n: Int) {
  require m >= 0, n >= 0
  claim power(power(base, m), n) == power(base, m * n)

  powers_agree(base, m)
  power_of_power(base, m, n)
}

proof fn powers_keep_order(low: Int, high: Int, n: Int) {
  require 1 <= low <= high, n >= 1
  claim power(low, n) <= power(high, n)
  claim if low < high { power(low, n) < power(high, n) }

  if n > 1 { powers_keep_order(low, high, n - 1) }
}

// Writing a fraction in higher terms doesn't change it.
proof fn higher_terms(top: Int, bottom: Int, n: Int, factor: Int) {
  require top >= 0, bottom >= 0, n >= 1, factor >= 1
  claim is_at_most_log(top * factor, bottom * factor, n) == is_at_most_log(top, bottom, n)

  powers_multiply(2, top, factor)
  if power(2, top) <= power(n, bottom) {
    powers_keep_order(power(2, top), power(n, bottom), factor)
  } else {
    powers_keep_order(power(n, bottom), power(2, top), factor)
  }
}

// If c / d is at most a / b, and that's at most a logarithm, then so is c / d.
pub proof fn smaller_fraction(c: Int, d: Int, a: Int, b: Int, n: Int) {
  require a >= 0, b >= 1, c >= 0, d >= 1, n >= 1, c * b <= a * d
  claim if is_at_most_log(a, b, n) { is_at_most_log(c, d, n) }

  higher_terms(a, b, n, d)
  higher_terms(c, d, n, b)
  big.power_of_two_is_monotonic(c * b, a * d)
}

pub proof fn shift_is_quotient(n: Int, count: Int) {
  require n >= 0, count >= 0
  claim 1 << count == power(2, count) and n >> count == n / power(2, count)
}
