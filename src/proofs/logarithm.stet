part of logarithm

// After some squarings, n^(2^done) is 2^log times a true mantissa. The kept one is never above
// that, and is below it by at most 2^(done + 1) - 1 parts in 2^width.
spec fn is_mantissa(mantissa: Int, width: Int, log: Int, n: Int, done: Int) -> Bool {
  opaque
  (one, whole) = (power(2, width), power(n, power(2, done)))
  log >= 0
    and one <= mantissa < 2 * one
    and whole * (one - 2 * power(2, done) + 1) <= power(2, log) * mantissa <= whole * one
}

proof fn first_mantissa(n: Int, width: Int, whole_part: Int) {
  require 1 <= n < 1 << 63, width >= 0, whole_part == u64(n).bit_width() - 1
  claim is_mantissa(n * power(2, width) / power(2, whole_part), width, whole_part, n, 0)

  (one, octaves) = (power(2, width), power(2, whole_part))
  big.power_of_two_is_shift(whole_part)
  prove octaves <= n < 2 * octaves
  scaling_keeps_order(octaves, n, one)
  scaling_keeps_order(n, 2 * octaves, one)
}

proof fn next_mantissa(mantissa: Int, width: Int, log: Int, n: Int, done: Int, bit: Int) {
  require n >= 1, 0 <= done < width, is_mantissa(mantissa, width, log, n, done)
  require bit == mantissa * mantissa / power(2, 2 * width + 1) % 2
  claim is_mantissa(mantissa * mantissa / power(2, width + bit), width, 2 * log + bit, n, done + 1)

  (one, whole) = (power(2, width), power(n, power(2, done)))
  big.exponents_add(2, width, width)
  leading_bit(mantissa, one, bit)
  big.exponents_add(2, log, log)
  big.exponents_add(n, power(2, done), power(2, done))
  big.power_of_two_is_monotonic(done + 1, width)
  prove power(2, width + bit) == one * (1 + bit)
  prove power(2, 2 * log + bit) == power(2, log) * power(2, log) * (1 + bit)
  next = mantissa * mantissa / (one * (1 + bit))
  squared_error(mantissa, one, power(2, log), whole, 2 * power(2, done) - 1, 1 + bit, next)
}

// A square from 1 to 4 is halved just if it's 2 or more.
proof fn leading_bit(mantissa: Int, one: Int, bit: Int) {
  require 1 <= one <= mantissa < 2 * one, bit == mantissa * mantissa / (2 * one * one) % 2
  claim 0 <= bit <= 1 and one <= mantissa * mantissa / (one * (1 + bit)) < 2 * one
}

// Squaring doubles the relative error, and the cut adds one more part.
proof fn squared_error(
  mantissa: Int,
  one: Int,
  scale: Int,
  whole: Int,
  parts: Int,
  halving: Int,
  next: Int,
) {
  require 0 <= parts <= one, 1 <= one <= next, scale >= 1, whole >= 1, halving >= 1
  require whole * (one - parts) <= scale * mantissa <= whole * one
  require next * (one * halving) <= mantissa * mantissa < (next + 1) * (one * halving)
  claim whole * whole * (one - 2 * parts - 1)
    <= scale * scale * halving * next
    <= whole * whole * one

  (low, kept, high) = (whole * (one - parts), scale * mantissa, whole * one)
  product_grows(low, low, kept, kept)
  product_grows(kept, kept, high, high)
  mul_monotonic(next * (one * halving), mantissa * mantissa, scale * scale)
}

proof fn last_mantissa(mantissa: Int, width: Int, log: Int, n: Int, done: Int) {
  require n >= 1, done >= 0, width >= done + 2, is_mantissa(mantissa, width, log, n, done)
  claim is_log(log, n, done)

  (one, whole, scale) = (power(2, width), power(n, power(2, done)), power(2, log))
  prove 4 * power(2, done) <= one and power(2, log + 2) == 4 * scale
}

// The logarithm of an Int is under 64.
proof fn log_is_short(log: Int, n: Int, fraction_bits: Int) {
  require 1 <= n < 1 << 63, fraction_bits >= 0, is_log(log, n, fraction_bits)
  claim log / power(2, fraction_bits + 6) == 0

  if log >= 64 * power(2, fraction_bits) {
    power_laws.smaller_fraction(64, 1, log, power(2, fraction_bits), n)
  }
}

proof fn next_digit(log: Int, below: Int) {
  require log >= 0, below >= 0
  claim log / power(2, below)
    == log / power(2, below + digit_bits) * (1 << digit_bits)
      + log / power(2, below) % power(2, digit_bits)

  big.exponents_add(2, below, digit_bits)
}

// The first digits of a number are its quotient by the place value of the last of them.
pub proof fn leading_is_quotient(digits: [Digit], count: Int, total: Int) {
  require 0 <= count <= total
  decreases total - count
  claim leading_value(digits, count)
    == leading_value(digits, total) / power(2, digit_bits * (total - count))

  if count < total {
    leading_is_quotient(digits, count + 1, total)
    below = digit_bits * (total - count - 1)
    big.exponents_add(2, below, digit_bits)
  }
}
