part of tuning

// The nearest step is within half a step of the prime, and no other step is.
proof fn nearest_is_within_half(prime: Int, division: Int, steps: Int) {
  require prime >= 1, division >= 0, steps >= 0
  claim (nearest(prime, division) == steps)
    == ((steps == 0 or is_at_most_log(2 * steps - 1, 2 * division, prime))
      and not is_at_most_log(2 * steps + 1, 2 * division, prime))

  whole = power(prime, 2 * division)
  if steps > 0 { has_more_bits(whole, 2 * steps - 1) }
  has_more_bits(whole, 2 * steps + 1)
}

proof fn has_more_bits(n: Int, bits: Int) {
  require n >= 1, bits >= 0
  claim (big.bit_size(n) > bits) == (power(2, bits) <= n)
}

// A step is the nearest if both ends of a logarithm's error are within half a step of it.
proof fn log_settles(log: Int, bits: Int, prime: Int, division: Int, steps: Int) {
  require prime >= 1, division >= 1, steps >= 0, bits >= 0, is_log(log, prime, bits)
  require (2 * steps - 1) * power(2, bits) <= log * (2 * division)
  require (log + 2) * (2 * division) <= (2 * steps + 1) * power(2, bits)
  claim nearest(prime, division) == steps

  nearest_is_within_half(prime, division, steps)

  // The half step below is under the logarithm, and the one above is over it.
  if steps > 0 {
    smaller_fraction(2 * steps - 1, 2 * division, log, power(2, bits), prime)
  }

  smaller_fraction(log + 2, power(2, bits), 2 * steps + 1, 2 * division, prime)
}

proof fn half_step_settles(log: Int, bits: Int, prime: Int, division: Int, half_steps: Int) {
  require prime >= 1, division >= 1, bits >= 0, is_log(log, prime, bits)
  require half_steps * power(2, bits) <= log * (2 * division)
  require (log + 2) * (2 * division) < (half_steps + 1) * power(2, bits)
  claim half_steps >= 0 and nearest(prime, division) == (half_steps + 1) / 2

  steps = (half_steps + 1) / 2
  log_settles(log, bits, prime, division, steps)
}

proof fn short_log_settles(log: Int, prime: Int, division: Division) {
  spec unit = 1 << short_log_bits

  require prime >= 1, is_log(log, prime, short_log_bits)
  require (log * division + unit / 2) % unit < unit - 2 * most_steps

  claim nearest(prime, division) == (log * division + unit / 2) / unit

  log_settles(log, short_log_bits, prime, division, (log * division + unit / 2) / unit)
}

pub proof fn nearest_is_near_short_log(log: Int, prime: Int, division: Division) {
  require prime >= 1, is_log(log, prime, short_log_bits)
  claim (nearest(prime, division) * (1 << short_log_bits) - division * log).abs() <= prime_slack

  (steps, unit) = (nearest(prime, division), 1 << short_log_bits)
  nearest_is_within_half(prime, division, steps)

  // If the short logarithm were half a step above the nearest, the true one would be too.
  if (2 * steps + 1) * unit <= log * (2 * division) {
    smaller_fraction(2 * steps + 1, 2 * division, log, unit, prime)
  }

  // The same goes for half a step below, once its error is added.
  if (log + 2) * (2 * division) <= (2 * steps - 1) * unit {
    smaller_fraction(log + 2, unit, 2 * steps - 1, 2 * division, prime)
  }
}
