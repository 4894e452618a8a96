// Base-2 logarithms in fixed point, to any number of bits, with integer arithmetic alone.
part proofs/logarithm

import big { Integer, Nat, power }
import ./proofs/power_laws { is_at_most_log, shift_is_quotient }

// Returns true if `log` is log2(n) times 2^fraction_bits, or is less than 2 below that.
pub spec fn is_log(log: Int, n: Int, fraction_bits: Int) -> Bool {
  log >= 0
    and is_at_most_log(log, power(2, fraction_bits), n)
    and not is_at_most_log(log + 2, power(2, fraction_bits), n)
}

// Each squaring below is cut to this many bits more than the result has. A cut moves the logarithm
// by under 2^(1 - width), and each counts half as much as the last, so they come to under 1/64 of
// the result's last place.
const guard_bits = 8

// Returns log2(n) times 2^fraction_bits. It's never too high, and is less than 2 too low.
pub fn log2(n: Int, fraction_bits: Size) -> Integer {
  require n >= 1
  claim is_log(result.value(), n, fraction_bits)

  whole_part = u64(n).bit_width() - 1
  width = fraction_bits + guard_bits

  // The mantissa is from 1 to 2, with `width` bits after the point. Squaring it doubles its
  // logarithm, which brings the next bit in front of the point.
  var mantissa = Nat.from_u64(u64(n)).shl(width).shr(whole_part)
  var log = Integer.from_int(whole_part)
  proof first_mantissa(n, width, whole_part)
  for done in 0..fraction_bits {
    // The mantissa is never too high, and its error only about doubles each time.
    invariant is_mantissa(mantissa.value(), width, log.value(), n, done)

    square = mantissa.mul(mantissa)
    bit = Int(square.has_bit(2 * width + 1))
    proof next_mantissa(mantissa.value(), width, log.value(), n, done, bit)
    mantissa = square.shr(width + bit)
    log = log.shl(1).add_int(bit)
  }

  proof last_mantissa(mantissa.value(), width, log.value(), n, fraction_bits)
  log
}

// A logarithm that's short enough to multiply by any division in one word.
pub const short_log_bits = 40
pub type ShortLog = Int where 0 <= it < 64 << short_log_bits

// Takes the steps of `log2` in machine words.
pub fn short_log(n: Int) -> ShortLog {
  require n >= 1
  claim is_log(result, n, short_log_bits)

  whole_part = u64(n).bit_width() - 1
  proof first_mantissa(n, short_width, whole_part)
  proof shift_is_quotient(n << short_width, whole_part)
  finish_short_log(n, Int((i128(n) << short_width) >> whole_part), whole_part, 0)
}

const short_width = short_log_bits + guard_bits

// This isn't a loop, since the prover would unroll all 40 squarings in every caller.
fn finish_short_log(n: Int, mantissa: Int, log: Int, done: Size) -> ShortLog {
  proved require n >= 1 and done <= short_log_bits
  proved require is_mantissa(mantissa, short_width, log, n, done)
  claim is_log(result, n, short_log_bits)

  if done == short_log_bits {
    proof last_mantissa(mantissa, short_width, log, n, done)
    return log
  }

  square = i128(mantissa) * mantissa
  bit = Int(square >> (2 * short_width + 1)) % 2
  proof next_mantissa(mantissa, short_width, log, n, done, bit)
  finish_short_log(n, Int(square >> (short_width + bit)), 2 * log + bit, done + 1)
}

// A logarithm can also be written as digits, the highest first. The first has the whole part in its
// top 6 bits.
pub const digit_bits = 60
pub const first_digit_fraction_bits = 54
pub type Digit = Int where 0 <= it < 1 << digit_bits

pub fn fraction_bits_in(digit_count: Int) -> Size {
  first_digit_fraction_bits + digit_bits * (digit_count - 1)
}

// The number that the first `count` digits make.
pub spec fn leading_value(digits: [Digit], count: Int) -> Int {
  claim result >= 0

  if count <= 0 { return 0 }
  leading_value(digits, count - 1) * (1 << digit_bits) + (digits.get(count - 1) else 0)
}

// Returns true if these are the first digits of log2(n), with the same error as `log2` has.
pub spec fn are_log_digits(digits: [Digit], n: Int) -> Bool {
  digits.size >= 1
    and is_log(
      leading_value(digits, digits.size),
      n,
      first_digit_fraction_bits + digit_bits * (digits.size - 1),
    )
}

pub fn digits(prime: Int, count: Size) -> List<Digit> {
  require count >= 1
  claim result.size == count
  claim is_stored(prime) or are_log_digits(result, prime)

  if count <= stored_digits and stored_primes.find(prime) is some(position) {
    return copy stored_logs[position * stored_digits..][..count]
  }

  computed_digits(prime, count)
}

fn computed_digits(prime: Int, count: Size) -> List<Digit> {
  require prime >= 1, count >= 1
  claim result.size == count and are_log_digits(result, prime)

  log = log2(prime, fraction_bits_in(count)).magnitude
  proof log_is_short(log.value(), prime, fraction_bits_in(count))
  var found = List<Digit>()
  for place in 0..count {
    invariant found.size == place
    invariant leading_value(found, place) == log.value() / power(2, digit_bits * (count - place))

    digit = log.shr(digit_bits * (count - 1 - place)).low_bits(digit_bits)
    found.push(Digit(digit.to_u64() else panic("it has 60 bits")))
    proof next_digit(log.value(), digit_bits * (count - 1 - place))
  }

  found
}

// Nearly all music keeps to these primes, so their logarithms are computed as the program is built,
// with enough digits for the heaviest weighting.
const stored_primes = [2, 3, 5, 7, 11, 13, 17, 19, 23, 29, 31, 37, 41, 43, 47, 53, 59, 61]
const stored_digits = 21

const stored_logs: List<Digit> =
  stored_primes.flat_map(prime => computed_digits(prime, stored_digits))

// A proof sees a constant's value and not how it was made, so it can't vouch for stored digits.
pub fn is_stored(prime: Int) -> Bool { stored_primes.has(prime) }
