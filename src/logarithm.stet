// Base-2 logarithms in fixed point, to any number of bits, with integer arithmetic alone.
part proofs/logarithm

import big { Integer, Nat, power }
import ./powers { is_at_most_log }

// Returns true if `log` is log2(n) times 2^fraction_bits, or is less than 2 below that.
pub spec fn is_log(log: Int, n: Int, fraction_bits: Int) -> Bool {
  log >= 0
    and is_at_most_log(log, power(2, fraction_bits), n)
    and not is_at_most_log(log + 2, power(2, fraction_bits), n)
}

// Each squaring below is cut to this many bits more than the result has. A cut moves the logarithm
// by under 2^(1 - width), and each counts half as much as the last, so they come to under 1/64 of
// the result's last place.
const guard_bits = 8

// Returns log2(n) times 2^fraction_bits. It's never too high, and is less than 2 too low.
pub fn log2(n: Int, fraction_bits: Size) -> Integer {
  require n >= 1
  claim is_log(result.value(), n, fraction_bits)

  whole_part = u64(n).bit_width() - 1
  width = fraction_bits + guard_bits

  // The mantissa is from 1 to 2, with `width` bits after the point. Squaring it doubles its
  // logarithm, which brings the next bit in front of the point.
  var mantissa = Nat.from_u64(u64(n)).shl(width).shr(whole_part)
  var log = Integer.from_int(whole_part)
  proof first_mantissa(n, width, whole_part)
  for done in 0..fraction_bits {
    invariant is_mantissa(mantissa.value(), width, log.value(), n, done)

    square = mantissa.mul(mantissa)
    bit = Int(square.has_bit(2 * width + 1))
    proof next_mantissa(mantissa.value(), width, log.value(), n, done, bit)
    mantissa = square.shr(width + bit)
    log = log.shl(1).add_int(bit)
  }

  proof last_mantissa(mantissa.value(), width, log.value(), n, fraction_bits)
  log
}

// A logarithm can also be written as digits, the highest first. The first has the whole part in its
// top 6 bits.
pub const digit_bits = 60
pub const first_digit_fraction_bits = 54
pub type Digit = Int where 0 <= it < 1 << digit_bits

pub fn fraction_bits_in(digit_count: Int) -> Size {
  first_digit_fraction_bits + digit_bits * (digit_count - 1)
}

// Returns the first digits of log2(prime), with the same error as `log2` has.
pub fn digits(prime: Int, count: Size) -> List<Digit> {
  if count <= stored_digits and stored_primes.find(prime) is some(position) {
    return copy stored_logs[position * stored_digits..][..count]
  }

  computed_digits(prime, count)
}

fn computed_digits(prime: Int, count: Size) -> List<Digit> {
  log = log2(prime, fraction_bits_in(count)).magnitude
  List.filled_by(count, place => {
    digit = log.shr(digit_bits * (count - 1 - place)).low_bits(digit_bits)
    Digit(digit.to_u64() else panic("it has 60 bits"))
  })
}

// Nearly all music keeps to these primes, so their logarithms are computed as the program is built,
// with enough digits for the heaviest weighting.
const stored_primes = [2, 3, 5, 7, 11, 13, 17, 19, 23, 29, 31, 37, 41, 43, 47, 53, 59, 61]
const stored_digits = 21

const stored_logs: List<Digit> =
  stored_primes.flat_map(prime => computed_digits(prime, stored_digits))
