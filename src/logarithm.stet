// Base-2 logarithms in fixed point, to any number of bits, with integer arithmetic alone.
import big { Integer, Nat }

// Each squaring below is cut to this many bits more than the result has. A cut moves the logarithm
// by under 2^(1 - width), and each counts half as much as the last, so they come to under 1/64 of
// the result's last place.
const guard_bits = 8

// Returns log2(n) times 2^fraction_bits. It's never too high, and is less than 2 too low.
pub fn log2(n: Int, fraction_bits: Size) -> Integer {
  require n >= 1

  whole_part = u64(n).bit_width() - 1
  width = fraction_bits + guard_bits

  // The mantissa is from 1 to 2, with `width` bits after the point. Squaring it doubles its
  // logarithm, which brings the next bit in front of the point.
  var mantissa = Nat.from_u64(u64(n)).shl(width).shr(whole_part)
  var log = Integer.from_int(whole_part)
  for _ in 0..fraction_bits {
    square = mantissa.mul(mantissa)
    bit = Int(square.has_bit(2 * width + 1))
    mantissa = square.shr(width + bit)
    log = log.shl(1).add_int(bit)
  }

  log
}
