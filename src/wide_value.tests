// Reads a Wide from its digits alone, for tests to compare with integers of any size.
import big { Integer }
import ./logarithm { digit_bits }
import ./wide { Wide }

pub fn integer_of<room>(n: Wide<room>) -> Integer {
  // The top digit has the sign.
  spare_bits = 64 - digit_bits
  var sum = Integer.from_int((n.digits[room - 1] <<% spare_bits) >> spare_bits)
  for digit in reverse n.digits[..room - 1] { sum = sum.shl(digit_bits).add_int(digit) }
  sum
}
