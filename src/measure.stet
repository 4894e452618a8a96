// The size of a pure interval, from its exponents and the primes' logarithms.
//
// The first few digits of the logarithms nearly always settle an answer. Where their error leaves
// it open, all of the digits are added up in integers of any size.
import big { Integer }
import ./logarithm { Digit, digit_bits, first_digit_fraction_bits }
import ./matrix
import ./primes { Primes }

// The size in octaves, rounded down.
pub fn whole_octaves(exponents: [Int], primes: Primes) -> Int {
  if error_of(exponents) is some(error) {
    sum = digit_sum(exponents, primes.log_digits[0])
    whole = (sum - error) >> first_digit_fraction_bits
    if whole == (sum + error) >> first_digit_fraction_bits { return Int(whole) }
  }

  full_whole_octaves(exponents, primes)
}

// The floats that are nearest to the size, which is negative if the interval falls.
pub fn cents(exponents: [Int], primes: Primes) -> F64 { size(exponents, primes, 1200) }
pub fn octaves(exponents: [Int], primes: Primes) -> F64 { size(exponents, primes, 1) }

// How many of a unit make an octave.
type PerOctave = Int where 1 <= it <= 1200

fn size(exponents: [Int], primes: Primes, per_octave: PerOctave) -> F64 {
  if exponents.all(exponent => exponent == 0) { return 0.0 }
  leading_size(exponents, primes, per_octave) else full_size(exponents, primes, per_octave)
}

// Bounds the error of a sum of digits, in units of its last place. The octave's logarithm is exact,
// and the others are off by under 2. Returns none if such a sum might not fit in 126 bits.
fn error_of(exponents: [Int]) -> i128? {
  var error = i128(0)
  for exponent in exponents[1..] { error += 2 * i128(exponent).abs() }
  if error < 1 << 65 { error } else { none }
}

inline fn digit_sum(exponents: [Int], digits: [Digit]) -> i128 {
  require exponents.size == digits.size

  var sum = i128(0)
  for i, exponent in exponents { sum += i128(exponent) * digits[i] }
  sum
}

// This leaves room to multiply by 1200.
const kept_bits = 112

// Adds one place after another, while the terms cancel, and stops when both ends of the error round
// to the same float.
fn leading_size(exponents: [Int], primes: Primes, per_octave: PerOctave) -> F64? {
  error = try error_of(exponents)
  var sum = i128(0), fraction_bits = first_digit_fraction_bits - digit_bits, dropped_bits = 0
  for place, digits in primes.log_digits {
    // A sum that has no room for a whole digit is past its error, so it can't cancel any further.
    // The later places are then cut short to match it.
    shift = if dropped_bits > 0 { 0 } else { (126 - bit_width(sum)).clamp(0, digit_bits) }
    dropped_bits += digit_bits - shift
    if dropped_bits > 126 { return none }
    sum = (sum << shift) + (digit_sum(exponents, digits) >> dropped_bits)
    fraction_bits += shift

    doubt = (error >> dropped_bits) + place + 2
    if sum.abs() >> 56 > doubt {
      excess = max(bit_width(sum) - kept_bits, 0)
      least = nearest_float(((sum.abs() - doubt) >> excess) * per_octave)
      most = nearest_float((((sum.abs() + doubt) >> excess) + 1) * per_octave)
      if least == most and fraction_bits < 1000 {
        return (if sum < 0 { -least } else { least }) * power_of_two(excess - fraction_bits)
      }
    }
  }

  none
}

inline fn bit_width(n: i128) -> Int {
  high = u64(n.abs() >> 64)
  if high > 0 { 64 + high.bit_width() } else { u64(n.abs()).bit_width() }
}

// The bits that don't fit in an Int are kept as one, so that the number is only rounded once.
inline fn nearest_float(n: i128) -> F64 {
  excess = max(bit_width(n) - 62, 0)
  top = n >> excess
  F64(Int(top) | Int(top << excess != n)) * power_of_two(excess)
}

inline fn power_of_two(exponent: Int) -> F64 {
  require -1022 <= exponent <= 1023

  F64.from_bits(u64(exponent + 1023) << 52)
}

// The size in octaves, with `primes.log_bits()` bits after the point.
fn full_log(exponents: [Int], primes: Primes) -> Integer {
  var sum = matrix.zero()
  for i, exponent in exponents { sum = sum.add(primes.log(i).mul_int(exponent)) }
  sum
}

fn full_whole_octaves(exponents: [Int], primes: Primes) -> Int {
  full_log(exponents, primes).shr(primes.log_bits()).to_int()
    else panic("a note is within 2^63 octaves")
}

fn full_size(exponents: [Int], primes: Primes, per_octave: PerOctave) -> F64 {
  // Each logarithm is off by under 2.
  sum = full_log(exponents, primes)
  var error = matrix.zero()
  for exponent in exponents { error = error.add(Integer.from_int(exponent).abs().shl(1)) }

  // A comma's terms almost cancel, so widen the logarithms until the error is too small for a float
  // to show. Only the unison's true sum is 0, so that always happens.
  if sum.abs().compare(error.shl(64)) < 0 {
    return full_size(exponents, primes.widened(primes.log_bits()), per_octave)
  }

  sum.mul_int(per_octave).divide_to_float(matrix.one().shl(primes.log_bits()))
    else panic("64-bit exponents fit a float")
}
