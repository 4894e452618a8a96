// The size of a pure interval, from its exponents and the primes' logarithms.
//
// The first few digits of the logarithms nearly always settle an answer. Where their error leaves
// it open, all of the digits are added up in integers of any size.
import big { Integer }
import ./logarithm { Digit, digit_bits, first_digit_fraction_bits }
import ./matrix
import ./primes { Primes }

// The size in octaves, rounded down.
pub fn whole_octaves(exponents: [Int], primes: Primes) -> Int {
  if error_of(exponents) is some(error) {
    sum = digit_sum(exponents, primes.log_digits[0])
    whole = (sum - error) >> first_digit_fraction_bits
    if whole == (sum + error) >> first_digit_fraction_bits { return Int(whole) }
  }

  full_whole_octaves(exponents, primes)
}

// Returns true if the first interval is the smaller, however little they differ.
pub fn is_smaller(exponents: [Int], other: [Int], primes: Primes) -> Bool {
  if exponents == other { return false }
  if error_of(exponents) is some(error) and error_of(other) is some(other_error) {
    gap = digit_sum(exponents, primes.log_digits[0]) - digit_sum(other, primes.log_digits[0])
    if gap.abs() > error + other_error { return gap < 0 }
  }

  full_is_smaller(exponents, other, primes)
}

// The floats that are nearest to the size, which is negative if the interval falls.
pub fn cents(exponents: [Int], primes: Primes) -> F64 { size(exponents, primes, 1200) }
pub fn octaves(exponents: [Int], primes: Primes) -> F64 { size(exponents, primes, 1) }

// How many of a unit make an octave.
type PerOctave = Int where 1 <= it <= 1200

fn size(exponents: [Int], primes: Primes, per_octave: PerOctave) -> F64 {
  if exponents.all(exponent => exponent == 0) { return 0.0 }
  leading_size(exponents, primes, per_octave) else full_size(exponents, primes, per_octave)
}

// Bounds the error of a sum of digits, in units of its last place. The octave's logarithm is exact,
// and the others are off by under 2. Returns none if such a sum might not fit in 126 bits.
inline fn error_of(exponents: [Int]) -> Error? {
  var total = u64(0)
  for exponent in exponents[1..] { total = try total.checked_add(u64(i128(exponent).abs())) }

  2 * i128(total)
}

type Error = i128 where 0 <= it < 1 << 65

inline fn digit_sum(exponents: [Int], digits: [Digit]) -> i128 {
  require exponents.size == digits.size

  var sum = i128(0)
  for i, exponent in exponents { sum += i128(exponent) * digits[i] }
  sum
}

// Adds one place after another while the terms cancel. It returns none unless both ends of the
// error round to the same float.
fn leading_size(exponents: [Int], primes: Primes, per_octave: PerOctave) -> F64? {
  error = try error_of(exponents)
  var sum = i128(0), places = 0
  while -(1 << 66) < sum < 1 << 66 {
    sum = sum * (1 << digit_bits) + digit_sum(exponents, try primes.log_digits.get(places))
    places += 1
  }

  // The sum is past its error now, so it can't cancel any further. It's scaled so that its product
  // with the unit has about 126 bits, and the next place fills in any that this uncovers.
  shift = 126 - (64 + u64(sum.abs() >> 64).bit_width()) - u64(per_octave).bit_width()
  var doubt = i128(2)
  if shift > 0 {
    next = digit_sum(exponents, try primes.log_digits.get(places))
    sum = sum * (1 << shift) + (next >> (digit_bits - shift))
    doubt += error >> (digit_bits - shift)
  } else {
    sum >>= -shift
    doubt += error >> -shift
  }

  // The lowest bit stands for all that are cut off, so that the size is only rounded once.
  least = F64(Int(((sum.abs() - doubt) * per_octave) >> 64) | 1)
  most = F64(Int(((sum.abs() + doubt) * per_octave) >> 64) | 1)
  power = 64 - logarithm.fraction_bits_in(places) - shift
  if least != most or power < -1022 { return none }
  (if sum < 0 { -least } else { least }) * F64.from_bits(u64(power + 1023) << 52)
}

// The size in octaves, with `primes.log_bits()` bits after the point.
fn full_log(exponents: [Int], primes: Primes) -> Integer {
  var sum = matrix.zero()
  for i, exponent in exponents { sum = sum.add(primes.log(i).mul_int(exponent)) }
  sum
}

// Bounds the error of that, since each logarithm is off by under 2.
fn full_error(exponents: [Int]) -> Integer {
  var error = matrix.zero()
  for exponent in exponents { error = error.add(Integer.from_int(exponent).abs().shl(1)) }
  error
}

// Different exponents never have the same size, so long enough logarithms tell them apart.
fn full_is_smaller(exponents: [Int], other: [Int], primes: Primes) -> Bool {
  gap = full_log(exponents, primes).sub(full_log(other, primes))
  if gap.abs().compare(full_error(exponents).add(full_error(other))) > 0 { return gap.sign() < 0 }
  full_is_smaller(exponents, other, primes.with_longer_logs(primes.log_bits()))
}

fn full_whole_octaves(exponents: [Int], primes: Primes) -> Int {
  full_log(exponents, primes).shr(primes.log_bits()).to_int()
    else panic("a note is within 2^63 octaves")
}

fn full_size(exponents: [Int], primes: Primes, per_octave: PerOctave) -> F64 {
  sum = full_log(exponents, primes)

  // A comma's terms almost cancel, so lengthen the logarithms until the error is too small for a
  // float to show. Only the unison's true sum is 0, so that always happens.
  if sum.abs().compare(full_error(exponents).shl(64)) < 0 {
    return full_size(exponents, primes.with_longer_logs(primes.log_bits()), per_octave)
  }

  sum.mul_int(per_octave).divide_to_float(matrix.one().shl(primes.log_bits()))
    else panic("64-bit exponents fit a float")
}
