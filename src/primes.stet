// The primes that a composer's intervals are made from.
import big { Integer }
import ./logarithm {
  Digit, ShortLog, are_log_digits, digit_bits, is_log, leading_value, short_log_bits,
}

const usual_log_digits = 4

// Distinct primes in rising order. The first is always 2, the octave, and there's at least one
// more.
pub type Primes {
  pub readonly values: List<Int>,
  pub readonly float_logs: List<F64>,  // in base 2, like the rest
  pub readonly short_logs: List<ShortLog>,

  // log_digits[place][i] is a digit of the logarithm of prime i, and place 0 is the highest.
  pub readonly log_digits: List<List<Digit>>,
} where values.size >= 2, float_logs.size == values.size, short_logs.size == values.size
  claim every prime in @values { prime >= 2 }
  claim @log_digits.size >= 1 and every row in @log_digits { row.size == @values.size }

  // Each logarithm is never too high, and is under 2 too low in its last place.
  claim every i, prime in @values { is_log(@short_logs[i], prime, short_log_bits) }
  claim every i, prime in @values {
    logarithm.is_stored(prime) or are_log_digits(digits_at(@log_digits, i), prime)
  }

// The digits of one prime's logarithm.
pub spec fn digits_at(log_digits: [List<Digit>], position: Int) -> [Digit] {
  log_digits.map(row => row.get(position) else 0)
}

pub type PrimesError = not_prime(Int) | only_the_octave

// Accepts the primes in any order and with repeats, and adds 2 if it's missing.
pub fn Primes.new(numbers: [Int]) -> Primes {
  var values: List<Int> = [2]
  for number in numbers {
    if not is_prime(number) { fail PrimesError.not_prime(number) }
    values.push_unique(number)
  }

  values.sort()
  if values.size < 2 { fail PrimesError.only_the_octave }
  with_logs(values, usual_log_digits)
}

// Returns the same primes, with at least this many more bits in each logarithm.
pub fn Primes.with_longer_logs(self, more_bits: Size) -> Primes {
  claim result.values == @values

  with_logs(@values, @log_digits.size + more_bits.ceil_div(digit_bits))
}

fn with_logs(values: [Int], digit_count: Size) -> Primes {
  proved require digit_count >= 1 and every prime in values { prime >= 2 }
  claim result.values == values

  logs = values.map(prime => logarithm.digits(prime, digit_count))
  log_digits = List.filled_by(digit_count, place => logs.map(log => log[place]))
  prove every i, log in logs { digits_at(log_digits, i) == log }
  Primes {
    values,
    float_logs: values.map(prime => F64(prime).log2()),
    short_logs: values.map(prime => logarithm.short_log(prime)),
    log_digits,
  }
}

pub fn Primes.log_bits(self) -> Size { logarithm.fraction_bits_in(@log_digits.size) }

// The logarithm of the prime at this position, with `log_bits` bits after the point.
pub fn Primes.log(self, position: Size) -> Integer {
  claim result.value() == leading_value(digits_at(@log_digits, position), @log_digits.size)

  var log = Integer.from_int(0)
  for digits in @log_digits { log = log.shl(digit_bits).add_int(digits[position]) }

  log
}

// No composite number below 2^64 passes the Miller-Rabin test for all of these bases.
const witnesses = [2, 3, 5, 7, 11, 13, 17, 19, 23, 29, 31, 37]

fn is_prime(n: Int) -> Bool {
  if n < 2 { return false }
  if witnesses.has(n) { return true }
  n % 2 == 1 and witnesses.all(base => is_strong_probable_prime(n, base))
}

fn is_strong_probable_prime(n: Int, base: Int) -> Bool {
  twos = (n - 1).trailing_zeros()
  var x = pow_mod(base, (n - 1) >> twos, n)
  if x == 1 { return true }
  for _ in 0..twos {
    if x == n - 1 { return true }
    x = mul_mod(x, x, n)
  }

  false
}

fn mul_mod(a: Int, b: Int, modulus: Int) -> Int { Int(i128(a) * b % modulus) }

fn pow_mod(base: Int, exponent: Int, modulus: Int) -> Int {
  var power = 1, square = base, rest = exponent
  while rest > 0 {
    if rest % 2 == 1 { power = mul_mod(power, square, modulus) }
    square = mul_mod(square, square, modulus)
    rest /= 2
  }

  power
}
