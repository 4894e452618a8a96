// The primes that a composer's intervals are made from.
import big { Integer }
import ./logarithm

const usual_log_bits = 192

// Distinct primes in rising order. The first is always 2, the octave, and there's at least one
// more.
pub type Primes {
  pub readonly values: List<Int>,
  pub readonly logs: List<Integer>,  // in base 2, with `log_bits` bits after the point
  pub readonly log_bits: Size,
} where values.size >= 2, logs.size == values.size

pub type PrimesError = not_prime(Int) | only_the_octave

// Accepts the primes in any order and with repeats, and adds 2 if it's missing.
pub fn Primes.new(numbers: [Int]) -> Primes {
  var values: List<Int> = [2]
  for number in numbers {
    if not is_prime(number) { fail PrimesError.not_prime(number) }
    values.push_unique(number)
  }

  values.sort()
  if values.size < 2 { fail PrimesError.only_the_octave }
  with_logs(values, usual_log_bits)
}

// Returns the same primes, with this many more bits in each logarithm.
pub fn Primes.widened(self, more_bits: Size) -> Primes { with_logs(@values, @log_bits + more_bits) }

fn with_logs(values: [Int], log_bits: Size) -> Primes {
  Primes { values, logs: values.map(prime => logarithm.log2(prime, log_bits)), log_bits }
}

// No composite number below 2^64 passes the Miller-Rabin test for all of these bases.
const witnesses = [2, 3, 5, 7, 11, 13, 17, 19, 23, 29, 31, 37]

fn is_prime(n: Int) -> Bool {
  if n < 2 { return false }
  if witnesses.has(n) { return true }
  n % 2 == 1 and witnesses.all(base => is_strong_probable_prime(n, base))
}

fn is_strong_probable_prime(n: Int, base: Int) -> Bool {
  twos = (n - 1).trailing_zeros()
  var x = pow_mod(base, (n - 1) >> twos, n)
  if x == 1 { return true }
  for _ in 0..twos {
    if x == n - 1 { return true }
    x = mul_mod(x, x, n)
  }

  false
}

fn mul_mod(a: Int, b: Int, modulus: Int) -> Int { Int(i128(a) * b % modulus) }

fn pow_mod(base: Int, exponent: Int, modulus: Int) -> Int {
  var power = 1, square = base, rest = exponent
  while rest > 0 {
    if rest % 2 == 1 { power = mul_mod(power, square, modulus) }
    square = mul_mod(square, square, modulus)
    rest /= 2
  }

  power
}
