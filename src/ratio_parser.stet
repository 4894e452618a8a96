// Reads a ratio as the composer writes it for --comma.
import big { Nat }
import ./primes { Primes }
import ./ratio { Ratio }

pub type ParseError = not_a_fraction | other_factor(Nat) | not_powers

// Reads a fraction such as "81/80", or powers such as "2^-4 3^4 5^-1".
pub fn parse(text: Str, primes: Primes) -> Ratio {
  if text.cut('/') is (top, some(bottom)) { return parse_fraction(top, bottom, primes) }
  parse_powers(text, primes) else fail ParseError.not_powers
}

fn parse_powers(text: Str, primes: Primes) -> Ratio? {
  var given: List<Int?> = List.filled(primes.values.size, none)
  for term in text.split(' ') {
    if term.is_empty() { continue }
    (prime, exponent) = term.cut('^')
    position = try primes.values.find(try prime.parse_digits(10))
    if given[position] is not none { return none }
    given[position] = try parse_exponent(exponent else "1")
  }

  if given.all(exponent => exponent is none) { return none }
  Ratio { exponents: given.map(exponent => exponent else 0) }
}

// Unlike `to_int`, this takes no plus sign, and no number whose negative doesn't fit.
fn parse_exponent(text: Str) -> Int? {
  digits = text.strip_prefix("-") else return text.parse_digits(10)
  digits.parse_digits(10).map(size => -size)
}

// Judges the fraction by its lowest terms.
fn parse_fraction(top: Str, bottom: Str, primes: Primes) -> Ratio {
  (above, top_rest) = factorize(top, primes)
  (below, bottom_rest) = factorize(bottom, primes)
  common = top_rest.gcd(bottom_rest)
  for rest in [top_rest, bottom_rest] {
    if rest == common { continue }
    division = rest.div_rem(common) else panic("neither term is zero")
    fail ParseError.other_factor(division.quotient)
  }

  above.over(below)
}

// Returns the part of a number that the primes make, and the factor that's left.
fn factorize(digits: Str, primes: Primes) -> (Ratio, Nat) {
  var rest = Nat.parse_decimal(digits, digits.size) else fail ParseError.not_a_fraction
  if rest.is_zero() { fail ParseError.not_a_fraction }

  var exponents = List.filled(primes.values.size, 0)
  for i, prime in primes.values {
    divisor = Nat.from_u64(u64(prime))
    while rest.div_rem(divisor) is some(division) and division.remainder.is_zero() {
      rest = division.quotient
      exponents[i] += 1
    }
  }

  (Ratio { exponents }, rest)
}
