// Pure intervals, as powers of the primes.
import big { Integer }
import ./measure
import ./primes { Primes }

// One exponent for each of the Primes. Over 2, 3 and 5, the ratio 81/80 is [-4, 4, -1].
pub data Ratio { exponents: List<Int> }

// Returns none if an exponent, or its negative, doesn't fit in 64 bits.
pub fn Ratio.of_big(big_exponents: [Integer]) -> Ratio? {
  claim if result is some(ratio) { ratio.exponents == big_exponents.map(n => n.value()) }

  var exponents = List<Int>()
  for big_exponent in big_exponents {
    exponent = try big_exponent.to_int()
    if exponent == Int.min_value() { return none }
    exponents.push(exponent)
  }

  Ratio { exponents }
}

pub fn Ratio.inverse(self) -> Ratio { Ratio { exponents: @exponents.map(exponent => -exponent) } }

pub fn Ratio.unison(primes: Primes) -> Ratio {
  Ratio { exponents: List.filled(primes.values.size, 0) }
}

// The ratio of the prime at this position to 1.
pub fn Ratio.of_prime(primes: Primes, position: Size) -> Ratio {
  Ratio { exponents: List.filled_by(primes.values.size, i => Int(i == position)) }
}

pub fn Ratio.times(self, other: Ratio) -> Ratio {
  claim result.exponents.size == @exponents.size <= other.exponents.size
  claim every i, exponent in result.exponents { exponent == @exponents[i] + other.exponents[i] }

  Ratio { exponents: List.filled_by(@exponents.size, i => @exponents[i] + other.exponents[i]) }
}

pub fn Ratio.to_the(self, power: Int) -> Ratio {
  claim result.exponents == @exponents.map(exponent => exponent * power)

  Ratio { exponents: @exponents.map(exponent => exponent * power) }
}

pub fn Ratio.over(self, other: Ratio) -> Ratio { @times(other.inverse()) }

// Moves the ratio by octaves until it's from 1/1 up to 2/1.
pub fn Ratio.within_octave(self, primes: Primes) -> Ratio {
  claim result.exponents.size == @exponents.size
  claim every prime in 1..@exponents.size { result.exponents[prime] == @exponents[prime] }

  var exponents = @exponents
  exponents[0] -= measure.whole_octaves(@exponents, primes)
  Ratio { exponents }
}

pub fn Ratio.is_unison(self) -> Bool { @exponents.all(exponent => exponent == 0) }

// The base-2 logarithm of the numerator times the denominator, also known as the Tenney height.
pub fn Ratio.complexity(self, primes: Primes) -> F64 {
  var bits = 0.0
  for i, exponent in @exponents { bits += F64(exponent).abs() * primes.float_logs[i] }
  bits
}

// The interval's size, which is negative if it falls.
pub fn Ratio.cents(self, primes: Primes) -> F64 { measure.cents(@exponents, primes) }

// These two are exact, so they can order ratios whose floats are too close to tell.
pub fn Ratio.is_smaller(self, other: Ratio, primes: Primes) -> Bool {
  measure.is_smaller(@exponents, other.exponents, primes)
}

pub fn Ratio.is_simpler(self, other: Ratio, primes: Primes) -> Bool {
  measure.is_smaller(@exponents.map(n => n.abs()), other.exponents.map(n => n.abs()), primes)
}

// Past this complexity, a fraction has too many digits to read.
const longest_fraction_bits = 72.0

// The numerator and the denominator.
pub fn Ratio.terms(self, primes: Primes) -> (i128, i128)? {
  if @complexity(primes) > longest_fraction_bits { return none }

  var top = i128(1), bottom = i128(1)
  for i, exponent in @exponents {
    for _ in 0..exponent { top *= primes.values[i] }
    for _ in exponent..0 { bottom *= primes.values[i] }
  }

  (top, bottom)
}

pub fn Ratio.fraction(self, primes: Primes) -> Text? {
  (top, bottom) = try @terms(primes)
  "{top}/{bottom}"
}

// Writes the ratio as powers, as in "2^-4 3^4 5^-1".
pub fn Ratio.factors(self, primes: Primes) -> Text {
  var powers = List<Text>()
  for i, exponent in @exponents {
    if exponent == 0 { continue }
    powers.push(if exponent == 1 { "{primes.values[i]}" } else { "{primes.values[i]}^{exponent}" })
  }

  powers.join(" ")
}

// The fraction if it's short enough, or else the powers.
pub fn Ratio.name(self, primes: Primes) -> Text { @fraction(primes) else @factors(primes) }
