fn five_limit() -> Primes { Primes([3, 5]) }

test "a fraction is factored, in whatever terms it's given" {
  expect parse(each("81/80", "162/160"), five_limit()) == Ratio { exponents: [-4, 4, -1] }
  expect parse("6/6", five_limit()).is_unison()
}

type Positive = Int where it >= 1

// The powers, or the factor that's refused.
fn reading(text: Str) -> Text {
  parse(text, five_limit()).factors(five_limit()) catch e { "{e}" }
}

test "a common factor changes neither a ratio nor a refusal" (
  top: Positive,
  bottom: Positive,
  common: Positive,
) {
  expect reading("{i128(top) * common}/{i128(bottom) * common}") == reading("{top}/{bottom}")
}

test "anything else with a slash is refused" {
  text = each("3^4/80", "81/", "/80", "0/1", "1/0", "7/0", "-81/80", "8.1/8", "1/2/3")
  expect parse(text, five_limit()) fails :not_a_fraction
  expect parse("50/49", five_limit()) fails :other_factor(_)
}

test "powers may come in any order, with extra spaces and zeros" {
  text = each("2^-4 3^4", "  3^4   2^-4 ", "5^0 3^4 2^-4", "2^-04 3^{"0".repeat(30)}4 5^-0")
  expect parse(text, five_limit()) == Ratio { exponents: [-4, 4, 0] }
  expect parse(each("5", "5^1", "05"), five_limit()) == Ratio { exponents: [0, 0, 1] }
}

test "anything else without a slash is refused" {
  text = each(
    "",
    " ",
    "81",
    "1",
    "0",
    "4^2",
    "7",
    "7^0",
    "-3",
    "+3",
    "3 3",
    "3^0 3",
    "3 03",
    "3^",
    "^3",
    "3^-",
    "3^+4",
    "3^--4",
    "3^4^2",
    "3 ^4",
    "3^ 4",
    "3^1.0",
    "3^1_0",
    "3^0x1",
    "3^٤",
    "3\t5",
    "3\n",
    "3*5",
    "3,5",
    "3^9223372036854775808",
    "3^-9223372036854775808",
    "3^18446744073709551617",
  )
  expect parse(text, five_limit()) fails :not_powers
}

type Exponent = Int where -7 <= it <= 7

test "a printed fraction reads back, and has the size that floats give" (powers: [Exponent; 3]) {
  ratio = Ratio { exponents: powers.map(n => Int(n)) }
  expect parse(ratio.name(five_limit()), five_limit()) == ratio
  value = F64(2).powi(powers[0]) * F64(3).powi(powers[1]) * F64(5).powi(powers[2])
  expect (ratio.cents(five_limit()) - 1200.0 * value.log2()).abs() < 1e-9
}

type AnyExponent = Int where it > Int.min_value()

test "any ratio reads back, in each form that it's printed in" (powers: [AnyExponent; 3]) {
  primes = Primes([3, (1 << 61) - 1])
  ratio = Ratio { exponents: powers.map(n => Int(n)) }
  expect parse(ratio.name(primes), primes) == ratio
  if not ratio.is_unison() { expect parse(ratio.factors(primes), primes) == ratio }
}
