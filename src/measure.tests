import ./commas
import ./ratio { Ratio }

fn expect_full_answers(exponents: [Int], primes: Primes) {
  if exponents.all(exponent => exponent == 0) { return }
  expect cents(exponents, primes) == full_size(exponents, primes, 1200)
  expect octaves(exponents, primes) == full_size(exponents, primes, 1)
  if cents(exponents, primes).abs() < 1e21 {
    expect whole_octaves(exponents, primes) == full_whole_octaves(exponents, primes)
  }
}

type Shift = Int where 0 <= it < 64

test "the leading digits give what all of them do" (exponents: [Int; 5], shift: Shift) {
  expect_full_answers(exponents.map(exponent => exponent >> shift), Primes([3, 5, 7, 61]))
}

test "they do for commas, whose terms cancel, and seldom need the rest" {
  primes = Primes([3, 5, 7]).with_longer_logs(200)
  found = commas.sweep(primes, 0, 200)
  for comma in found { expect_full_answers(comma.ratio.exponents, primes) }
  expect found.all(comma => leading_size(comma.ratio.exponents, primes, 1200) is not none)
}

test "they do for whole octaves, and for a hair on either side of one" {
  primes = Primes([(1 << 61) - 1])
  expect_full_answers([each(-62, -61, 0, 1, 61), each(-1, 0, 1)], primes)
  expect whole_octaves([0, 1], primes) == 60 and whole_octaves([0, -1], primes) == -61
}

test "exponents too large to add up quickly are still measured" {
  primes = Primes([3, 5, 7, 11, 13])
  exponents = List.filled(6, Int.max_value())
  expect leading_size(exponents, primes, 1200) is none
  expect cents(exponents, primes).is_near(1200.0 * F64(30030).log2() * F64(2).powi(63), 1e12)
}

test "of two intervals that differ by a comma, however small, the lower is the smaller" {
  primes = Primes([3, 5, 7])
  lower = Ratio { exponents: [each(0, -1, 1 << 60), 1, 0, -1] }
  for comma in commas.sweep(primes, 0, 242) {
    higher = lower.times(comma.ratio)
    expect lower.is_smaller(higher, primes) and not higher.is_smaller(lower, primes)
    expect not higher.is_smaller(higher, primes)
  }
}
