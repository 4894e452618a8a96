import ./plain_commas
import ./samples { awkward_primes, draw_primes }

fn names(odd_primes: [Int], from: Weighting, to: Weighting) -> List<Text> {
  primes = Primes(odd_primes)
  sweep(primes, from, to).map(comma => comma.ratio.name(primes))
}

// 5, 12, 41, 53, 306 and 665 are its convergents, and the rest are semiconvergents.
test "2 and 3 give the best fractions for log2(3)" {
  expect sweep(Primes([3]), 0, 20).map(comma => comma.ratio.exponents[1])
    == [-5, 12, -17, -41, 53, -147, -253, -306, 359, 665]
}

test "the well-known commas turn up" {
  expect Set.of(names([3, 5], 4, 20))
    .has_all(Set.of(["25/24", "81/80", "128/125", "2048/2025", "15625/15552", "32805/32768"]))
  expect Set.of(names([3, 5, 7], 4, 20))
    .has_all(Set.of(["49/48", "81/80", "126/125", "225/224", "2401/2400", "4375/4374"]))
}

test "a heavier weighting finds smaller and more complex commas" {
  primes = Primes([3, 5, 7])
  for light in sweep(primes, 8, 8) {
    for heavy in sweep(primes, 30, 30) {
      expect heavy.cents < light.cents
      expect heavy.ratio.complexity(primes) > light.ratio.complexity(primes)
    }
  }
}

// The expected answers come from Python's decimal module, at 520 digits.
test "commas that are almost as simple as each other are still in order, and all listed" {
  in_order = sweep(Primes([7, 8_388_593, 268_435_459]), 4, 60)
  expect in_order[75].ratio.exponents == [-26816, 29993, -1487, -828]
  expect sweep(Primes([8_653_264_063, 8_653_264_951, 8_653_265_497]), 4, 64)
    .any(comma => comma.ratio.exponents == [283462, -3736, -280, -4571])
}

table Odd  | prime: Int {
  three    | 3
  five     | 5
  seven    | 7
  thirteen | 13
  fermat   | 65537
  huge     | 9_223_372_036_854_775_783
}

type Light = Int where 0 <= it <= 40

test "every comma is small, rising and listed once" (odd: [Odd; 3], from: Light, more: Light) {
  primes = Primes(odd.map(choice => choice.prime))
  commas = sweep(primes, from, from + more) catch overflow {
    // Even the original rows are shorter than 2^(weighting + 7).
    expect overflow.weighting > 56
    return
  }

  expect every comma in commas { 0.0 < comma.ratio.cents(primes) < 100.0 }
  expect Set.of(commas.map(comma => comma.ratio.exponents)).size == commas.size
}

test "exponents that outgrow 64 bits stop the sweep" {
  expect sweep(Primes([3]), 100, 200) fails ExponentOverflow { .. }
}

fn expect_plain_commas(odd_primes: [Int], from: Weighting, to: Weighting) {
  primes = Primes(odd_primes)
  expected = plain_commas.listed(primes, from, to) catch overflow {
    _ = sweep(primes, from, to) catch e {
      expect e == overflow
      return
    }

    panic("the sweep missed an overflow")
  }

  expect sweep(primes, from, to) == expected
}

test "the list is the plain sweep's, for eight primes and for more" {
  set_time_limit(120s)
  expect_plain_commas([3, 7, 11, 17, 23, 29, 37], 0, 60)
  expect_plain_commas([3, 5, 7, 11, 13, 17, 19, 23, 29, 31], 4, 14)
}

test "it stops at the same weighting, whether a row overflows first or a pair" {
  set_time_limit(120s)
  odd_primes: List<Int> = each([3], [5], [7], [3, 5], [3, 7], [5, 11])
  expect_plain_commas(odd_primes, 55 * (odd_primes.size + 1), 70 * (odd_primes.size + 1))
}

// The awkward primes give commas whose sizes and complexities are the same as floats.
const tying_primes: List<Int> = [3, 5, 7, 11, 13, 37, 257, 65537] + awkward_primes

test "the list is the plain sweep's, for any primes" (from: Light, more: Light) {
  expect_plain_commas(draw_primes(tying_primes, 4), from, from + more)
}
