// Inputs that the tests of several modules share.
import sim
import ./ratio { Ratio }
import ./tuning { Tuning }

// Their logarithms are a hair below 61, either side of 62 + 1/2, and above 62 + 1/60, which is 20
// cents.
pub const awkward_primes: List<Int> = [
  (1 << 61) - 1,
  6_521_908_912_666_391_063,
  6_521_908_912_666_391_129,
  4_665_271_228_809_715_547,
]

pub const assorted_primes: List<Int> =
  [3, 5, 7, 11, 13, 17, 19, 23, 29, 31, 257, 65537] + awkward_primes

// A prime may be drawn twice, so that smaller sets come up too. It's for a test with parameters,
// which draws afresh on each of its runs.
pub fn draw_primes(pool: [Int], count: Size) -> List<Int> {
  List.filled_by(count, _ => sim.one_of(pool))
}

// Makes a comma that the tuning erases from these exponents of the odd primes. Any ratio vanishes
// if it's taken often enough to make whole octaves, and those are taken off.
pub fn vanishing_comma(odd: [Int], equal: Tuning) -> Ratio {
  steps = List.filled_by(odd.size, i => odd[i] * equal.prime_steps[i + 1]).sum()
  times = equal.division / steps.gcd(equal.division)
  Ratio { exponents: [-steps * times / equal.division] + odd.map(power => power * times) }
}
