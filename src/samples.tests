// Inputs that the tests of several modules share.
import sim

// Their logarithms are a hair below 61, either side of 62 + 1/2, and above 62 + 1/60, which is 20
// cents.
pub const awkward_primes: List<Int> = [
  (1 << 61) - 1,
  6_521_908_912_666_391_063,
  6_521_908_912_666_391_129,
  4_665_271_228_809_715_547,
]

pub const assorted_primes: List<Int> =
  [3, 5, 7, 11, 13, 17, 19, 23, 29, 31, 257, 65537] + awkward_primes

// A prime may be drawn twice, so that smaller sets come up too. It's for a test with parameters,
// which draws afresh on each of its runs.
pub fn draw_primes(pool: [Int], count: Size) -> List<Int> {
  List.filled_by(count, _ => sim.one_of(pool))
}
