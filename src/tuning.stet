// An equal division of the octave, and what it does to pure intervals.
part proofs/tuning

import big { Integer, power }
import ./logarithm { is_log, log2, short_log_bits }
import ./measure
import ./primes { Primes }
import ./proofs/power_laws { is_at_most_log, smaller_fraction }
import ./ratio { Ratio }

// Fewer steps than this hardly make a scale.
pub const fewest_steps = 5

// With this many, a step is about a hundredth of a cent.
pub const most_steps = 100_000

// The steps in an octave.
pub type Division = Int where fewest_steps <= it <= most_steps

// Each prime is tuned to its nearest step, and any other interval is built from those.
pub type Tuning {
  pub readonly division: Division,
  pub readonly prime_steps: List<Int>,
  pub readonly prime_errors: List<F64>,  // in steps, and positive if the prime is sharp
}

pub fn Tuning.new(primes: Primes, division: Division) -> Tuning {
  claim result.division == division and result.prime_steps == nearest_steps(primes.values, division)

  prime_steps = List.filled_by(primes.values.size, i => nearest_step(primes, i, division))

  // An error in steps is the gap in octaves between that many octaves and `division` of the prime.
  prime_errors = List.filled_by(prime_steps.size, i => {
    var gap = List.filled(prime_steps.size, 0)
    gap[0] = prime_steps[i]
    gap[i] -= division
    measure.octaves(gap, primes)
  })

  Tuning { division, prime_steps, prime_errors }
}

// The whole number that's nearest to division * log2(prime). A number's bit size is its logarithm
// rounded down, plus 1, so halving the size of prime^(2 * division) rounds to the nearest.
pub spec fn nearest(prime: Int, division: Int) -> Int {
  opaque
  big.bit_size(power(prime, 2 * division)) / 2
}

pub spec fn nearest_steps(primes: [Int], division: Int) -> [Int] {
  primes.map(prime => nearest(prime, division))
}

// How far a prime's nearest step can be from its short logarithm: half a step, and that logarithm's
// own error. A step is 2^short_log_bits here.
pub const prime_slack = (1 << short_log_bits) / 2 + 2 * most_steps

// The step that's nearest to the prime at this position.
pub inline fn nearest_step(primes: Primes, position: Size, division: Division) -> Int {
  claim result == nearest(primes.values[position], division)

  // The short logarithm decides, unless its error could carry into the step.
  unit = 1 << short_log_bits
  steps = primes.short_logs[position] * division + unit / 2
  if (steps & (unit - 1)) < unit - 2 * most_steps {
    proof short_log_settles(primes.short_logs[position], primes.values[position], division)
    return steps >> short_log_bits
  }

  nearest_step_by_all_digits(primes, position, division)
}

fn nearest_step_by_all_digits(primes: Primes, position: Size, division: Division) -> Int {
  claim result == nearest(primes.values[position], division)

  // Stored digits aren't proved, and the primes that have them almost never get here.
  (prime, bits) = (primes.values[position], primes.log_bits())
  log = if logarithm.is_stored(prime) { log2(prime, bits) } else { primes.log(position) }
  nearest_step_by_log(prime, division, log, bits)
}

// Takes more bits until both ends of the logarithm's error fall in the same half step. No prime is
// exactly halfway between two steps, so they always do.
fn nearest_step_by_log(prime: Int, division: Division, log: Integer, bits: Size) -> Int {
  proved require prime >= 2 and is_log(log.value(), prime, bits)
  claim result == nearest(prime, division)

  least = log.mul_int(2 * division).shr(bits).to_int() else panic("a prime is under 64 octaves")
  most = log.add_int(2).mul_int(2 * division).shr(bits)
  if most.to_int() != least {
    return nearest_step_by_log(prime, division, log2(prime, 2 * bits), 2 * bits)
  }

  proof half_step_settles(log.value(), bits, prime, division, least)
  (least + 1) / 2
}

// How many steps a pure interval becomes, in exact arithmetic.
pub spec fn tempered(prime_steps: [Int], exponents: [Int]) -> Int {
  tempered_by_first(prime_steps, exponents, min(prime_steps.size, exponents.size))
}

// The part of that which comes from the first `count` primes.
pub spec fn tempered_by_first(prime_steps: [Int], exponents: [Int], count: Int) -> Int {
  require 0 <= count <= min(prime_steps.size, exponents.size)

  range_list(0, count).sum(i => prime_steps[i] * exponents[i])
}

// Returns true if the interval comes to no steps, with each prime at its nearest.
pub spec fn vanishes(primes: [Int], division: Int, exponents: [Int]) -> Bool {
  tempered(nearest_steps(primes, division), exponents) == 0
}

pub fn Tuning.steps(self, ratio: Ratio) -> i128 {
  require ratio.exponents.size == @prime_steps.size
  claim result == tempered(@prime_steps, ratio.exponents)

  var total = i128(0)
  for i, exponent in ratio.exponents { total += i128(exponent) * @prime_steps[i] }
  total
}

pub fn Tuning.erases(self, comma: Ratio) -> Bool {
  claim result == (tempered(@prime_steps, comma.exponents) == 0)

  @steps(comma) == 0
}

// The step within the octave that a pure note becomes.
pub fn Tuning.note(self, ratio: Ratio) -> Size { Int(@steps(ratio).floor_mod(@division)) }

pub fn Tuning.cents(self, steps: F64) -> F64 { steps * 1200.0 / F64(@division) }

// A prime that's further off than this is hard to recognize.
pub const tolerable_cents = 20

// The lower, the better. Tunings with every prime tolerable lead. After that, the best is the one
// whose worst prime is off by the least part of a step, which doesn't favor a division just for
// being large.
pub fn Tuning.badness(self) -> (Bool, F64, Division) {
  var worst = 0.0
  for error in @prime_errors { worst = max(worst, error.abs()) }
  (@cents(worst) > F64(tolerable_cents), worst, @division)
}
