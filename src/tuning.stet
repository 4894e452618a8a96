// An equal division of the octave, and what it does to pure intervals.
import ./logarithm { short_log_bits }
import ./measure
import ./primes { Primes }
import ./ratio { Ratio }

// Fewer steps than this hardly make a scale.
pub const fewest_steps = 5

// With this many, a step is about a hundredth of a cent.
pub const most_steps = 100_000

// The steps in an octave.
pub type Division = Int where fewest_steps <= it <= most_steps

// Each prime is tuned to its nearest step, and any other interval is built from those.
pub type Tuning {
  pub readonly division: Division,
  pub readonly prime_steps: List<Int>,
  pub readonly prime_errors: List<F64>,  // in steps, and positive if the prime is sharp
}

pub fn Tuning.new(primes: Primes, division: Division) -> Tuning {
  prime_steps = List.filled_by(primes.values.size, i => nearest_step(primes, i, division))

  // An error in steps is the gap in octaves between that many octaves and `division` of the prime.
  prime_errors = List.filled_by(prime_steps.size, i => {
    var gap = List.filled(prime_steps.size, 0)
    gap[0] = prime_steps[i]
    gap[i] -= division
    measure.octaves(gap, primes)
  })

  Tuning { division, prime_steps, prime_errors }
}

// The step that's nearest to the prime at this position.
pub inline fn nearest_step(primes: Primes, position: Size, division: Division) -> Int {
  // The short logarithm decides, unless its error could carry into the step.
  unit = 1 << short_log_bits
  steps = primes.short_logs[position] * division + unit / 2
  if (steps & (unit - 1)) < unit - 2 * most_steps { return steps >> short_log_bits }
  nearest_step_by_all_digits(primes, position, division)
}

fn nearest_step_by_all_digits(primes: Primes, position: Size, division: Division) -> Int {
  var half_steps = List.filled(primes.values.size, 0)
  half_steps[position] = 2 * division
  (measure.whole_octaves(half_steps, primes) + 1) / 2
}

// How many steps a pure interval becomes, in exact arithmetic.
pub spec fn tempered(prime_steps: [Int], exponents: [Int]) -> Int {
  range_list(0, min(prime_steps.size, exponents.size)).sum(i => prime_steps[i] * exponents[i])
}

pub fn Tuning.steps(self, ratio: Ratio) -> i128 {
  require ratio.exponents.size == @prime_steps.size
  claim result == tempered(@prime_steps, ratio.exponents)

  var total = i128(0)
  for i, exponent in ratio.exponents { total += i128(exponent) * @prime_steps[i] }
  total
}

pub fn Tuning.erases(self, comma: Ratio) -> Bool {
  claim result == (tempered(@prime_steps, comma.exponents) == 0)

  @steps(comma) == 0
}

// The step within the octave that a pure note becomes.
pub fn Tuning.note(self, ratio: Ratio) -> Size { Int(@steps(ratio).floor_mod(@division)) }

pub fn Tuning.cents(self, steps: F64) -> F64 { steps * 1200.0 / F64(@division) }

// A prime that's further off than this is hard to recognize.
pub const tolerable_cents = 20

// The lower, the better. Tunings with every prime tolerable lead. After that, the best is the one
// whose worst prime is off by the least part of a step, which doesn't favor a division just for
// being large.
pub fn Tuning.rank(self) -> (Bool, F64, Division) {
  var worst = 0.0
  for error in @prime_errors { worst = max(worst, error.abs()) }
  (@cents(worst) > F64(tolerable_cents), worst, @division)
}
