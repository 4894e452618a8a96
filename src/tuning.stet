// Equal divisions of the octave, and the commas that vanish in them.
import ./matrix
import ./primes { Primes }
import ./ratio { Ratio }

// Fewer steps than this hardly make a scale.
pub const fewest_steps = 5

// The steps in an octave. At the top of the range, a step is about a hundredth of a cent.
pub type Division = Int where fewest_steps <= it <= 100_000

// Each prime is tuned to its nearest step, and any other interval is built from those.
pub type Tuning {
  pub readonly division: Division,
  pub readonly prime_steps: List<Int>,
  pub readonly prime_errors: List<F64>,  // in steps, and positive if the prime is sharp
}

pub fn Tuning.new(primes: Primes, division: Division) -> Tuning {
  unit = matrix.one().shl(primes.log_bits())
  var prime_steps = List<Int>(), prime_errors = List<F64>()
  for i in 0..primes.values.size {
    exact = primes.log(i).mul_int(division)
    nearest = exact.add(unit.shr(1)).shr(primes.log_bits())
    error = nearest.shl(primes.log_bits()).sub(exact)
    prime_steps.push(nearest.to_int() else panic("a prime is under 64 octaves"))
    prime_errors.push(error.divide_to_float(unit) else panic("it's at most half a step"))
  }

  Tuning { division, prime_steps, prime_errors }
}

// How many steps a pure interval becomes, in exact arithmetic.
pub spec fn tempered(prime_steps: [Int], exponents: [Int]) -> Int {
  range_list(0, min(prime_steps.size, exponents.size)).sum(i => prime_steps[i] * exponents[i])
}

pub fn Tuning.steps(self, ratio: Ratio) -> i128 {
  require ratio.exponents.size == @prime_steps.size
  claim result == tempered(@prime_steps, ratio.exponents)

  var total = i128(0)
  for i, exponent in ratio.exponents { total += i128(exponent) * @prime_steps[i] }
  total
}

pub fn Tuning.erases(self, comma: Ratio) -> Bool {
  claim result == (tempered(@prime_steps, comma.exponents) == 0)

  @steps(comma) == 0
}

// The step within the octave that a pure note becomes.
pub fn Tuning.note(self, ratio: Ratio) -> Size { Int(@steps(ratio).floor_mod(@division)) }

pub fn Tuning.cents(self, steps: F64) -> F64 { steps * 1200.0 / F64(@division) }

// Returns the divisions up to `most`, without those that only repeat a smaller one, as 24 repeats
// 12 for the primes up to 5.
pub fn up_to(primes: Primes, most: Division) -> List<Tuning> {
  var tunings = List<Tuning>()
  for division in fewest_steps..=most {
    tuning = Tuning(primes, division)
    if not tuning.is_repeat() { tunings.push(tuning) }
  }

  tunings
}

fn Tuning.is_repeat(self) -> Bool {
  var common = 0
  for steps in @prime_steps { common = common.gcd(steps) }
  any factor in 2..=common { common % factor == 0 and @division / factor >= fewest_steps }
}

// A prime that's further off than this is hard to recognize.
const tolerable_cents = 20.0

// Returns the tunings that erase the comma, best first. Those with every prime tolerable lead.
// After that, the best is the one whose worst prime is off by the least part of a step, which
// doesn't favor a division just for being large.
pub fn erasing(tunings: [Tuning], comma: Ratio) -> List<Tuning> {
  claim every tuning in result { tempered(tuning.prime_steps, comma.exponents) == 0 }
  claim every tuning in tunings {
    if tempered(tuning.prime_steps, comma.exponents) == 0 {
      result.any(kept => identical(kept, tuning))
    }
  }

  tunings.filter(tuning => tuning.erases(comma)).sorted_by(tuning => tuning.rank())
}

fn Tuning.rank(self) -> (Bool, F64) {
  var worst = 0.0
  for error in @prime_errors { worst = max(worst, error.abs()) }
  (@cents(worst) > tolerable_cents, worst)
}
