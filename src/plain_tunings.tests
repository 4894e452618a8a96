// The plain way to find and rank the divisions that erase a comma, for tests to compare with.
import ./matrix
import ./primes { Primes }
import ./ratio { Ratio }
import ./tuning { Division }

pub data PlainTuning { division: Division, steps: List<Int>, errors: List<F64> }

pub fn tune(primes: Primes, division: Division) -> PlainTuning {
  unit = matrix.one().shl(primes.log_bits())
  var steps = List<Int>(), errors = List<F64>()
  for i in 0..primes.values.size {
    exact = primes.log(i).mul_int(division)
    nearest = exact.add(unit.shr(1)).shr(primes.log_bits())
    error = nearest.shl(primes.log_bits()).sub(exact)
    steps.push(nearest.to_int() else panic("a prime is under 64 octaves"))
    errors.push(error.divide_to_float(unit) else panic("it's at most half a step"))
  }

  PlainTuning { division, steps, errors }
}

// Returns the tunings best first, without the repeats.
pub fn up_to(primes: Primes, most: Division) -> List<PlainTuning> {
  var tunings = List<PlainTuning>()
  for division in 5..=most {
    equal = tune(primes, division)
    if not tunings.any(smaller => sound_alike(smaller, equal)) { tunings.push(equal) }
  }

  tunings.sorted_by(equal => badness(equal))
}

fn sound_alike(a: PlainTuning, b: PlainTuning) -> Bool {
  every i, steps in a.steps { steps * b.division == b.steps[i] * a.division }
}

fn badness(equal: PlainTuning) -> (Bool, F64) {
  var worst = 0.0
  for error in equal.errors { worst = max(worst, error.abs()) }
  (worst * 1200.0 / F64(equal.division) > 20.0, worst)
}

pub fn erasing(tunings: [PlainTuning], comma: Ratio) -> List<Division> {
  var found = List<Division>()
  for equal in tunings {
    var total = i128(0)
    for i, exponent in comma.exponents { total += i128(exponent) * equal.steps[i] }
    if total == 0 { found.push(equal.division) }
  }

  found
}
