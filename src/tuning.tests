import ./plain_tunings
import ./samples { awkward_primes }

test "12 equal has the familiar fifth and third" {
  tuning = Tuning(Primes([3, 5]), 12)
  expect tuning.prime_steps == [12, 19, 28]
  expect tuning.prime_errors.map(error => tuning.cents(error).to_fixed(2))
    == ["0.00", "-1.96", "13.69"]
}

test "each prime gets the step that floats would give it" (division: Division) {
  primes = Primes([3, 5, 7, 11, 13, 17, 19])
  expect Tuning(primes, division).prime_steps.map(steps => F64(steps))
    == primes.values.map(prime => (F64(prime).log2() * F64(division)).round())
}

test "a tuning is the plain one, even for primes at a step or halfway between two" (
  division: Division,
) {
  primes = Primes([3, 19] + awkward_primes)
  tuning = Tuning(primes, division)
  plain = plain_tunings.tune(primes, division)
  expect tuning.prime_steps == plain.steps and tuning.prime_errors == plain.errors
}

test "steps that would wrap to zero in 64 bits don't count as vanishing" {
  tuning = Tuning(Primes([3]), 16)
  expect tuning.steps(Ratio { exponents: [1 << 60, 0] }) == i128(1) << 64
  expect not tuning.erases(Ratio { exponents: [1 << 60, 0] })
}

test "a logarithm that's too short to settle a step is made longer" (division: Division) {
  prime = each(awkward_primes)
  expect nearest_step_by_log(prime, division, log2(prime, 8), 8)
    == plain_tunings.tune(Primes([prime]), division).steps[1]
}
