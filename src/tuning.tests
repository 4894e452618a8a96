fn divisions(odd_primes: [Int], comma: Str, most: Division) -> List<Int> {
  primes = Primes(odd_primes)
  erasing(up_to(primes, most), Ratio.parse(comma, primes)).map(tuning => Int(tuning.division))
}

test "12 equal has the familiar fifth and third" {
  tuning = Tuning(Primes([3, 5]), 12)
  expect tuning.prime_steps == [12, 19, 28]
  expect tuning.prime_errors.map(error => tuning.cents(error).to_fixed(2))
    == ["0.00", "-1.96", "13.69"]
}

test "each prime gets the step that floats would give it" (division: Division) {
  primes = Primes([3, 5, 7, 11, 13, 17, 19])
  expect Tuning(primes, division).prime_steps.map(steps => F64(steps))
    == primes.values.map(prime => (F64(prime).log2() * F64(division)).round())
}

test "81/80 vanishes in the meantones, and the historical ones come first" {
  meantones = divisions([3, 5], "81/80", 60)
  expect meantones.sorted() == [5, 7, 12, 19, 26, 31, 43, 45, 50, 55]
  expect meantones[..3] == [19, 31, 12]
}

test "a coarse division doesn't win by being close for its size" {
  ranked = divisions([3, 5, 7, 11, 13, 17, 19], "76/75", 200)
  expect ranked.has(9) and ranked[0] > 30
}

test "a repeat is left out, unless what it repeats is too small to be listed" {
  expect divisions([3], "531441/524288", 1000) == [12]
  expect divisions([5], "128/125", 12).sorted() == [6, 9]
}

test "an octave never vanishes" { expect divisions([3], "2/1", 1000).is_empty() }

test "steps that would wrap to zero in 64 bits don't count as vanishing" {
  tuning = Tuning(Primes([3]), 16)
  expect tuning.steps(Ratio { exponents: [1 << 60, 0] }) == i128(1) << 64
  expect not tuning.erases(Ratio { exponents: [1 << 60, 0] })
}
