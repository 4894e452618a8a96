part of divisions

spec fn are_low_steps(low_steps: [LowSteps], primes: [Int], batch: [Division]) -> Bool {
  low_steps.size == primes.size and batch.size <= batch_size and every i, row in low_steps {
    every lane, division in batch {
      row[lane] == tuning.nearest(primes[i], division).floor_mod(1 << 16)
    }
  }
}

// What one lane adds up to over the first `count` primes.
spec fn low_total(low_steps: [LowSteps], exponents: [Int], lane: Int, count: Int) -> Int {
  claim 0 <= result < 1 << 16

  if not (0 < count <= min(low_steps.size, exponents.size) and 0 <= lane < batch_size) { return 0 }
  term = (Int(low_steps[count - 1][lane]) * exponents[count - 1].floor_mod(1 << 16)) % (1 << 16)
  (low_total(low_steps, exponents, lane, count - 1) + term) % (1 << 16)
}

proof fn low_total_is_steps(
  low_steps: [LowSteps],
  primes: [Int],
  batch: [Division],
  exponents: [Int],
  lane: Int,
  count: Int,
) {
  require are_low_steps(low_steps, primes, batch), exponents.size == primes.size
  require 0 <= lane < batch.size, 0 <= count <= primes.size
  claim low_total(low_steps, exponents, lane, count)
    == tempered_by_first(nearest_steps(primes, batch[lane]), exponents, count).floor_mod(1 << 16)

  if count > 0 {
    low_total_is_steps(low_steps, primes, batch, exponents, lane, count - 1)
    low_product(tuning.nearest(primes[count - 1], batch[lane]), exponents[count - 1])
  }
}

proof fn low_product(a: Int, b: Int) {
  claim (a.floor_mod(1 << 16) * b.floor_mod(1 << 16)) % (1 << 16) == (a * b).floor_mod(1 << 16)
}
