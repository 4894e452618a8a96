import ./samples { assorted_primes, draw_primes }

// Returns how many weightings needed the general reducer.
fn expect_general_bases(odd_primes: [Int], from: Weighting, to: Weighting) -> Int {
  primes = Primes(odd_primes).with_longer_logs(to)
  var sweep = Sweep(primes), general = matrix.identity(primes.values.size), slow = 0
  for weighting in from..=to {
    general = lll.reduce(lattice.rows(primes, weighting), general).transform
    if general.any(row => Ratio.of_big(row) is none) {
      expect sweep.reduce(primes, weighting) fails ExponentOverflow { .. }
      break
    }

    if not sweep.reduce_quickly(primes, weighting) {
      slow += 1
      sweep.reduce(primes, weighting)
    }

    expect matrix.of_ints(sweep.basis.map(ratio => ratio.exponents)) == general
  }

  slow
}

test "the quick reducers take the general one's steps, and don't need its help" {
  set_time_limit(120s)
  expect expect_general_bases([5, 11, 13, 23, 29, 31, 37], 0, 110) == 0
  expect expect_general_bases([3, 5, 7], 4, 200) == 0
}

test "they do so until the exponents overflow" {
  set_time_limit(120s)
  _ = expect_general_bases([3], 0, 140)
  _ = expect_general_bases([3, 5, 7, 11, 13, 17, 19], 470, 500)
}

test "more than eight primes are left to the general reducer" {
  expect expect_general_bases([3, 5, 7, 11, 13, 17, 19, 23], 0, 3) == 4
}

type Count = Int where 1 <= it <= 7
type Light = Int where 0 <= it <= 30

test "they do so for any primes" (count: Count, from: Light, more: Light) {
  _ = expect_general_bases(draw_primes(assorted_primes, count), from, from + more)
}
