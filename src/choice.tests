import ./commas
import ./divisions { Divisions }
import ./tuning { Division }

fn suggestion(odd_primes: [Int], division: Division) -> Text? {
  primes = Primes(odd_primes)
  found = commas.sweep(primes, 4, 20)
  position = try suggest(found, primes, Divisions.only(division).best_erasing(primes, found))
  found[position].ratio.name(primes)
}

test "it suggests the simplest gentle comma that uses the largest prime" {
  expect suggestion([3], 12) == "531441/524288"
  expect suggestion([3, 5], 12) == "81/80"
  expect suggestion([3, 5, 7], 12) == "126/125"
}

test "it keeps to what the tunings erase" {
  expect suggestion([3, 5, 7], 22) == "225/224"
  expect suggestion([3], 5) == "256/243"
  expect suggestion([3], 13) is none
}
