// The equal divisions that are tried, and which of them erase a comma. The table of commas needs
// the best few for thousands of commas at once, and that search is in best_divisions.stet.
part best_divisions, proofs/best_divisions

import bitset { BitSet }
import ./primes { Primes }
import ./ranking { Grader, Shortlist, graded }
import ./ratio { Ratio }
import ./step_bounds
import ./tuning {
  Division, fewest_steps, most_steps, nearest_step, nearest_steps, tempered_by_first, vanishes,
}
import ./walk

pub type Divisions {
  tried: BitSet,
  shortlist: List<Division>,  // The best of them, with the best first.
}
  claim every division in @shortlist { @tried.has(division) }

// Most commas vanish three times among this many, and a walk finds the rest.
const usual_shortlist = 2048

pub fn Divisions.only(division: Division) -> Divisions {
  Divisions { tried: BitSet.of([division]), shortlist: [division] }
}

// The divisions up to `most`, without those that only repeat a smaller one, as 24 repeats 12 for
// the primes up to 5.
pub fn Divisions.up_to(primes: Primes, most: Division) -> Divisions {
  can_walk = primes.values.size <= walk.most_walked_primes
  Divisions.with_shortlist(primes, most, if can_walk { usual_shortlist } else { most })
}

// One pass does both jobs, since the grade that ranks a division also says if it may have repeats.
fn Divisions.with_shortlist(primes: Primes, most: Division, length: Size) -> Divisions {
  grader = Grader(primes)
  var tried = BitSet(), shortlist = Shortlist(length, most)
  _ = tried.add_range(fewest_steps, most + 1)

  // A division that's too small to be tried can have repeats too. The first of them stands for it.
  for small in 1..fewest_steps {
    remove_repeats(edit tried, primes, fewest_steps.round_up(small), small, most)
  }

  for division in fewest_steps..=most {
    invariant every grade in shortlist.grades {
      graded(grade) < division and tried.has(graded(grade))
    }

    if not tried.has(division) { continue }
    grade = grader.grade(primes, division)
    shortlist.offer(grade, primes)

    // A multiple of a division has that multiple of its errors, until one passes half a step.
    if ranking.may_be_within_a_quarter_step(grade) {
      remove_repeats(edit tried, primes, division, division, most)
    }
  }

  Divisions { tried, shortlist: shortlist.into_divisions(primes) }
}

// Removes the finer divisions, at this spacing, until one tunes a prime differently.
fn remove_repeats(
  edit tried: BitSet,
  primes: Primes,
  division: Division,
  spacing: Int,
  most: Division,
) {
  require spacing >= 1
  claim every kept in 0..=division { tried.has(kept) == (old tried).has(kept) }

  var finer = division + spacing
  while finer <= most and tune_alike(primes, division, finer) {
    tried.remove(finer)
    finer += spacing
  }
}

// Returns true if both divisions give every prime the same pitch.
fn tune_alike(primes: Primes, a: Division, b: Division) -> Bool {
  every i in 1..primes.values.size {
    nearest_step(primes, i, a) * b == nearest_step(primes, i, b) * a
  }
}

inline fn erases(primes: Primes, division: Division, comma: Ratio) -> Bool {
  require comma.exponents.size == primes.values.size
  claim result == vanishes(primes.values, division, comma.exponents)

  var total = i128(0)
  for i, exponent in comma.exponents {
    invariant total == tempered_by_first(nearest_steps(primes.values, division), comma.exponents, i)

    if exponent != 0 { total += i128(exponent) * nearest_step(primes, i, division) }
  }

  total == 0
}

// Returns all that erase the comma, best first.
pub fn Divisions.erasing(self, primes: Primes, comma: Ratio) -> List<Division> {
  require comma.exponents.size == primes.values.size
  claim every division in result {
    @tried.has(division) and vanishes(primes.values, division, comma.exponents)
  }

  claim every division in fewest_steps..=most_steps {
    if @tried.has(division) and vanishes(primes.values, division, comma.exponents) {
      result.has(division)
    }
  }

  finest = step_bounds.finest_that_may_erase(primes, comma)
  var found = List<Division>(), next = fewest_steps
  while @tried.first_from(next) is some(division) and division <= finest {
    invariant every earlier in fewest_steps..next {
      if @tried.has(earlier) and vanishes(primes.values, earlier, comma.exponents) {
        found.has(earlier)
      }
    }

    if erases(primes, division, comma) { found.push(division) }
    next = division + 1
  }

  ranking.best_first(found, primes)
}
