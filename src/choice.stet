// Suggests a comma when the composer hasn't chosen one.
import ./commas { Comma }
import ./divisions { Best }
import ./primes { Primes }
import ./pump { Pump }

// Erasing a wider comma than this bends the chords badly. The syntonic and Pythagorean ones pass.
const gentle_cents = 25.0

// Returns the position of the preferred comma, of those that some division erases. A tie goes to
// the earliest.
pub fn suggest(commas: [Comma], primes: Primes, best: [Best], max_chords: Int) -> Size? {
  claim if result is some(i) { i < commas.size and not best[i].is_empty() }
  claim if result is none {
    every i in 0..commas.size { best[i].is_empty() }
  }

  var choice: Size? = none
  for i, comma in commas {
    if best[i].is_empty() { continue }
    if choice is some(chosen) and not is_preferred(comma, commas[chosen], primes, max_chords) {
      continue
    }

    choice = i
  }

  choice
}

// Each preference only settles what the earlier ones leave tied.
fn is_preferred(a: Comma, b: Comma, primes: Primes, max_chords: Int) -> Bool {
  if fits(a, max_chords) != fits(b, max_chords) { return fits(a, max_chords) }
  if has_progression(a) != has_progression(b) { return has_progression(a) }

  // Gentle commas tie with each other, and the narrower of any other two wins.
  if max(a.cents, b.cents) > gentle_cents { return a.ratio.is_smaller(b.ratio, primes) }
  uses_largest_prime(a, primes) and not uses_largest_prime(b, primes)
}

fn fits(comma: Comma, max_chords: Int) -> Bool { Pump.length_for(comma.ratio) <= max_chords }
fn has_progression(comma: Comma) -> Bool { Pump.length_for(comma.ratio) >= 2 }

fn uses_largest_prime(comma: Comma, primes: Primes) -> Bool {
  comma.ratio.exponents[primes.values.size - 1] != 0
}
