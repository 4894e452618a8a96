// Suggests a comma when the composer hasn't chosen one.
import ./commas { Comma }
import ./divisions { Best }
import ./primes { Primes }
import ./pump { Pump, fewest_moves }

// Erasing a wider comma than this bends the chords badly. The syntonic and Pythagorean ones pass.
const gentle_cents = 25.0

// Returns the position of the preferred comma, of those that some division erases. A tie goes to
// the earliest.
pub fn suggest(commas: [Comma], primes: Primes, best: [Best], max_chords: Int) -> Size? {
  claim if result is some(i) { i < commas.size and not best[i].is_empty() }
  claim if result is none {
    every i in 0..commas.size { best[i].is_empty() }
  }

  // A loop that's too long, or has just one chord, is a last resort.
  claim if result is some(chosen) {
    every i, comma in commas {
      if not best[i].is_empty() { is_as_playable(commas[chosen], comma, max_chords) }
    }
  }

  var choice: Size? = none
  for i, comma in commas {
    if best[i].is_empty() { continue }
    if choice is some(chosen) and not is_preferred(comma, commas[chosen], primes, max_chords) {
      continue
    }

    choice = i
  }

  choice
}

// If the other's loop fits, so does this one's, which has two chords or more if the other's does.
spec fn is_as_playable(comma: Comma, other: Comma, max_chords: Int) -> Bool {
  (chords, other_chords) = (fewest_moves(comma.ratio), fewest_moves(other.ratio))
  other_chords > max_chords or (chords <= max_chords and (chords >= 2 or other_chords < 2))
}

// Each preference only settles what the earlier ones leave tied.
fn is_preferred(a: Comma, b: Comma, primes: Primes, max_chords: Int) -> Bool {
  claim if result { is_as_playable(a, b, max_chords) } else { is_as_playable(b, a, max_chords) }

  (a_chords, b_chords) = (Pump.length_for(a.ratio), Pump.length_for(b.ratio))
  if (a_chords <= max_chords) != (b_chords <= max_chords) { return a_chords <= max_chords }
  if (a_chords >= 2) != (b_chords >= 2) { return a_chords >= 2 }

  // Gentle commas tie with each other, and the narrower of any other two wins.
  if max(a.cents, b.cents) > gentle_cents { return a.ratio.is_smaller(b.ratio, primes) }
  uses_largest_prime(a, primes) and not uses_largest_prime(b, primes)
}

fn uses_largest_prime(comma: Comma, primes: Primes) -> Bool {
  comma.ratio.exponents[primes.values.size - 1] != 0
}
