// Suggests a comma when the composer hasn't chosen one.
import ./commas { Comma }
import ./divisions { Best }
import ./primes { Primes }

// Erasing a wider comma than this bends the chords badly. The syntonic and Pythagorean ones pass.
const gentle_cents = 25.0

// Returns the position of a comma that some division erases. It prefers a gentle one, then one that
// uses the largest prime, and then the earliest.
pub fn suggest(commas: [Comma], primes: Primes, best: [Best]) -> Size? {
  claim if result is some(i) { i < commas.size and not best[i].is_empty() }
  claim if result is none {
    every i in 0..commas.size { best[i].is_empty() }
  }

  var choice: Size? = none, fewest_faults = 4
  for i, comma in commas {
    if best[i].is_empty() { continue }
    lacks_largest_prime = comma.ratio.exponents[primes.values.size - 1] == 0
    faults = 2 * Int(comma.cents > gentle_cents) + Int(lacks_largest_prime)
    if faults < fewest_faults { (choice, fewest_faults) = (i, faults) }
  }

  choice
}
