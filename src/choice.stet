// Suggests a comma when the composer hasn't chosen one.
import ./commas { Comma }
import ./primes { Primes }
import ./tuning { Tuning }

// Erasing a wider comma than this bends the chords badly. The syntonic and Pythagorean ones pass.
const gentle_cents = 25.0

// Returns the position of a comma that one of the tunings erases. It prefers a gentle one, then one
// that uses the largest prime, and then the earliest.
pub fn suggest(commas: [Comma], primes: Primes, tunings: [Tuning]) -> Size? {
  List
    .filled_by(commas.size, i => Size(i))
    .filter(i => tunings.any(equal => equal.erases(commas[i].ratio)))
    .min_by(
      i => (
        commas[i].cents > gentle_cents,
        commas[i].ratio.exponents[primes.values.size - 1] == 0,
        i,
      )
    )
}
