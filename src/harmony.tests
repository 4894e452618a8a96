import sim
import tasks
import ./ratio_parser
import ./samples { vanishing_comma }
import ./tuning { Division }

fn played(odd_primes: [Int], comma: Str, division: Division) -> (List<List<Size>>, List<Size>) {
  primes = Primes(odd_primes)
  pump = Pump(ratio_parser.parse(comma, primes), primes)
  equal = Tuning(primes, division)
  chords = arrange(pump, primes, equal)
  (
    List.filled_by(pump.roots.size, k => notes(pump.roots[k], chords.triads[k], equal).sorted()),
    chords.scale,
  )
}

test "81/80 in 12 equal is C, G, D minor, F and C, on the major scale" {
  (chords, scale) = played([3, 5], "81/80", 12)
  expect chords == [[0, 4, 7], [2, 7, 11], [2, 5, 9], [0, 5, 9], [0, 4, 7]]
  expect scale == [0, 2, 4, 5, 7, 9, 11]
}

test "128/125 in 12 equal gives the augmented scale" {
  expect played([3, 5], "128/125", 12).1 == [0, 3, 4, 7, 8, 11]
}

test "the circle of fifths is played in suspended chords" {
  (chords, scale) = played([3], "531441/524288", 12)
  expect chords.size == 13 and chords[0] == [0, 2, 7] and scale.size == 12
}

test "a tuning that keeps the comma can't be given its loop" {
  sim.allow_panics(1)
  expect tasks.isolated(() => played([3, 5], "81/80", 22).1.size) fails _
}

type Exponent = Int where -6 <= it <= 6
type Playable = Int where 5 <= it <= 72

test "any loop is tied by pure notes, comes home and keeps to its scale" (
  odd: [Exponent; 4],
  division: Playable,
) {
  if odd.all(power => power == 0) { return }
  primes = Primes([3, 5, 7, 11])
  equal = Tuning(primes, division)
  comma = vanishing_comma(odd.map(power => Int(power)), equal)
  pump = Pump(comma, primes)
  chords = arrange(pump, primes, equal)

  var used = Set<Size>(), step = i128(0)
  for k in 0..pump.moves.size {
    here = chords.triads[k].map(tone => pump.roots[k].times(tone).within_octave(primes))
    next = chords.triads[k + 1].map(tone => pump.roots[k + 1].times(tone).within_octave(primes))
    expect Set.of(here).size == 3 and Set.of(here).has_any(Set.of(next))
    used.extend(here.map(note => equal.note(note)))
    step += equal.steps(pump.roots[k + 1].over(pump.roots[k]))
    expect step == chords.root_steps[k + 1]
  }

  expect step == 0
  expect chords.triads[pump.moves.size] == chords.triads[0]
  expect chords.scale == used.keys().sorted()
}
