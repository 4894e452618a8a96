import ./ratio_parser
import ./samples { vanishing_comma }
import ./tuning { Division }

fn score_of(primes: Primes, comma: Str, division: Division, times: Times) -> Score {
  Score(Pump(ratio_parser.parse(comma, primes), primes), primes, Tuning(primes, division), times)
}

fn pure_cents(score: Score, second: Size, primes: Primes) -> Text {
  score.pure_chord(second).map(note => note.cents(primes).to_fixed(2)).join(" ")
}

test "81/80 in 12 equal is played from middle C, and drifts sharp in pure intervals" {
  primes = Primes([3, 5])
  score = score_of(primes, "81/80", 12, 4)
  expect score.seconds() == 17
  expect score.tuned_chord(0) == [-12, 0, 7, 4] and score.tuned_chord(1) == [-5, 7, 2, 11]
  expect pure_cents(score, 4, primes) == "-1178.49 21.51 723.46 407.82"
}

test "a pure note that's tuned to C stays beside middle C, even from below" {
  primes = Primes([127])
  expect pure_cents(score_of(primes, "127/128", 12, 1), 0, primes) == "-1200.00 0.00 -13.58 -27.16"
}

test "the drift is never folded back" {
  primes = Primes([3, 5])
  score = score_of(primes, "25/24", 7, 81)
  expect pure_cents(score, 162, primes) == "4524.47 5724.47 6426.42 6110.78"
}

type Exponent = Int where -4 <= it <= 4
type Playable = Int where 5 <= it <= 31
type Few = Int where 1 <= it <= 3

test "any score has the printed notes, holds one from chord to chord, and drifts by the comma" (
  odd: [Exponent; 3],
  division: Playable,
  times: Few,
) {
  if odd.all(power => power == 0) { return }
  primes = Primes([3, 5, 7])
  equal = Tuning(primes, division)
  comma = vanishing_comma(odd.map(power => Int(power)), equal)
  pump = Pump(comma, primes)
  arranged = harmony.arrange(pump, primes, equal)
  score = Score(pump, primes, equal, times)

  length = pump.moves.size
  expect score.tuned_chord(score.seconds() - 1) == score.tuned_chord(0)
  for second in 0..score.seconds() {
    (tuned, pure) = (score.tuned_chord(second), score.pure_chord(second))
    k = second % length
    printed = harmony.notes(pump.roots[k], arranged.triads[k], equal)
    expect tuned[0] == printed[0] - division
    expect tuned[1..].map(step => Size(step)) == printed
    expect pure.map(note => equal.steps(note)) == tuned
    expect score.pure_chord(second + length) == pure.map(note => note.times(comma))
    expect pure.any(note => score.pure_chord(second + 1).has(note))
  }
}
