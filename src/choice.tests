import ./commas
import ./divisions { Divisions }
import ./plain_tunings
import ./samples { awkward_primes, draw_primes }
import ./tuning { Division }

fn suggestion(odd_primes: [Int], division: Division) -> Text? {
  primes = Primes(odd_primes)
  found = commas.sweep(primes, 4, 20)
  best = Divisions.only(division).best_erasing(primes, found)
  position = try suggest(found, primes, best, 1000)
  found[position].ratio.name(primes)
}

test "it suggests the simplest gentle comma that uses the largest prime" {
  expect suggestion([3], 12) == "531441/524288"
  expect suggestion([3, 5], 12) == "81/80"
  expect suggestion([3, 5, 7], 12) == "126/125"
}

test "it keeps to what the tunings erase" {
  expect suggestion([3, 5, 7], 22) == "225/224"
  expect suggestion([3], 5) == "256/243"
  expect suggestion([3], 13) is none
}

test "of wide commas it suggests the narrowest, even where their floats tie" {
  primes = Primes([7, (1 << 61) - 1])
  found = commas.sweep(primes, 0, 11)

  // The second of these uses the largest prime, but is a hair wider.
  expect found[0].ratio.exponents == [-14, 5, 0] and found[2].ratio.exponents == [47, 5, -1]
  expect found[0].cents == found[2].cents
  expect suggest(found, primes, Divisions.only(5).best_erasing(primes, found), 6) == 0
}

// Keeps just the rows that pass, unless none does.
fn prefer(edit rows: List<Size>, passes: fn(Size) -> Bool) {
  if rows.any(row => passes(row)) { rows.retain(row => passes(row)) }
}

// Narrows the rows by one preference after another, and builds each loop to count its chords.
fn plain_suggestion(found: [Comma], primes: Primes, most: Division, max_chords: Int) -> Size? {
  tunings = plain_tunings.up_to(primes, most)
  var rows = List.filled_by(found.size, row => Size(row))
  rows.retain(row => not plain_tunings.erasing(tunings, found[row].ratio).is_empty())

  prefer(edit rows, row => Pump(found[row].ratio, primes).moves.size <= max_chords)
  prefer(edit rows, row => Pump(found[row].ratio, primes).moves.size >= 2)
  if rows.any(row => found[row].cents <= 25.0) {
    rows.retain(row => found[row].cents <= 25.0)
  } else {
    rivals = rows.map(row => found[row].ratio)
    rows.retain(row => not rivals.any(rival => rival.is_smaller(found[row].ratio, primes)))
  }

  prefer(edit rows, row => found[row].ratio.exponents.last() != 0)
  rows.first()
}

// Several of these are near a power of 2, and so make loops of one chord.
const short_loop_primes: List<Int> = [3, 5, 7, 11, 13, 31, 127, 257] + awkward_primes
type Light = Int where 0 <= it <= 12
type Coarse = Int where 5 <= it <= 40
type Short = Int where 1 <= it <= 12

test "the suggestion is the plain one, for any primes" (
  more: Light,
  most: Coarse,
  max_chords: Short,
) {
  primes = Primes(draw_primes(short_loop_primes, 3))
  found = commas.sweep(primes, 4, 4 + more)
  best = Divisions.up_to(primes, most).best_erasing(primes, found)
  expect suggest(found, primes, best, max_chords)
    == plain_suggestion(found, primes, most, max_chords)
}
