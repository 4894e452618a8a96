import ./commas
import ./plain_tunings
import ./ratio_parser
import ./samples { awkward_primes, draw_primes }

fn erasing(odd_primes: [Int], comma: Str, most: Division) -> List<Division> {
  primes = Primes(odd_primes)
  Divisions.up_to(primes, most).erasing(primes, ratio_parser.parse(comma, primes))
}

test "81/80 vanishes in the meantones, and the historical ones come first" {
  meantones = erasing([3, 5], "81/80", 60)
  expect meantones.sorted() == [5, 7, 12, 19, 26, 31, 43, 45, 50, 55]
  expect meantones[..3] == [19, 31, 12]
}

test "a coarse division doesn't win by being close for its size" {
  ranked = erasing([3, 5, 7, 11, 13, 17, 19], "76/75", 200)
  expect ranked.has(9) and ranked[0] > 30
}

test "a repeat is left out" { expect erasing([3], "531441/524288", 1000) == [12] }

test "the repeats of a division that's too small to be tried are offered once" {
  expect erasing([5], "128/125", 200) == [6]
  expect erasing([19], "131072/130321", 200) == [8]
  expect erasing([31], "32/31", 200) == [5]
}

test "an octave never vanishes" { expect erasing([3], "2/1", 1000).is_empty() }

fn expect_plain_answers(primes: Primes, found: [Comma], tried: Divisions, most: Division) {
  plain = plain_tunings.up_to(primes, most)
  best = tried.best_erasing(primes, found)
  for i, comma in found {
    expected = plain_tunings.erasing(plain, comma.ratio)
    expect tried.erasing(primes, comma.ratio) == expected
    expect best[i].divisions() == expected.first_items(3)
  }
}

// The awkward primes are a hair from a step, from halfway between two, or from being intolerable.
const borderline_primes: List<Int> = [3, 5, 7, 11, 37, 65537] + awkward_primes
type Few = Int where 5 <= it <= 400

test "the divisions for each comma are the plain ones" (most: Few) {
  primes = Primes(draw_primes(borderline_primes, 3))
  found = commas.sweep(primes, 0, 24)
  expect_plain_answers(primes, found, Divisions.up_to(primes, most), most)
}

// Near a power of two, or a half, third or quarter of an octave above one, so that they repeat.
const repeating_primes: List<Int> = [3, 5, 11, 17, 19, 31, 181, 257, 647, 65537]

test "each way to tune the primes is tried once, in its smallest division" (most: Few) {
  primes = Primes(draw_primes(repeating_primes, 2))
  tried = Divisions.up_to(primes, most).tried
  var heard = Set<List<(Int, Int)>>()
  for division in fewest_steps..=most {
    // Each prime's pitch, as a number of octaves in its lowest terms.
    pitches = plain_tunings.tune(primes, division).steps.map(steps => {
      (steps / steps.gcd(division), division / steps.gcd(division))
    })

    expect tried.has(division) != heard.has(pitches)
    heard.add(pitches)
  }
}

type Short = Int where 1 <= it <= 70

test "they're the same with any shortlist" (most: Few, length: Short) {
  primes = Primes(draw_primes(borderline_primes, 3))
  found = commas.sweep(primes, 0, 30)
  expect_plain_answers(primes, found, Divisions.with_shortlist(primes, most, length), most)
}

test "they're the same for several groups of commas, and for too many primes to walk with" {
  set_time_limit(120s)
  primes = Primes([3, 5, 7, 11, 13, 17, 19, 23, 29][..each(8, 9)])
  found = commas.sweep(primes, 70, 100)
  expect_plain_answers(primes, found, Divisions.up_to(primes, 2200), 2200)
}

test "divisions that the leading bits can't tell apart are ranked exactly" {
  primes = Primes([each(awkward_primes)])
  unison = Comma { ratio: Ratio.unison(primes), cents: 0.0, weighting: 0 }
  expect_plain_answers(
    primes,
    [unison],
    Divisions.with_shortlist(primes, 300, each(2, 5, 300)),
    300,
  )
}

test "a comma whose steps are zero in their low bits alone doesn't vanish" {
  primes = Primes([3])
  octaves = Comma {
    ratio: Ratio { exponents: [1 << 16, 0] },
    cents: 1200.0 * 65_536.0,
    weighting: 0,
  }

  expect Divisions.up_to(primes, 100).best_erasing(primes, [octaves])[0].is_empty()
}
