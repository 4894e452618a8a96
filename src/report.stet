// What the command prints about the comma that it tunes.
import sorted/numbers
import ./gap { Gap }
import ./harmony { ChordLoop, Triad }
import ./home_key { HomeKey }
import ./page { Page }
import ./primes { Primes }
import ./pump { Pump }
import ./ratio { Ratio }
import ./tuning { Division, Tuning, nearest_steps, vanishes }

// Introduces a comma, with the divisions that erase it.
pub fn add_heading(edit page: Page, primes: Primes, comma: Ratio, erasing: [Division]) {
  proved require every division in erasing { vanishes(primes.values, division, comma.exponents) }

  powers = if comma.terms(primes) is none { "" } else { " = {comma.factors(primes)}" }
  page.add("The comma {comma.name(primes)}{powers} is ")
  Gap(comma.cents(primes).abs()).add_to(edit page)
  page.add(" cents.\nOf the equal divisions tried, it vanishes in")
  var in_order = erasing.map(division => u64(division))
  numbers.sort_u64s(edit in_order)
  for division in in_order {
    page.add_byte(' ')
    page.add_number(division)
  }

  page.add_byte('\n')
}

// One tuning: its primes, the scale that the loop needs, and the loop.
pub fn add_scale_and_loop(
  edit page: Page,
  primes: Primes,
  pump: Pump,
  equal: Tuning,
  home: HomeKey,
) {
  // No scale is printed for a comma that it doesn't erase.
  proved require equal.prime_steps == nearest_steps(primes.values, equal.division)
  proved require vanishes(primes.values, equal.division, pump.comma().exponents)

  chords = harmony.arrange(pump, primes, equal)
  page.add("\n== {equal.division} equal steps of {equal.cents(1.0).to_fixed(3)} cents ==\n\n")
  add_primes(edit page, primes, equal)
  add_scale(edit page, chords.scale, equal, home)
  add_loop(edit page, primes, pump, chords, equal, home)

  page.add("\nThe loop lands on its starting note. ")
  page.add("In pure intervals it misses by {pump.comma().name(primes)}, ")
  add_drift(edit page, pump.comma(), primes)
}

// Ends a sentence with a size and a direction, as in "21.506 cents sharp."
pub fn add_drift(edit page: Page, drift: Ratio, primes: Primes) {
  cents = drift.cents(primes)
  Gap(cents.abs()).add_to(edit page)
  page.add(if cents > 0.0 { " cents sharp.\n" } else { " cents flat.\n" })
}

fn add_primes(edit page: Page, primes: Primes, equal: Tuning) {
  var rows: List<[Text; 3]> = [["prime", "steps", "cents off"]]
  for i in 1..primes.values.size {
    error = equal.cents(equal.prime_errors[i])
    sign = if error < 0.0 { "-" } else { "+" }
    rows.push(["{primes.values[i]}", "{equal.prime_steps[i]}", "{sign}{error.abs().to_fixed(2)}"])
  }

  page.add_table(rows, [:right, :right, :right])
}

fn add_scale(edit page: Page, scale: [Size], equal: Tuning, home: HomeKey) {
  var rows: List<[Text; 4]> = [["step", "cents", "note", "to next"]]
  for i, step in scale {
    next = if i + 1 < scale.size { scale[i + 1] } else { equal.division }
    cents = equal.cents(F64(step)).to_fixed(2)
    rows.push(["{step}", cents, home.note_name(step, equal.division), "{next - step}"])
  }

  page.add("\nScale of {scale.size.with_noun("note", "notes")}\n")
  page.add_table(rows, [:right, :right, :left, :right])
}

fn add_loop(
  edit page: Page,
  primes: Primes,
  pump: Pump,
  chords: ChordLoop,
  equal: Tuning,
  home: HomeKey,
) {
  var rows: List<[Text; 6]> = [["move", "by steps", "pure root", "chord", "steps", "notes"]]
  for k, root in pump.roots {
    triad = in_rising_order(chords.triads[k], primes)
    notes = harmony.notes(root, triad, equal)
    rows.push([
      if k == 0 { "start" } else { root.over(pump.roots[k - 1]).name(primes) },
      if k == 0 { "" } else { signed(chords.root_steps[k] - chords.root_steps[k - 1]) },
      root.name(primes),
      triad.map(interval => interval.name(primes)).join(", "),
      notes.map(step => "{step}").join(" "),
      notes.map(step => home.note_name(step, equal.division)).join(" "),
    ])
  }

  page.add("\nLoop of {pump.moves.size.with_noun("chord", "chords")}\n")
  page.add_table(rows, [:left, :right])
}

fn in_rising_order(triad: Triad, primes: Primes) -> List<Ratio> {
  var intervals = triad.map(interval => interval.within_octave(primes))
  intervals.sort_with((a, b) => a.is_smaller(b, primes))
  intervals
}

test "a chord rises, even where its notes are a hair below the octave" {
  primes = Primes([(1 << 61) - 1])
  harmonic = Ratio.of_prime(primes, 1)
  chord = in_rising_order([Ratio.unison(primes), harmonic, harmonic.times(harmonic)], primes)
  expect chord.map(interval => interval.exponents[1]) == [0, 2, 1]
}

fn signed(n: i128) -> Text {
  if n > 0 { "+{n}" } else { "{n}" }
}
