// Everything that the command prints.
import unicode
import ./commas { Comma }
import ./divisions { Best }
import ./harmony { ChordLoop, Triad }
import ./primes { Primes }
import ./pump { Pump }
import ./ratio { Ratio }
import ./tuning { Division, Tuning }

pub fn comma_table(primes: Primes, commas: [Comma], best: [Best]) -> Text {
  var rows: List<List<Text>> = [["#", "cents", "weighting", "vanishes in", "ratio", "factors"]]
  for i, comma in commas {
    rows.push([
      "{i + 1}",
      gap(comma.cents),
      "{comma.weighting}",
      if best[i].is_empty() { "-" } else { in_order(best[i].divisions()) },
      comma.ratio.fraction(primes) else "",
      comma.ratio.factors(primes),
    ])
  }

  "Commas of {numbers(primes.values)}, simplest first\n\n"
    + unicode.format_table(rows, [:right, :right, :right])
}

// Introduces a comma, with the tunings that erase it.
pub fn comma_heading(primes: Primes, comma: Ratio, erasing: [Division]) -> Text {
  powers = if comma.fraction(primes) is none { "" } else { " = {comma.factors(primes)}" }
  "The comma {comma.name(primes)}{powers} is {gap(comma.cents(primes).abs())} cents.\n"
    + "Of the equal divisions tried, it vanishes in {in_order(erasing)}\n"
}

// One tuning: its primes, the scale that the loop needs, and the loop.
pub fn scale_and_loop(primes: Primes, pump: Pump, equal: Tuning) -> Text {
  chords = harmony.arrange(pump, primes, equal)
  drift = pump.comma().cents(primes)
  [
    "== {equal.division} equal steps of {equal.cents(1.0).to_fixed(3)} cents ==\n",
    prime_table(primes, equal),
    scale_table(chords.scale, equal),
    loop_table(primes, pump, chords, equal),
    "The loop lands on its starting note. In pure intervals it misses by {pump.comma().name(primes)}, "
      + "{gap(drift.abs())} cents {if drift > 0.0 { "sharp" } else { "flat" }}.\n",
  ].join("\n")
}

fn prime_table(primes: Primes, equal: Tuning) -> Text {
  var rows: List<List<Text>> = [["prime", "steps", "cents off"]]
  for i in 1..primes.values.size {
    error = equal.cents(equal.prime_errors[i])
    sign = if error < 0.0 { "-" } else { "+" }
    rows.push(["{primes.values[i]}", "{equal.prime_steps[i]}", "{sign}{error.abs().to_fixed(2)}"])
  }

  unicode.format_table(rows, [:right, :right, :right])
}

fn scale_table(scale: [Size], equal: Tuning) -> Text {
  var rows: List<List<Text>> = [["step", "cents", "note", "to next"]]
  for i, step in scale {
    next = if i + 1 < scale.size { scale[i + 1] } else { equal.division }
    cents = equal.cents(F64(step)).to_fixed(2)
    rows.push(["{step}", cents, note_name(step, equal.division), "{next - step}"])
  }

  "Scale of {scale.size.with_noun("note", "notes")}\n"
    + unicode.format_table(rows, [:right, :right, :left, :right])
}

fn loop_table(primes: Primes, pump: Pump, chords: ChordLoop, equal: Tuning) -> Text {
  var rows: List<List<Text>> = [["move", "by steps", "pure root", "chord", "steps", "notes"]]
  for k, root in pump.roots {
    move: List<Text> = if k == 0 {
      ["start", ""]
    } else {
      [
        root.over(pump.roots[k - 1]).name(primes),
        signed(chords.root_steps[k] - chords.root_steps[k - 1]),
      ]
    }

    triad = in_rising_order(chords.triads[k], primes)
    notes = harmony.notes(root, triad, equal)
    rows.push(
      move + [
        root.name(primes),
        triad.map(interval => interval.name(primes)).join(", "),
        numbers(notes.map(step => Int(step))),
        notes.map(step => note_name(step, equal.division)).join(" "),
      ]
    )
  }

  "Loop of {pump.moves.size.with_noun("chord", "chords")}\n"
    + unicode.format_table(rows, [:left, :right])
}

fn in_rising_order(triad: Triad, primes: Primes) -> List<Ratio> {
  triad
    .map(interval => interval.within_octave(primes))
    .sorted_by(interval => interval.cents(primes))
}

const piano_keys: List<Text> = ["C", "C#", "D", "Eb", "E", "F", "F#", "G", "Ab", "A", "Bb", "B"]

// Names the nearest piano key when step 0 is C, and the whole cents from it, as in "E-14".
fn note_name(step: Size, division: Int) -> Text {
  cents = (step * 2400 + division) / (2 * division)
  key = (cents + 50) / 100
  offset = cents - key * 100
  "{piano_keys[key % 12]}{if offset == 0 { "" } else { signed(offset) }}"
}

expect note_name(7, 12) == "G"
expect note_name(10, 31) == "E-13"
expect note_name(1, 31) == "C+39"
expect note_name(30, 31) == "C-39"

fn signed(n: i128) -> Text {
  if n > 0 { "+{n}" } else { "{n}" }
}

fn in_order(list: [Division]) -> Text { numbers(list.map(division => Int(division)).sorted()) }

fn numbers(list: [Int]) -> Text { list.map(n => "{n}").join(" ") }

// Writes a positive number of cents, with an exponent if three places would hide it.
fn gap(cents: F64) -> Text {
  var scaled = cents, exponent = 0
  if cents < 0.01 {
    while 0.0 < scaled < 0.9995 {
      scaled *= 10.0
      exponent -= 1
    }
  }

  if exponent == 0 { cents.to_fixed(3) } else { "{scaled.to_fixed(2)}e{exponent}" }
}

expect gap(21.50629) == "21.506"
expect gap(0.0099999) == "1.00e-2"
expect gap(1.4285e-49) == "1.43e-49"
