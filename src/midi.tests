import ./player { Heard, listen }

fn note(key: Key, bend: Bend) -> Note? { Note { key, bend } }

expect Note.of_steps(-12, 12, :c) == note(48, 0)
expect Note.of_steps(10, 31, :c) == note(64, -529)  // 387.097 cents

test "a note that's halfway between two keys takes the higher" {
  expect Note.of_steps(1, 24, :c) == note(61, -2048)
    and Note.of_steps(-1, 24, :c) == note(60, -2048)
  expect Note.of_steps(4166, 99_985, :c) == note(60, 2048)  // 49.9995 cents
}

test "the keys run from 0 to 127, with half a semitone beyond each" {
  expect Note.of_steps(-121, 24, :c) == note(0, -2048) and Note.of_steps(-12_101, 2400, :c) is none
  expect Note.of_steps(13_499, 2400, :c) == note(127, 2028) and Note.of_steps(135, 24, :c) is none
}

test "the home key moves a note up by whole keys, and MIDI's keys stay where they are" {
  expect Note.of_steps(0, 31, :b) == note(71, 0) and Note.of_steps(10, 31, :d) == note(66, -529)
  expect Note.of_steps(56, 12, :b) == note(127, 0) and Note.of_steps(57, 12, :b) is none
  expect Note.of_steps(-71, 12, :b) == note(0, 0) and Note.of_steps(-72, 12, :b) is none
}

test "a pure note takes its nearest key, even where a float can't tell which" {
  // These are the primes on each side of 2^62 and a quarter tone.
  (below, above) = (4_746_818_733_464_830_753, 4_746_818_733_464_830_801)
  primes = Primes([below, above])
  expect Note.of_ratio(Ratio { exponents: [-62, 1, 0] }, primes, :c) == note(60, 2048)
  expect Note.of_ratio(Ratio { exponents: [-62, 0, 1] }, primes, :c) == note(61, -2048)
}

type Exponent = Int where -30 <= it <= 30
type Octave = Int where -7 <= it <= 7

test "any pure note is right to 0.02 cents, or is off the keys" (
  powers: [Exponent; 4],
  octave: Octave,
  home: HomeKey,
) {
  primes = Primes([3, 5, 127])
  var ratio = Ratio { exponents: powers.map(power => Int(power)) }.within_octave(primes)
  ratio.exponents[0] += octave
  cents = ratio.cents(primes) + F64(100 * home.above_c)
  found = Note.of_ratio(ratio, primes, home)
  expect (found is not none) == (-6050.0 <= cents < 6750.0)
  if found is some(Note { key, bend }) {
    expect (cents - F64(100 * (key - 60))).abs() <= 50.0
    expect (cents - Heard { from: 0, to: 0, channel: 0, key, bend }.cents()).abs() < 0.0123
  }
}

// Plays steps of 12 equal, or of a finer division.
fn played(chords: [List<Int>], division: Division = 12) -> List<Heard> {
  var track = Track.new<Int>()
  for chord in chords {
    track.play(chord, steps => Note.of_steps(steps, division, :c) else panic("it's near middle C"))
  }

  listen(track.finish() else panic("it's short"))
}

fn spans(heard: [Heard]) -> List<(Int, Int, Int)> {
  heard.map(note => (note.key, note.from, note.to))
}

test "a pitch sounds once, and is held into the next chord" {
  expect spans(played([[0, 7, 0], [7, 2], [7, 2], [7, 2], [0]]))
    == [(60, 0, 1), (67, 0, 4), (62, 1, 4), (60, 4, 5)]
}

test "two pitches that round to the same note are still two" {
  heard = played([[1, 2], [2, 3], [2]], 100_000)
  expect heard[1].bend == heard[2].bend
  expect spans(heard) == [(60, 0, 1), (60, 0, 3), (60, 1, 2)]
}

type Near = Int where -4 <= it <= 4

test "any chords are heard as written, on channels that have had time to fall silent" (
  chords: List<[Near; 4]>,
) {
  heard = played(chords.map(chord => chord.map(steps => Int(steps))), 31)
  for second, chord in chords {
    cents = Set.of(chord).keys().sorted().map(steps => F64(steps) * 1200.0 / 31.0)
    expect player.is_close(player.chord_at(heard, second), cents)
  }

  for ended in heard {
    expect ended.from < ended.to <= chords.size
    for next in heard.filter(next => next.from == ended.to) {
      expect next.channel != ended.channel and (next.key, next.bend) != (ended.key, ended.bend)
    }
  }
}
