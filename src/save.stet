// The three files that are saved for each scale.
import io
import system { Setting }
import ./home_key { HomeKey }
import ./midi { Note, Track }
import ./new_files
import ./page { Page }
import ./primes { Primes }
import ./pump { Pump }
import ./ratio { Ratio }
import ./report
import ./score { Score, Times }
import ./tuning { Division, Tuning }

// In the order that they're saved and named.
table Kind | ending: Str {
  scala    | ".scl"
  tuned    | ".mid"
  pure     | "-pure.mid"
}

// A pure note's nearest key isn't one of MIDI's.
pub type OffTheKeys {}

// How the loop is played, which is the same in every scale.
pub data Performance { pump: Pump, primes: Primes, times: Times, home: HomeKey }

// Saves the files for all of the divisions, or for none of them.
pub fn save(name: Setting, divisions: [Division], performance: Performance) {
  for division in divisions {
    if not performance.fits_the_keys(division) { fail OffTheKeys {} }
  }

  // There can be thousands, so each file is only made when it's due.
  files = divisions.flat_map(division => Kind.all.map(kind => (division, kind)))
  (folder, stem) = folder_and_stem(name)
  names = files.map(((division, kind)) => name_of(stem, division, kind))
  new_files.save_all(folder, names, i => {
    (division, kind) = files[i]
    performance.contents(division, kind)
  }) catch e {
    (division, kind) = files[e.at]
    fail io.Error { path: name_of(name, division, kind), reason: e.reason }
  }
}

// A name is only the start of a path, so "out/" and "out/.." both save in out.
fn folder_and_stem(name: Setting) -> (Path, Text) {
  // Every file's name goes on with a "-". Without it, `parent_folder` would take those two for
  // folders, and return the one above.
  a_file: Setting = "{name}-"
  (before, after) = name.path_text().cut_last('/')
  ("{a_file.parent_folder()}", after else before)
}

// Says what was saved, and how far the pure loop drifts.
pub fn add_summary(
  edit page: Page,
  name: Setting,
  divisions: [Division],
  performance: Performance,
) {
  page.add_byte('\n')
  for division in divisions {
    names = Kind.all.map(kind => name_of(name, division, kind))
    page.add("Saved {names[0]}, {names[1]} and {names[2]}.\n")
  }

  page.add("The pure loop ends ")
  report.add_drift(edit page, performance.drift(), performance.primes)
}

fn name_of(start: Str, division: Division, kind: Kind) -> Text { "{start}-{division}{kind.ending}" }

fn Performance.drift(self) -> Ratio { @pump.comma().to_the(@times) }

fn Performance.score_in(self, division: Division) -> Score {
  Score(@pump, @primes, Tuning(@primes, division), @times)
}

fn Performance.fits_the_keys(self, division: Division) -> Bool {
  score = @score_in(division)
  every second in 0..score.seconds() {
    score.pure_chord(second).all(note => Note.of_ratio(note, @primes, @home) is not none)
  }
}

// Returns none if the file would be too long for its format.
fn Performance.contents(self, division: Division, kind: Kind) -> List<u8>? {
  score = @score_in(division)
  match kind {
    :scala => @scala(score).into_bytes()
    :tuned => @tuned_midi(score)
    :pure => @pure_midi(score)
  }
}

fn Performance.scala(self, score: Score) -> Text {
  var text = "{score.comma.name(@primes)} in {score.tuning.division} equal\n{score.scale.size}\n"
  for step in score.scale[1..] { text.add("{score.tuning.cents(F64(step)).to_fixed(5)}\n") }
  text + "2/1\n"
}

fn Performance.tuned_midi(self, score: Score) -> List<u8>? {
  var track = Track.new<i128>()
  for second in 0..score.seconds() {
    track.play(score.tuned_chord(second), steps => {
      Note.of_steps(Int(steps), score.tuning.division, @home)
        else panic("it's within an octave of step 0")
    })
  }

  track.finish()
}

fn Performance.pure_midi(self, score: Score) -> List<u8>? {
  var track = Track.new<Ratio>()
  for second in 0..score.seconds() {
    track.play(score.pure_chord(second), note => {
      Note.of_ratio(note, @primes, @home) else panic("a loop that leaves the keys is refused")
    })
  }

  track.finish()
}
