// A loop as it's heard: each note in its octave, one chord a second, time after time around.
import arrays
import ./harmony { ChordLoop, Triad }
import ./pump { Pump }
import ./ratio { Ratio }
import ./tuning { Tuning }

// How many times a loop is played around.
pub type Times = Int where 1 <= it <= 100

// The bass, and then the triad. Each is a pure interval from middle C.
pub type Chord = [Ratio; 4]

pub type Score {
  pub readonly comma: Ratio,
  pub readonly tuning: Tuning,
  pub readonly scale: List<Size>,
  chords: List<Chord>,  // The first time around.
  times: Times,
}

pub fn Score.new(pump: Pump, arranged: ChordLoop, tuning: Tuning, times: Times) -> Score {
  chords = List.filled_by(pump.moves.size, k => voiced(pump.roots[k], arranged.triads[k], tuning))
  Score { comma: pump.comma(), tuning, scale: arranged.scale, chords, times }
}

fn voiced(root: Ratio, triad: Triad, tuning: Tuning) -> Chord {
  [
    in_octave(root, -1, tuning),
    in_octave(root.times(triad[0]), 0, tuning),
    in_octave(root.times(triad[1]), 0, tuning),
    in_octave(root.times(triad[2]), 0, tuning),
  ]
}

// Moves a pure note by octaves, until the tuning plays it in this one. Middle C starts octave 0.
fn in_octave(note: Ratio, octave: Int, tuning: Tuning) -> Ratio {
  var exponents = note.exponents
  exponents[0] += octave - Int(tuning.steps(note).floor_div(tuning.division))
  Ratio { exponents }
}

// The last second is the first chord once more.
pub fn Score.seconds(self) -> Size { @times * @chords.size + 1 }

// The chord at this second, in steps from middle C.
pub fn Score.tuned_chord(self, second: Size) -> [i128; 4] {
  arrays.map(@chords[second % @chords.size], note => @tuning.steps(note))
}

// The same chord in pure intervals, which drift by the comma each time around.
pub fn Score.pure_chord(self, second: Size) -> Chord {
  drift = @comma.to_the(second / @chords.size)
  arrays.map(@chords[second % @chords.size], note => note.times(drift))
}
