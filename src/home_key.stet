// The note that step 0 is, and the names that the other steps get from it.
import ./tuning { Division }

// One of an octave's piano keys, as the semitones up from C.
pub type AboveC = Int where 0 <= it < 12

table Spelling | names: [Str; 12] {
  mixed        | ["C", "C#", "D", "Eb", "E", "F", "F#", "G", "Ab", "A", "Bb", "B"]
  flats        | ["C", "Db", "D", "Eb", "E", "F", "Gb", "G", "Ab", "A", "Bb", "B"]
  sharps       | ["C", "C#", "D", "D#", "E", "F", "F#", "G", "G#", "A", "A#", "B"]
}

pub table HomeKey | above_c: AboveC | spelling: Spelling {
  c               | 0               | :mixed
  c_sharp         | 1               | :sharps
  d_flat          | 1               | :flats
  d               | 2               | :sharps
  d_sharp         | 3               | :sharps
  e_flat          | 3               | :flats
  e               | 4               | :sharps
  f               | 5               | :flats
  f_sharp         | 6               | :sharps
  g_flat          | 6               | :flats
  g               | 7               | :sharps
  g_sharp         | 8               | :sharps
  a_flat          | 8               | :flats
  a               | 9               | :sharps
  a_sharp         | 10              | :sharps
  b_flat          | 10              | :flats
  b               | 11              | :sharps
}

// A key is written as its own name for step 0.
pub HomeKey is Shown {
  fn text(self) -> Text { @spelling.names[@above_c] }
}

pub HomeKey is FromText {
  misfit = "must be one of C C# Db D D# Eb E F F# Gb G G# Ab A A# Bb B"

  fn read(text: Str) -> HomeKey? { HomeKey.all.first_where(home => home.text() == text) }
}

// Names the nearest piano key, and the whole cents from it, as in "E-14".
pub fn HomeKey.note_name(self, step: Size, division: Division) -> Text {
  (key, offset) = @nearest_key(step, division)
  name = @spell(key % 12)
  if offset == 0 { name } else if offset > 0 { "{name}+{offset}" } else { "{name}{offset}" }
}

fn HomeKey.spell(self, key: AboveC) -> Str {
  claim is_name_of(result, key)

  // A white key is its plain letter, and a black one is spelled to suit the home key.
  spec home = @text()
  claim (result.size == 1) == (key is 0 | 2 | 4 | 5 | 7 | 9 | 11)
  claim if result.size == 2 {
    (result[1] == 'b')
      == if home == "C" { key is 3 | 8 | 10 } else { home == "F" or home.ends_with("b") }
  }

  @spelling.names[key]
}

// Reads a name as a musician would: a letter, which a sharp raises and a flat lowers.
spec fn is_name_of(name: Str, key: Int) -> Bool {
  match name.bytes {
    [letter] => is_white_key(letter, key)
    [letter, '#'] => is_white_key(letter, key - 1)
    [letter, 'b'] => is_white_key(letter, key + 1)
    else => false
  }
}

spec fn is_white_key(letter: u8, key: Int) -> Bool {
  [('C', 0), ('D', 2), ('E', 4), ('F', 5), ('G', 7), ('A', 9), ('B', 11)].has((Char(letter), key))
}

// Returns the semitones up from the C at or below step 0, and the cents from there.
fn HomeKey.nearest_key(self, step: Size, division: Division) -> (Int, Int) {
  // The key is within 50 cents of the note, and with the cents added it's within half a cent.
  spec pitch = 100 * @above_c * division + 1200 * step  // in cents from that C, times the division
  claim (pitch - 100 * result.0 * division).abs() <= 50 * division
  claim 2 * (pitch - (100 * result.0 + result.1) * division).abs() <= division

  // Of two keys that are as near, it's the higher.
  claim pitch - 100 * result.0 * division < 50 * division

  cents = (step * 2400 + division) / (2 * division)
  semitones = (step * 24 + division) / (2 * division)
  (@above_c + semitones, cents - semitones * 100)
}
