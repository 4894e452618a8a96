expect HomeKey.c.note_name(7, 12) == "G"
expect HomeKey.c.note_name(10, 31) == "E-13"
expect HomeKey.c.note_name(1, 31) == "C+39"
expect HomeKey.c.note_name(30, 31) == "C-39"
expect HomeKey.c.note_name(80, 113) == "Ab+50"  // 849.56 cents

fn names(home: HomeKey, steps: [Size], division: Division) -> Text {
  steps.map(step => home.note_name(step, division)).join(" ")
}

test "names move up with the key, and keep their cents" {
  expect names(:c, [0, 10, 18], 31) == "C E-13 G-3"
  expect names(:d, [0, 10, 18], 31) == "D F#-13 A-3"
  expect names(:b, [0, 1, 10, 30], 31) == "B B+39 D#-13 B-39"
}

test "the black keys are spelled to suit the key" {
  octave = List.filled_by(12, step => Size(step))
  expect names(:c, octave, 12) == "C C# D Eb E F F# G Ab A Bb B"
  expect names(:f, octave, 12) == "F Gb G Ab A Bb B C Db D Eb E"
  expect names(:g_flat, octave, 12) == "Gb G Ab A Bb B C Db D Eb E F"
  expect names(:f_sharp, octave, 12) == "F# G G# A A# B C C# D D# E F"
}

test "a note that's halfway between two piano keys is named after the higher" {
  expect names(:a_sharp, [1, 3, 23], 24) == "B-50 C-50 A#-50"
}
