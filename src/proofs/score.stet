part of score

// Returns true if `placed` is the root times the interval, octaves aside, and the tuning plays it
// in the octave from step 0.
spec fn is_placed(placed: [Int], root: [Int], interval: [Int], tuning: Tuning) -> Bool {
  placed.size == root.size == tuning.prime_steps.size
    and root.size <= interval.size
    and 0 <= tempered(tuning.prime_steps, placed) < tuning.division
    and every prime in 1..root.size { placed[prime] == root[prime] + interval[prime] }
}

spec fn is_voicing(chord: Chord, root: Ratio, triad: Triad, tuning: Tuning) -> Bool {
  every i in 1..4 {
    is_placed(chord[i].exponents, root.exponents, triad[i - 1].exponents, tuning)
  }
}

// Returns true if some note of the chord is exactly one of the next, once that has drifted so far.
spec fn holds_into(chord: Chord, next: Chord, comma: Ratio, times: Int) -> Bool {
  any i in 1..4 {
    any j in 1..4 {
      is_moved(chord[i].exponents, next[j].exponents, comma.exponents, times)
    }
  }
}

proof fn octaves_add(prime_steps: [Int], note: [Int], moved: [Int], count: Int) {
  require 1 <= count <= min(prime_steps.size, min(note.size, moved.size))
  require every prime in 1..count { moved[prime] == note[prime] }
  claim tempered_by_first(prime_steps, moved, count)
    == tempered_by_first(prime_steps, note, count) + (moved[0] - note[0]) * prime_steps[0]

  if count > 1 { octaves_add(prime_steps, note, moved, count - 1) }
}

// Two notes that are the same but for octaves, and are tuned into one octave, are the very same.
proof fn one_octave_fits(tuning: Tuning, note: [Int], next: [Int], comma: [Int], times: Int) {
  require note.size >= 1, note.size == next.size == comma.size == tuning.prime_steps.size
  require tuning.prime_steps[0] == tuning.division
  require times == 0 or (times == 1 and tempered(tuning.prime_steps, comma) == 0)
  require 0 <= tempered(tuning.prime_steps, note) < tuning.division
  require 0 <= tempered(tuning.prime_steps, next) < tuning.division
  require every prime in 1..note.size { note[prime] == next[prime] + times * comma[prime] }
  claim is_moved(note, next, comma, times)

  if times == 0 {
    octaves_add(tuning.prime_steps, next, note, note.size)
  } else {
    moved = range_list(0, note.size).map(prime => next[prime] + comma[prime])
    harmony.steps_add(tuning.prime_steps, next, comma, moved, note.size)
    octaves_add(tuning.prime_steps, moved, note, note.size)
  }
}

// After the last chord comes the first, a comma away.
proof fn shared_note_is_held(
  chord: Chord,
  next: Chord,
  pump: Pump,
  k: Int,
  triad: Triad,
  next_triad: Triad,
  tuning: Tuning,
) {
  require 0 <= k < pump.moves.size

  spec times = Int(k + 1 == pump.moves.size)
  spec comma = pump.comma().exponents

  require tuning.prime_steps.size >= 1 and tuning.prime_steps[0] == tuning.division
  require tempered(tuning.prime_steps, comma) == 0
  require is_voicing(chord, pump.roots[k], triad, tuning)
  require is_voicing(next, pump.roots[if times == 1 { 0 } else { k + 1 }], next_triad, tuning)
  require harmony.share_a_note(pump.roots[k], triad, pump.roots[k + 1], next_triad)

  claim holds_into(chord, next, pump.comma(), times)

  spec from = pump.roots[k].exponents
  spec to = pump.roots[k + 1].exponents
  prove every i in 0..3 {
    every j in 0..3 {
      if harmony.is_same_note(from, triad[i].exponents, to, next_triad[j].exponents) {
        is_moved(chord[i + 1].exponents, next[j + 1].exponents, comma, times)
      }
    }
  } by {
    one_octave_fits(tuning, chord[i + 1].exponents, next[j + 1].exponents, comma, times)
  }
}

// Two chords that hold a note the first time around hold it every time.
proof fn drift_keeps_a_note(
  chord: Chord,
  next: Chord,
  moved: Chord,
  moved_next: Chord,
  comma: Ratio,
  times: Int,
  more: Int,
) {
  require 0 <= more <= 1, holds_into(chord, next, comma, more)
  require every i in 0..4 {
    is_moved(moved[i].exponents, chord[i].exponents, comma.exponents, times)
  }

  require every i in 0..4 {
    is_moved(moved_next[i].exponents, next[i].exponents, comma.exponents, times + more)
  }

  claim any i in 1..4 {
    any j in 1..4 { moved[i].exponents == moved_next[j].exponents }
  }
}
