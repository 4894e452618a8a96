// A loop as it's heard: each note in its octave, one chord a second, time after time around.
part proofs/score

import ./harmony { Triad, played }
import ./primes { Primes }
import ./pump { Pump }
import ./ratio { Ratio }
import ./tuning { Tuning, tempered, tempered_by_first }

// How many times a loop is played around.
pub type Times = Int where 1 <= it <= 100

// The bass, and then the triad. Each is a pure interval from step 0.
pub type Chord = [Ratio; 4]

pub type Score {
  pub readonly comma: Ratio,
  pub readonly tuning: Tuning,
  pub readonly scale: List<Size>,
  chords: List<Chord>,  // The first time around.
  times: Times,
}
  claim @chords.size >= 1
    and every k in 0..@chords.size - 1 { holds_into(@chords[k], @chords[k + 1], @comma, 0) }
  claim holds_into(@chords[@chords.size - 1], @chords[0], @comma, 1)

pub fn Score.new(pump: Pump, primes: Primes, tuning: Tuning, times: Times) -> Score {
  require tuning.prime_steps[0] == tuning.division

  // It has the scale and the chords that are printed.
  spec printed = harmony.arrange(pump, primes, tuning)
  claim result.comma == pump.comma() and result.scale == printed.scale and result.times == times
  claim identical(result.tuning, tuning)
  claim result.chords.size == pump.moves.size
    and every k, chord in result.chords { plays(chord, pump.roots[k], printed.triads[k], tuning) }

  arranged = harmony.arrange(pump, primes, tuning)
  chords = List.filled_by(pump.moves.size, k => voiced(pump.roots[k], arranged.triads[k], tuning))
  prove every k in 0..chords.size - 1 { holds_into(chords[k], chords[k + 1], pump.comma(), 0) } by {
    shared_note_is_held(
      chords[k],
      chords[k + 1],
      pump,
      k,
      arranged.triads[k],
      arranged.triads[k + 1],
      tuning,
    )
  }

  spec last = chords.size - 1
  proof shared_note_is_held(
    chords[last],
    chords[0],
    pump,
    last,
    arranged.triads[last],
    arranged.triads[0],
    tuning,
  )
  Score { comma: pump.comma(), tuning, scale: arranged.scale, chords, times }
}

// Returns true if the tuning plays the chord on the triad's steps, above its root an octave lower.
spec fn plays(chord: Chord, root: Ratio, triad: Triad, tuning: Tuning) -> Bool {
  tempered(tuning.prime_steps, chord[0].exponents)
      == tempered(tuning.prime_steps, root.exponents).floor_mod(tuning.division) - tuning.division
    and every i in 1..4 {
      tempered(tuning.prime_steps, chord[i].exponents) == played(root, triad, tuning)[i - 1]
    }
}

fn voiced(root: Ratio, triad: Triad, tuning: Tuning) -> Chord {
  proved require tuning.prime_steps.size >= 1 and tuning.prime_steps[0] == tuning.division
  claim plays(result, root, triad, tuning) and is_voicing(result, root, triad, tuning)

  [
    in_octave(root, -1, tuning),
    above_step_0(root, triad[0], tuning),
    above_step_0(root, triad[1], tuning),
    above_step_0(root, triad[2], tuning),
  ]
}

fn above_step_0(root: Ratio, interval: Ratio, tuning: Tuning) -> Ratio {
  proved require tuning.prime_steps.size >= 1 and tuning.prime_steps[0] == tuning.division
  claim is_placed(result.exponents, root.exponents, interval.exponents, tuning)
  claim tempered(tuning.prime_steps, result.exponents) == played(root, [interval], tuning)[0]

  note = root.times(interval)
  placed = in_octave(note, 0, tuning)
  proof harmony.steps_add(
    tuning.prime_steps, root.exponents, interval.exponents, note.exponents, note.exponents.size,
  )
  placed
}

// Moves a pure note by octaves, until the tuning plays it in this one. Step 0 starts octave 0.
fn in_octave(note: Ratio, octave: Int, tuning: Tuning) -> Ratio {
  proved require tuning.prime_steps.size >= 1 and tuning.prime_steps[0] == tuning.division
  claim result.exponents.size == note.exponents.size == tuning.prime_steps.size
  claim every prime in 1..note.exponents.size { result.exponents[prime] == note.exponents[prime] }
  claim tempered(tuning.prime_steps, result.exponents)
    == octave * tuning.division
      + tempered(tuning.prime_steps, note.exponents).floor_mod(tuning.division)

  var exponents = note.exponents
  exponents[0] += octave - Int(tuning.steps(note).floor_div(tuning.division))
  proof octaves_add(tuning.prime_steps, note.exponents, exponents, exponents.size)
  Ratio { exponents }
}

// The last second is the first chord once more.
pub fn Score.seconds(self) -> Size { @times * @chords.size + 1 }

// The chord at this second, in steps from step 0.
pub fn Score.tuned_chord(self, second: Size) -> [i128; 4] {
  claim every i, note in @chords[second % @chords.size] {
    result[i] == tempered(@tuning.prime_steps, note.exponents)
  }

  [bass, a, b, c] = @chords[second % @chords.size]
  [@tuning.steps(bass), @tuning.steps(a), @tuning.steps(b), @tuning.steps(c)]
}

// The same chord in pure intervals, which drift by the comma each time around.
pub fn Score.pure_chord(self, second: Size) -> Chord {
  claim every i, note in @chords[second % @chords.size] {
    is_moved(result[i].exponents, note.exponents, @comma.exponents, second / @chords.size)
  }

  drift = @comma.to_the(second / @chords.size)
  [bass, a, b, c] = @chords[second % @chords.size]
  [bass.times(drift), a.times(drift), b.times(drift), c.times(drift)]
}

// Returns true if `moved` is exactly the note times this many commas.
spec fn is_moved(moved: [Int], note: [Int], comma: [Int], times: Int) -> Bool {
  moved.size == note.size <= comma.size
    and every prime in 0..note.size { moved[prime] == note[prime] + times * comma[prime] }
}

// These three compare one second with another, and are only here for their claims.
pub fn tuned_loop_ends_where_it_began(score: Score) -> Bool {
  claim result

  last = score.seconds() - 1
  score.tuned_chord(last) == score.tuned_chord(0)
}

pub fn pure_loop_moves_by_the_comma(score: Score, second: Size) -> ProofOnly<Bool> {
  claim result

  (chord, again) = (score.pure_chord(second), score.pure_chord(second + score.chords.size))
  proof_only(
    every i in 0..4 {
      is_moved(again[i].exponents, chord[i].exponents, score.comma.exponents, 1)
    }
  )
}

pub fn pure_chord_holds_a_note(score: Score, second: Size) -> ProofOnly<Bool> {
  claim result

  (chord, next) = (score.pure_chord(second), score.pure_chord(second + 1))
  spec length = score.chords.size
  proof drift_keeps_a_note(
    score.chords[second % length],
    score.chords[(second + 1) % length],
    chord,
    next,
    score.comma,
    second / length,
    Int(second % length == length - 1),
  )
  proof_only(
    any i in 1..4 {
      any j in 1..4 { chord[i].exponents == next[j].exponents }
    }
  )
}
