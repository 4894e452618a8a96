// Puts a chord on each root of a pump, and plays it in a tuning.
//
// Each chord shares a pure note with the next. Singers who hold those notes and tune the rest
// purely have no way to correct their drift, so the loop only closes where the comma is erased.
part proofs/harmony

import ./primes { Primes }
import ./pump { Move, Pump, leads }
import ./ratio { Ratio }
import ./tuning { Tuning, tempered, tempered_by_first }

// Three intervals above a root. A major triad is the harmonics 1, a and b, such as 1/1 3/2 5/4. Its
// minor is the mirror image, 1, a and a/b, such as 1/1 3/2 6/5.
pub type Triad = [Ratio; 3]

pub data ChordLoop {
  triads: List<Triad>,     // One for each of the pump's roots. The last is the first again.
  root_steps: List<i128>,  // Each root's steps above the start, with octaves counted.
  scale: List<Size>,       // The steps that the chords use, in rising order.
}

// Returns true if some note of one chord is the same pure note as one of the other, octaves aside.
pub spec fn share_a_note(root: Ratio, triad: Triad, next_root: Ratio, next_triad: Triad) -> Bool {
  any i in 0..3 {
    any j in 0..3 {
      is_same_note(root.exponents, triad[i].exponents, next_root.exponents, next_triad[j].exponents)
    }
  }
}

pub spec fn is_same_note(
  root: [Int],
  interval: [Int],
  next_root: [Int],
  next_interval: [Int],
) -> Bool {
  root.size == next_root.size
    and root.size <= min(interval.size, next_interval.size)
    and every prime in 1..root.size {
      root[prime] + interval[prime] == next_root[prime] + next_interval[prime]
    }
}

pub fn arrange(pump: Pump, primes: Primes, tuning: Tuning) -> ChordLoop {
  require tuning.erases(pump.comma()), pump.comma().exponents.size == primes.values.size

  // In its tuning, the loop ends on the very step that it starts on.
  claim result.root_steps.size == pump.roots.size
  claim every k, root in pump.roots {
    result.root_steps[k] == tempered(tuning.prime_steps, root.exponents)
  }

  claim result.root_steps[0] == 0 and result.root_steps[pump.moves.size] == 0

  // The last chord is the first, and each shares a pure note with the next.
  claim result.triads.size == pump.roots.size
  claim result.triads[pump.moves.size] == result.triads[0]
  claim played(pump.comma(), result.triads[pump.moves.size], tuning)
    == played(pump.roots[0], result.triads[0], tuning)
  claim every k in 0..pump.moves.size {
    share_a_note(pump.roots[k], result.triads[k], pump.roots[k + 1], result.triads[k + 1])
  }

  var triads = List.filled_by(pump.moves.size, k => major_triad(pump, k, primes))
  prove every k in 0..triads.size { holds_a_note(triads, pump, k) } by {
    harmonic_is_held(
      pump.moves[k],
      pump.roots[k],
      triads[k],
      pump.roots[k + 1],
      triads[after(k, triads.size)],
    )
  }

  scale = shrink_scale(edit triads, pump, tuning)
  triads.push(triads[0])
  ChordLoop { triads, root_steps: pump.roots.map(root => tuning.steps(root)), scale }
}

// After a move by a/b, harmonic a of the old root is harmonic b of the new one. So a chord takes
// the harmonic that it's handed and the one that it hands on, and fills up with the lowest odd
// primes.
fn major_triad(pump: Pump, k: Size, primes: Primes) -> Triad {
  proved require k < pump.moves.size and pump.roots[0].exponents.size == primes.values.size
  claim has_harmonic(result, pump.moves[k].up, primes.values.size)
  claim has_harmonic(result, pump.moves[before(k, pump.moves.size)].down, primes.values.size)

  arrival = pump.moves[before(k, pump.moves.size)]
  var odd = List<Size>()
  for prime in [arrival.down, pump.moves[k].up, 1, 2] {
    if 0 < prime < primes.values.size and odd.size < 2 { odd.push_unique(prime) }
  }

  odd.sort()
  lower = Ratio.of_prime(primes, odd[0])

  // With only one odd prime, its square is the third note, as in a suspended chord.
  upper = if odd.size == 2 { Ratio.of_prime(primes, odd[1]) } else { lower.times(lower) }
  [Ratio.unison(primes), lower, upper]
}

// A chord's neighbors, in a loop of this many.
fn before(k: Size, count: Size) -> Size {
  if k == 0 { max(count - 1, 0) } else { k - 1 }
}

fn after(k: Size, count: Size) -> Size {
  if k >= count - 1 { 0 } else { k + 1 }
}

fn minor_of(major: Triad) -> Triad { [major[0], major[1], major[1].over(major[2])] }

// Turns a chord minor wherever that saves a note, and leaves it tied to both of its neighbors.
// Returns the notes that are then in use.
fn shrink_scale(edit triads: [Triad], pump: Pump, tuning: Tuning) -> List<Size> {
  proved require triads.size == pump.moves.size
  proved require every k in 0..triads.size { holds_a_note(triads, pump, k) }
  claim every k in 0..triads.size { holds_a_note(triads, pump, k) }

  var uses = List.filled(tuning.division, 0)
  for k, triad in triads {
    for note in notes(pump.roots[k], triad, tuning) { uses[note] += 1 }
  }

  for k in 0..triads.size {
    major = copy triads[k]
    triads[k] = minor_of(major)
    major_note = notes(pump.roots[k], major, tuning)[2]
    minor_note = notes(pump.roots[k], triads[k], tuning)[2]
    saves_a_note = uses[major_note] == 1 and uses[minor_note] > 0 and minor_note != major_note
    previous = before(k, triads.size)
    if saves_a_note and is_tied(triads, pump, previous) and is_tied(triads, pump, k) {
      uses[major_note] -= 1
      uses[minor_note] += 1
    } else {
      triads[k] = major
    }
  }

  List.filled_by(uses.size, note => Size(note)).filter(note => uses[note] > 0)
}

// Returns true if chord k shares a pure note with the next, octaves aside.
fn is_tied(triads: [Triad], pump: Pump, k: Size) -> Bool {
  proved require k < triads.size and triads.size == pump.moves.size
  claim if result { holds_a_note(triads, pump, k) }

  next = triads[after(k, triads.size)].map(interval => pump.roots[k + 1].times(interval))
  triads[k].any(interval => {
    held = pump.roots[k].times(interval)
    next.any(note => note.exponents[1..] == held.exponents[1..])
  })
}

// The steps within the octave that a chord is played on, in the order of the intervals.
pub fn notes(root: Ratio, intervals: [Ratio], tuning: Tuning) -> List<Size> {
  claim result == played(root, intervals, tuning)

  intervals.map(interval => {
    note = root.times(interval)
    step = tuning.note(note)
    proof steps_add(
      tuning.prime_steps, root.exponents, interval.exponents, note.exponents, note.exponents.size,
    )
    step
  })
}

pub spec fn played(root: Ratio, intervals: [Ratio], tuning: Tuning) -> [Int] {
  root_steps = tempered(tuning.prime_steps, root.exponents)
  intervals.map(interval => {
    (root_steps + tempered(tuning.prime_steps, interval.exponents)).floor_mod(tuning.division)
  })
}
