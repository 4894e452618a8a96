// A comma pump is a loop of chord roots whose movements add up to a comma.
import ./primes { Primes }
import ./ratio { Ratio }

// A root moves by one prime over another, octaves aside. Both are positions among the Primes, and
// position 0 is the octave, so over 2, 3 and 5 a fifth is { up: 1, down: 0 }.
pub data Move { up: Size, down: Size }

// moves[k] leads from roots[k] to roots[k + 1]. The first root is 1/1 and the last is the comma,
// which is the first chord again in any tuning that erases it.
pub type Pump { pub readonly moves: List<Move>, pub readonly roots: List<Ratio> }
  claim @roots.size == @moves.size + 1
  claim every exponent in @roots[0].exponents { exponent == 0 }
  claim @moves.size >= 1
    and every root in @roots { root.exponents.size == @roots[0].exponents.size }
  claim every k, move in @moves {
    max(move.up, move.down) < @roots[0].exponents.size
      and leads(move, @roots[k].exponents, @roots[k + 1].exponents)
  }

// No machine could build a longer pump, since a list holds at most 2^48 roots.
pub const most_moves = (1 << 48) - 1

pub fn Pump.comma(self) -> read Ratio { @roots[@moves.size] }

// Returns true if the move leads from one root to the other, octaves aside.
pub spec fn leads(move: Move, from: [Int], to: [Int]) -> Bool {
  from.size == to.size and every prime in 1..to.size {
    to[prime] == from[prime] + Int(prime == move.up) - Int(prime == move.down)
  }
}

// Each move supplies one odd prime above and one below, so the side that has more sets the count.
pub spec fn fewest_moves(comma: Ratio) -> Int {
  odd = comma.exponents[min(1, comma.exponents.size)..]
  max(odd.sum(exponent => max(exponent, 0)), odd.sum(exponent => max(-exponent, 0)))
}

// How many moves the comma's pump has, without building it.
pub fn Pump.length_for(comma: Ratio) -> i128 {
  claim result == fewest_moves(comma)

  odd = comma.exponents[1..]
  var above = i128(0), below = i128(0)
  for exponent in odd {
    if exponent > 0 { above += exponent } else { below -= exponent }
  }

  max(above, below)
}

// Builds a pump with as few moves as there can be. The comma needs an odd prime in it.
pub fn Pump.new(comma: Ratio, primes: Primes) -> Pump {
  require comma.exponents.size == primes.values.size
  require any prime in 1..comma.exponents.size { comma.exponents[prime] != 0 }

  // In pure intervals, it goes from its start to exactly the comma.
  claim result.roots[result.moves.size] == comma

  // It's as long as `length_for` says, which is what --max-chords goes by.
  claim result.moves.size == fewest_moves(comma)

  // The moves add up to the comma, octaves aside.
  claim every prime in 1..comma.exponents.size {
    result.moves.count(move => move.up == prime) - result.moves.count(move => move.down == prime)
      == comma.exponents[prime]
  }

  // Each move has one prime above and one below, so octaves make up whichever side has fewer.
  var goal = comma.exponents
  goal[0] = -comma.exponents[1..].sum()

  var moves = List<Move>(), roots: List<Ratio> = [Ratio.unison(primes)]
  var reached = List.filled(goal.size, 0)
  while reached != goal {
    // Octaves aside, `reached` is both the latest root and the sum of the moves so far.
    invariant every prime in 1..goal.size { roots[moves.size].exponents[prime] == reached[prime] }
    invariant every prime in 1..goal.size {
      moves.count(move => move.up == prime) - moves.count(move => move.down == prime)
        == reached[prime]
    }

    // No move undoes another, so each adds one prime above.
    invariant every prime, count in reached { count == 0 or count.sign() == goal[prime].sign() }
    invariant moves.size == reached.sum(exponent => max(exponent, 0))

    move = Move { up: most_overdue(reached, goal, 1), down: most_overdue(reached, goal, -1) }
    reached[move.up] += 1
    reached[move.down] -= 1
    moves.push(move)
    roots.push(
      if reached == goal { comma } else { Ratio { exponents: copy reached }.within_octave(primes) }
    )
  }

  Pump { moves, roots }
}

// Of the primes whose goal has this sign, returns the one whose next use is due soonest if each
// one's uses are spread evenly over the loop. That varies the moves, and keeps the roots near a
// straight line, so that they need few notes.
fn most_overdue(reached: [Int], goal: [Int], sign: Int) -> Size {
  claim result < goal.size and goal[result].sign() == sign

  var best: Size? = none, soonest = F64.infinity()
  for prime, exponent in goal {
    if exponent.sign() != sign or reached[prime] == exponent { continue }
    due = (F64(reached[prime]).abs() + 0.5) / F64(exponent).abs()
    if due < soonest { (best, soonest) = (prime, due) }
  }

  best else panic("the goal adds up to zero, so both signs run out together")
}
