// The sums and differences of two rows of a basis, and how most of them are ruled out.
import ./finds { Find, Finds, Id, cents_doubt, turn }
import ./lattice { Weighting }
import ./listing { widest_cents }
import ./primes { Primes }
import ./ratio { Ratio }

// A row of one weighting's basis.
pub data Row {
  id: Id,
  is_falling: Bool,  // The find is then its inverse.
  is_new: Bool,      // It wasn't in the last weighting's basis.
}

// Two exponents up to this size always have a sum and a difference that fit in 64 bits.
const safe_exponent = 1 << 61

// Returns true if the sum or the difference of two rows has an exponent that doesn't fit.
pub fn any_overflows(basis: [Ratio]) -> Bool {
  // Flipping a negative exponent's bits gives its size less one, so this bounds them all at once.
  var all_bits = 0
  for ratio in basis {
    for exponent in ratio.exponents { all_bits |= exponent ^ (exponent >> 63) }
  }

  if all_bits < safe_exponent { return false }
  any i, ratio in basis {
    basis[..i].any(other => {
      any k, exponent in ratio.exponents {
        i128(exponent.abs()) + other.exponents[k].abs() > Int.max_value()
      }
    })
  }
}

// Adds the pairs that matter to the finds. `rows` has each weighting's basis in turn.
//
// A pair matters if it's a row at a later weighting, or if no row is both simpler and smaller. Few
// are either, and the rest are ruled out from what's known of the two rows, without being built.
pub fn add(edit finds: Finds, rows: [Row], primes: Primes, from: Weighting) {
  rank = primes.values.size
  frontier = Frontier(finds.list)
  terms = Terms(finds.list, primes)
  var basis = List<Summary>()
  for number in 0..rows.size / rank {
    basis.clear()
    for row in rows.chunk(number, rank) { basis.push(Summary(row, finds.list[row.id])) }
    for i, a in basis {
      first_turn = turn(from + number, rank, i, 1)
      for j, b in basis[..i] {
        if not (a.row.is_new | b.row.is_new) { continue }

        // The finds rise, so their sum is the rows' difference if just one of the rows falls.
        is_crossed = a.row.is_falling != b.row.is_falling
        (sum_turn, difference_turn) = (2 * j + Int(is_crossed), 2 * j + Int(not is_crossed))
        (sum_complexity, difference_complexity) = terms.least_complexities(a.row.id, b.row.id)
        doubt = (a.cents + b.cents) * cents_doubt
        if not frontier.rules_out(a.cents + b.cents - doubt, sum_complexity)
            or finds.may_have_later(a.hash +% b.hash, first_turn + sum_turn) {
          finds.add_pair(a.row.id, 1, b.row.id, primes, first_turn + sum_turn)
        }

        if not frontier.rules_out((a.cents - b.cents).abs() - doubt, difference_complexity)
            or finds.may_have_later(a.hash -% b.hash, first_turn + difference_turn) {
          finds.add_pair(a.row.id, -1, b.row.id, primes, first_turn + difference_turn)
        }
      }
    }
  }
}

// What the loop over pairs needs of a row, so that it doesn't have to look up the find each time.
type Summary { row: Row, hash: Int, cents: F64 }

fn Summary.new(row: Row, find: Find) -> Summary {
  Summary { row, hash: find.hash, cents: find.cents }
}

const lanes = 8

// Each row's exponents times their logarithms, roughly, in blocks that fill a vector.
type Terms { blocks: List<[F32; lanes]>, blocks_per_row: Size, doubt: F32 }

fn Terms.new(rows: [Find], primes: Primes) -> Terms {
  blocks_per_row = primes.values.size.ceil_div(lanes)
  var blocks = List.filled(rows.size * blocks_per_row, [F32(0); lanes])
  for id, row in rows {
    for k, exponent in row.ratio.exponents {
      blocks[id * blocks_per_row + k / lanes][k % lanes] = F32(F64(exponent) * primes.float_logs[k])
    }
  }

  // A term is rounded twice, and then once more for each sum that it goes into.
  Terms { blocks, blocks_per_row, doubt: F32(blocks_per_row + 8) * F32.epsilon() }
}

// Lower bounds on the complexities of the sum and the difference of two rows.
inline fn Terms.least_complexities(self, id: Id, other: Id) -> (F64, F64) {
  var sums = [F32(0); lanes], differences = [F32(0); lanes]
  for block in 0..@blocks_per_row {
    a = @blocks[id * @blocks_per_row + block]
    b = @blocks[other * @blocks_per_row + block]
    for k in 0..lanes { sums[k] += (a[k] + b[k]).abs() }
    for k in 0..lanes { differences[k] += (a[k] - b[k]).abs() }
  }

  // Together they come to at least the sizes of all the terms.
  (sum, difference) = (total(sums), total(differences))
  error = (sum + difference) * @doubt
  (F64(sum - error), F64(difference - error))
}

inline fn total(terms: [F32; lanes]) -> F32 {
  var half = [F32(0); 4]
  for k in 0..4 { half[k] = terms[k] + terms[k + 4] }
  (half[0] + half[2]) + (half[1] + half[3])
}

// For each band of sizes, from the widest comma down, the complexity of the simplest row that's in
// a smaller band.
type Frontier { simplest_below: List<F64> }

// A positive float's bits rise with its value. Its exponent and the first 2 of its 52 fraction bits
// make its band, so each halving of the size is four bands.
const bits_below_band = 52 - 2

fn band(cents: F64) -> Int {
  Int(widest_cents.bits() >> bits_below_band) - Int(cents.bits() >> bits_below_band)
}

fn Frontier.new(rows: [Find]) -> Frontier {
  var simplest_below = List<F64>()
  for row in rows {
    above = band(row.cents) - 1
    if above < 0 { continue }
    simplest_below.grow_to(above + 1, F64.infinity())
    simplest_below[above] = min(simplest_below[above], row.complexity)
  }

  for i in reverse 1..simplest_below.size {
    simplest_below[i - 1] = min(simplest_below[i - 1], simplest_below[i])
  }

  Frontier { simplest_below }
}

// Returns true if a pair that's at least this large and this complex can't be listed, and can't
// keep another off the list unless a row does too.
inline fn Frontier.rules_out(self, cents: F64, complexity: F64) -> Bool {
  cents >= widest_cents
    or (cents > 0.0
      and @simplest_below.get(band(cents)) is some(simplest)
      and simplest < complexity)
}
