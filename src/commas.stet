// Finds commas as the short vectors of a lattice.
import sorted/numbers
import ./finds { Find, Finds, Id }
import ./lattice { Weighting }
import ./primes { Primes }
import ./ratio { Ratio }
import ./sweep { ExponentOverflow, Sweep }

// A rising interval, and the first weighting that found it.
pub data Comma { ratio: Ratio, cents: F64, weighting: Weighting }

// Anything from a semitone up is heard as a step, and not as a mistuning.
const widest_cents = 100.0

// A row of one weighting's basis.
type Row {
  id: Id,
  is_falling: Bool,  // The find is then its inverse.
  is_new: Bool,      // It wasn't in the last weighting's basis.
}

// Returns commas with the simplest first. It lists each one that's a row of the reduced basis at
// some weighting. A good comma can fall just outside every basis, as 81/80 does when 7 is among the
// primes, so it also lists a sum or difference of two rows if that's smaller than all before it.
pub fn sweep(primes: Primes, from: Weighting, to: Weighting) -> List<Comma> {
  wide = primes.widened(to)
  rank = primes.values.size
  var finds = Finds(rank, rank * (to - from + 2) / 2), rows = List<Row>(), reductions = Sweep(wide)
  rows.reserve_exact(rank * (to - from + 1))
  for weighting in from..=to {
    reductions.reduce(wide, weighting)
    if has_overflowing_pair(reductions.basis) { fail ExponentOverflow { weighting } }
    for i, ratio in reductions.basis {
      (id, is_falling) = finds.add(ratio, wide, turn(weighting, rank, i, 0))
      rows.push(Row { id, is_falling, is_new: finds.mark_as_row(id, weighting) })
    }
  }

  add_pairs(edit finds, rows, wide, from)
  worth_listing(finds.into_list(), wide)
}

// Numbers the candidates in the order that they come up. Each row is followed by its sum and its
// difference with each earlier row.
fn turn(weighting: Weighting, rank: Size, row: Size, after_row: Size) -> Size {
  (weighting * rank + row) * 2 * rank + after_row
}

fn weighting_of(find: Find, rank: Size) -> Weighting { find.first_turn / (2 * rank * rank) }

fn has_overflowing_pair(basis: [Ratio]) -> Bool {
  var all_bits = 0
  for ratio in basis {
    for exponent in ratio.exponents { all_bits |= exponent ^ (exponent >> 63) }
  }

  if all_bits < 1 << 61 { return false }
  any i, ratio in basis {
    basis[..i].any(other => {
      any k, exponent in ratio.exponents {
        i128(exponent.abs()) + other.exponents[k].abs() > Int.max_value()
      }
    })
  }
}

// A pair matters if it's a row at a later weighting, or if no row is both simpler and smaller. Few
// are either, and the rest are ruled out from what's known of the two rows, without being built.
fn add_pairs(edit finds: Finds, rows: [Row], primes: Primes, from: Weighting) {
  rank = primes.values.size
  frontier = Frontier(finds.list)
  terms = Terms(finds.list, primes)
  var basis = List<Summary>()
  for number in 0..rows.size / rank {
    basis.clear()
    for row in rows.chunk(number, rank) { basis.push(Summary(row, finds.list[row.id])) }
    for i, a in basis {
      first_turn = turn(from + number, rank, i, 1)
      for j, b in basis[..i] {
        if not (a.row.is_new | b.row.is_new) { continue }

        // The finds rise, so their sum is the rows' difference if just one of the rows falls.
        is_crossed = a.row.is_falling != b.row.is_falling
        (sum_turn, difference_turn) = (2 * j + Int(is_crossed), 2 * j + Int(not is_crossed))
        (sum_complexity, difference_complexity) = terms.least_complexities(a.row.id, b.row.id)
        doubt = (a.cents + b.cents) * 1e-15
        if not frontier.rules_out(a.cents + b.cents - doubt, sum_complexity)
            or finds.may_have_later(a.hash +% b.hash, first_turn + sum_turn) {
          finds.add_pair(a.row.id, 1, b.row.id, primes, first_turn + sum_turn)
        }

        if not frontier.rules_out((a.cents - b.cents).abs() - doubt, difference_complexity)
            or finds.may_have_later(a.hash -% b.hash, first_turn + difference_turn) {
          finds.add_pair(a.row.id, -1, b.row.id, primes, first_turn + difference_turn)
        }
      }
    }
  }
}

type Summary { row: Row, hash: Int, cents: F64 }

fn Summary.new(row: Row, find: Find) -> Summary {
  Summary { row, hash: find.hash, cents: find.cents }
}

const lanes = 8

// Each row's exponents times their logarithms, roughly, in blocks that fill a vector.
type Terms { blocks: List<[F32; lanes]>, blocks_per_row: Size, doubt: F32 }

fn Terms.new(rows: [Find], primes: Primes) -> Terms {
  blocks_per_row = primes.values.size.ceil_div(lanes)
  var blocks = List.filled(rows.size * blocks_per_row, [F32(0); lanes])
  for id, row in rows {
    for k, exponent in row.ratio.exponents {
      blocks[id * blocks_per_row + k / lanes][k % lanes] = F32(F64(exponent) * primes.float_logs[k])
    }
  }

  // A term is rounded twice, and then once more for each sum that it goes into.
  Terms { blocks, blocks_per_row, doubt: F32(blocks_per_row + 8) * F32.epsilon() }
}

// Lower bounds on the complexities of the sum and the difference of two rows.
inline fn Terms.least_complexities(self, id: Id, other: Id) -> (F64, F64) {
  var sums = [F32(0); lanes], differences = [F32(0); lanes]
  for block in 0..@blocks_per_row {
    a = @blocks[id * @blocks_per_row + block]
    b = @blocks[other * @blocks_per_row + block]
    for k in 0..lanes { sums[k] += (a[k] + b[k]).abs() }
    for k in 0..lanes { differences[k] += (a[k] - b[k]).abs() }
  }

  // Together they come to at least the sizes of all the terms.
  (sum, difference) = (total(sums), total(differences))
  error = (sum + difference) * @doubt
  (F64(sum - error), F64(difference - error))
}

inline fn total(terms: [F32; lanes]) -> F32 {
  var half = [F32(0); 4]
  for k in 0..4 { half[k] = terms[k] + terms[k + 4] }
  (half[0] + half[2]) + (half[1] + half[3])
}

// For each band of sizes, from the widest comma down, the complexity of the simplest row that's in
// a smaller band.
type Frontier { simplest_below: List<F64> }

// Each halving of the size is four bands.
fn band(cents: F64) -> Int { Int(widest_cents.bits() >> 50) - Int(cents.bits() >> 50) }

fn Frontier.new(rows: [Find]) -> Frontier {
  var simplest_below = List<F64>()
  for row in rows {
    above = band(row.cents) - 1
    if above < 0 { continue }
    simplest_below.grow_to(above + 1, F64.infinity())
    simplest_below[above] = min(simplest_below[above], row.complexity)
  }

  for i in reverse 1..simplest_below.size {
    simplest_below[i - 1] = min(simplest_below[i - 1], simplest_below[i])
  }

  Frontier { simplest_below }
}

// Returns true if a pair that's at least this large and this complex can't be listed, and can't
// keep another off the list unless a row does too.
inline fn Frontier.rules_out(self, cents: F64, complexity: F64) -> Bool {
  cents >= widest_cents
    or (cents > 0.0
      and @simplest_below.get(band(cents)) is some(simplest)
      and simplest < complexity)
}

fn worth_listing(take finds: List<Find>, primes: Primes) -> List<Comma> {
  var listed = simplest_first(finds, primes), smallest: u64? = none
  listed.retain(position => {
    find = finds[Int(position)]
    if find.cents >= widest_cents { return false }
    if smallest is some(other) and is_smaller(finds[Int(other)], find, primes) {
      return find.is_row()
    }

    smallest = position
    true
  })

  listed.map(position => {
    edit find = finds[Int(position)]
    ratio = Ratio { exponents: find.ratio.exponents.take() }
    Comma { ratio, cents: find.cents, weighting: weighting_of(find, primes.values.size) }
  })
}

inline fn is_smaller(a: Find, b: Find, primes: Primes) -> Bool {
  if (a.cents - b.cents).abs() > a.cents * 1e-15 { return a.cents < b.cents }
  a.ratio.is_smaller(b.ratio, primes)
}

// Returns the positions of the finds. They're sorted by the leading bits of their complexities, and
// then exactly wherever those are too close to tell. Of two that are as simple, the smaller leads.
fn simplest_first(finds: [Find], primes: Primes) -> List<u64> {
  position_mask = (u64(1) << u64(finds.size).bit_width()) - 1
  var keys = List.filled_by(finds.size, i => (finds[i].complexity.bits() & ~position_mask) | u64(i))
  numbers.sort_u64s(edit keys)

  // How far a key can be off. Its float has a rounding for each prime, and a few within each term.
  doubt = position_mask + u64(primes.values.size) + 8
  var start = 0
  for end in 1..=keys.size {
    if end < keys.size and keys[end] - keys[end - 1] <= 2 * doubt { continue }
    for edit key in keys[start..end] { key &= position_mask }
    if end - start > 1 {
      keys[start..end].sort_with((position, other) => {
        (a, b) = (finds[Int(position)], finds[Int(other)])
        a.ratio.is_simpler(b.ratio, primes)
          or (not b.ratio.is_simpler(a.ratio, primes) and is_smaller(a, b, primes))
      })
    }

    start = end
  }

  keys
}
