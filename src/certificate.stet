// An exact check of a lattice reduction. It works from the bases alone, and by another method than
// the reducer's, so that a slip in one doesn't hide in the other.
part proofs/certificate

import big { Integer }
import ./basis { gram, width_of }
import ./matrix { Matrix, Vector, row_values }

// A reduced basis, and the whole-number combinations of the original rows that make its rows.
pub data Reduction { basis: Matrix, transform: Matrix }

pub fn is_valid(original: [Vector], reduction: Reduction) -> Bool {
  claim if result { basis.is_reduced(row_values(reduction.basis)) }

  spans_same_lattice(original, reduction) and is_reduced(reduction.basis)
}

// A square transform of whole numbers keeps the new rows inside the original lattice. If they also
// enclose the same volume, and it isn't zero, the transform's determinant is 1 or -1. Its inverse
// is then whole too, so no point of the lattice was lost.
fn spans_same_lattice(original: [Vector], reduction: Reduction) -> Bool {
  size = original.size
  transform = reduction.transform
  if transform.size != size or transform.any(row => row.size != size) { return false }
  if matrix.product(transform, original) != reduction.basis { return false }

  before = squared_volume(original) else return false
  squared_volume(reduction.basis) == before
}

// Checks the LLL conditions for delta = 99/100, with their denominators multiplied out.
fn is_reduced(rows: [Vector]) -> Bool {
  claim result == basis.is_reduced(row_values(rows))

  var minors = Minors(rows)
  for k in 0..rows.size {
    invariant minors.done == k and minors.known.rows == row_values(rows)

    if not minors.is_next_reduced() { return false }
    minors.eliminate()
  }

  true
}

// Returns none if the rows are linearly dependent.
fn squared_volume(rows: [Vector]) -> Integer? {
  var minors = Minors(rows)
  for k in 0..rows.size {
    if minors.entries[k][k].sign() <= 0 { return none }
    minors.eliminate()
  }

  minors.last_pivot
}

// The lower triangle of a Gram matrix, partway through Bareiss's fraction-free elimination. Once k
// rows are done, entry [k][k] is the squared volume of rows 0 to k, and [i][k] is mu(i, k) times
// that.
type Minors { entries: Matrix, done: Size, last_pivot: Integer, known: ProofOnly<Known> }
  claim @last_pivot.value() > 0 and is_triangle(@entries, @known.rows.size)
  claim basis.has_width(@known.rows, width_of(@known.rows))
  claim are_scaled(@entries, @known.rows, @done, @known.scale)

fn Minors.new(rows: [Vector]) -> Minors {
  require every row in rows { row.size == rows[0].size }
  claim result.done == 0 and result.known.rows == row_values(rows)

  entries = List.filled_by(rows.size, i => List.filled_by(i + 1, j => matrix.dot(rows[i], rows[j])))
  Minors {
    entries,
    done: 0,
    last_pivot: matrix.one(),
    known: proof_only(Known { rows: row_values(rows), scale: 1 }),
  }
}

// Returns true if the conditions hold for the next row to be taken out.
fn Minors.is_next_reduced(self) -> Bool {
  require @done < @entries.size
  claim result == basis.is_reduced_at(@known.rows, @done)

  k = @done
  pivot = @entries[k][k]
  proof conditions_ignore_scale(@entries, @known.rows, k, @known.scale)
  if pivot.sign() <= 0 { return false }

  // The size condition: |mu(i, k)| <= 1/2.
  for i in k + 1..@entries.size {
    if @entries[i][k].abs().mul_int(2).compare(pivot) > 0 { return false }
  }

  // The Lovász condition: the next row's shadow, before this one is taken out of it, is at least
  // 99/100 of this one's.
  k + 1 == @entries.size or @entries[k + 1][k + 1].mul_int(100).compare(pivot.mul_int(99)) >= 0
}

fn Minors.eliminate(edit self) {
  require @done < @entries.size, @entries[@done][@done].sign() > 0
  claim @done == old @done + 1 and @known.rows == old @known.rows

  k = @done
  pivot = copy @entries[k][k]
  spec before = @entries
  for i in k + 1..@entries.size {
    invariant every row in 0..before.size {
      every column in 0..=row {
        if k < column and row < i {
          is_eliminated(@entries, before, row, column, k, @last_pivot.value())
        } else {
          @entries[row][column].value() == before[row][column].value()
        }
      }
    }

    for j in k + 1..i + 1 {
      invariant is_triangle(@entries, before.size)
      invariant every row in 0..before.size {
        every column in 0..=row {
          if k < column and (row < i or (row == i and column < j)) {
            is_eliminated(@entries, before, row, column, k, @last_pivot.value())
          } else {
            @entries[row][column].value() == before[row][column].value()
          }
        }
      }

      cross = @entries[i][j].mul(pivot).sub(@entries[i][k].mul(@entries[j][k]))
      @entries[i][j] = matrix.exact_quotient(cross, @last_pivot)
    }
  }

  proof stays_scaled(@entries, before, @known.rows, k, @last_pivot.value(), @known.scale)
  @known = proof_only(
    Known { rows: @known.rows, scale: next_scale(@known.scale, pivot.value(), @last_pivot.value()) }
  )
  @last_pivot = pivot
  @done += 1
}
