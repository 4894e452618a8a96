// An exact check of a lattice reduction. It works from the bases alone, and by another method than
// the reducer's, so that a slip in one doesn't hide in the other.
import ./matrix { Matrix, Vector }

// A reduced basis, and the whole-number combinations of the original rows that make its rows.
pub data Reduction { basis: Matrix, transform: Matrix }

pub fn is_valid(original: [Vector], reduction: Reduction) -> Bool {
  spans_same_lattice(original, reduction) and is_reduced(reduction.basis)
}

// A square transform of whole numbers keeps the new rows inside the original lattice. If they also
// enclose the same volume, and it isn't zero, the transform's determinant is 1 or -1. Its inverse
// is then whole too, so no point of the lattice was lost.
fn spans_same_lattice(original: [Vector], reduction: Reduction) -> Bool {
  size = original.size
  transform = reduction.transform
  if transform.size != size or transform.any(row => row.size != size) { return false }
  if matrix.product(transform, original) != reduction.basis { return false }

  before = gram_minors(original) else return false
  after = gram_minors(reduction.basis) else return false
  size == 0 or before[size - 1][size - 1] == after[size - 1][size - 1]
}

// Checks the LLL conditions for delta = 99/100, with their denominators multiplied out.
fn is_reduced(basis: [Vector]) -> Bool {
  minors = gram_minors(basis) else return false
  for i in 1..basis.size {
    // The size condition: |mu(i, j)| <= 1/2.
    for j in 0..i {
      if minors[i][j].abs().mul_int(2).compare(minors[j][j]) > 0 { return false }
    }

    // The Lovász condition: |b*(i)|^2 + mu(i, i - 1)^2 |b*(i - 1)|^2 >= delta |b*(i - 1)|^2.
    earlier = if i >= 2 { minors[i - 2][i - 2] } else { matrix.one() }
    left = minors[i][i].mul(earlier).add(minors[i][i - 1].pow(2))
    if left.mul_int(100).compare(minors[i - 1][i - 1].pow(2).mul_int(99)) < 0 { return false }
  }

  true
}

// Runs Bareiss's fraction-free elimination on the Gram matrix, and returns its lower triangle.
// Entry [j][j] is then the squared volume of rows 0 to j, and [i][j] is mu(i, j) times that.
// Returns none if the rows are linearly dependent.
fn gram_minors(basis: [Vector]) -> Matrix? {
  size = basis.size
  var minors = List.filled_by(size, i => List.filled_by(i + 1, j => matrix.dot(basis[i], basis[j])))
  var last_pivot = matrix.one()
  for k in 0..size {
    pivot = copy minors[k][k]
    if pivot.is_zero() { return none }
    for i in k + 1..size {
      for j in k + 1..=i {
        cross = minors[i][j].mul(pivot).sub(minors[i][k].mul(minors[j][k]))
        minors[i][j] = matrix.exact_quotient(cross, last_pivot)
      }
    }

    last_pivot = pivot
  }

  minors
}
