import ./plain_basis

fn passes(basis: [List<Int>]) -> Bool { is_reduced(matrix.of_ints(basis)) }

test "the size condition allows exactly a half" {
  expect passes([[100, 0], [each(50, -50), 100]])
  expect not passes([[100, 0], [each(51, -51), 100]])
  expect not passes([[100, 0, 0], [0, 100, 0], [51, 0, 100]])
}

test "the Lovász condition allows exactly 99/100" {
  expect passes([[10, 0, 0, 0], [0, 9, 3, 3]])
  expect not passes([[10, 0, 0, 0], [0, 9, 4, 1]])
  expect passes([[2, 0, 0, 0], [0, 10, 0, 0], [0, 1, 7, 7]])
  expect not passes([[2, 0, 0, 0], [0, 10, 0, 0], [0, 0, 7, 7]])
}

test "dependent rows aren't a basis" { expect not passes([[1, 2], [2, 4]]) }

fn spans(transform: [List<Int>], basis: [List<Int>]) -> Bool {
  reduction = Reduction { basis: matrix.of_ints(basis), transform: matrix.of_ints(transform) }
  spans_same_lattice(matrix.of_ints([[1, 0], [7, 2]]), reduction)
}

test "a sublattice, another lattice of the same volume and a missing row are refused" {
  expect spans([[1, 0], [-7, 1]], [[1, 0], [0, 2]])
  expect not spans([[2, 0], [-7, 1]], [[2, 0], [0, 2]])
  expect not spans([[1, 0], [-7, 1]], [[0, 1], [2, 0]])
  expect not spans([[1, 0]], [[1, 0]])
}

type Small = Int where -2 <= it <= 2

// A heavy diagonal makes the basis nearly reduced, so that both answers come up.
test "the LLL check agrees with the textbook's fractions" (noise: [[Small; 4]; 4], weight: Small) {
  basis = matrix.of_ints(List.filled_by(4, i => List.filled_by(4, j => {
    noise[i][j] + Int(i == j) * (i + 4) * weight
  })))

  expect is_reduced(basis) == plain_basis.is_lll_reduced(basis)
}

test "the lattice check agrees with the textbook's fractions" (entries: [[Small; 3]; 3]) {
  original = matrix.of_ints([[3, 0, 0, 11], [0, 5, 0, 17], [0, 0, 7, 26]])
  transform = matrix.of_ints(entries.map(row => copy row[..]))
  basis = matrix.product(transform, original)
  expect spans_same_lattice(original, Reduction { basis, transform })
    == plain_basis.is_same_lattice(original, basis)
}
