import ./plain_basis

test "it reduces a well-known example" {
  reduction = reduce(matrix.of_ints([[1, 1, 1], [-1, 0, 2], [3, 5, 6]]), matrix.identity(3))
  expect reduction.basis == matrix.of_ints([[0, 1, 0], [1, 0, 1], [-1, 0, 2]])
}

test "a reduced basis is left alone, even on a tie" {
  basis = matrix.of_ints([[10, 0], [each(5, -5), 9]])
  expect reduce(basis, matrix.identity(2)) == Reduction { basis, transform: matrix.identity(2) }
}

fn expect_textbook_reduction(original: [Vector], start: Matrix) -> Reduction {
  reduction = reduce(original, start)
  expect plain_basis.is_lll_reduced(reduction.basis)
  expect plain_basis.is_same_lattice(original, reduction.basis)
  reduction
}

type Rank = Int where 1 <= it <= 4

test "any basis is reduced, by the textbook's definitions" (entries: [[Int; 4]; 4], rank: Rank) {
  original = matrix.of_ints(entries[..rank].map(row => copy row[..]))
  if not plain_basis.is_independent(original) { return }
  _ = expect_textbook_reduction(original, matrix.identity(rank))
}

// The identity with one more column, which is the shape of the lattices that hold commas.
fn knapsack(column: [Int]) -> Matrix {
  var rows = matrix.identity(column.size)
  for i, entry in column { rows[i].push(Integer.from_int(entry)) }
  rows
}

test "it can start from any other lattice's transform" (first: [i32; 4], second: [i32; 4]) {
  earlier = reduce(knapsack(first.map(n => Int(n))), matrix.identity(4))
  _ = expect_textbook_reduction(knapsack(second.map(n => Int(n))), earlier.transform)
}

test "the volumes never grow, and the kept numbers match a fresh start" (column: [Int; 8]) {
  original = knapsack(column)
  var reducer = Reducer(original, matrix.identity(8))
  before = copy reducer.volumes
  reducer.run()
  expect every i, volume in reducer.volumes { volume.compare(before[i]) <= 0 }
  expect reducer == Reducer(matrix.product(reducer.transform, original), reducer.transform)
}
