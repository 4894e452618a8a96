// Vectors and matrices of integers of any size, which can't overflow.
import big { Integer }
import ./basis { combined, width_of }

pub type Vector = List<Integer>

// A list of rows. As a lattice's basis, each row is one vector.
pub type Matrix = List<Vector>

pub spec fn values(vector: [Integer]) -> [Int] { vector.map(entry => entry.value()) }
pub spec fn row_values(rows: [Vector]) -> [List<Int>] { rows.map(row => values(row)) }

pub fn zero() -> Integer { Integer.from_int(0) }
pub fn one() -> Integer { Integer.from_int(1) }

pub fn of_ints(rows: [List<Int>]) -> Matrix {
  claim row_values(result) == rows

  rows.map(row => row.map(n => Integer.from_int(n)))
}

pub fn identity(size: Size) -> Matrix {
  List.filled_by(size, i => List.filled_by(size, j => Integer.from_int(Int(i == j))))
}

pub fn dot(a: [Integer], b: [Integer]) -> Integer {
  require a.size == b.size
  claim result.value() == basis.dot(values(a), values(b))

  var sum = zero()
  for i, entry in a { sum = sum.add(entry.mul(b[i])) }

  sum
}

// Returns the sum of the rows, each multiplied by its coefficient.
fn combination(coefficients: [Integer], rows: [Vector]) -> Vector {
  require coefficients.size == rows.size, rows.size > 0
  require every row in rows { row.size == rows[0].size }
  spec times = values(coefficients)
  spec entries = row_values(rows)
  claim values(result) == basis.combination(times, entries, rows[0].size)

  var sum = List.filled(rows[0].size, zero())
  for i, row in rows {
    invariant sum.size == rows[0].size
    invariant every column, total in sum { total.value() == combined(times, entries, column, i) }

    for j, entry in row {
      invariant sum.size == rows[0].size
      invariant every column, total in sum {
        total.value() == combined(times, entries, column, i + Int(column < j))
      }

      if not entry.is_zero() { sum[j] = sum[j].add(entry.mul(coefficients[i])) }
    }
  }

  sum
}

pub fn product(left: [Vector], right: [Vector]) -> Matrix {
  claim row_values(result)
    == basis.product(row_values(left), row_values(right), width_of(row_values(right)))

  left.map(row => combination(row, right))
}

// Divides where the algebra says that nothing is left over, and panics if that's wrong.
pub fn exact_quotient(dividend: Integer, divisor: Integer) -> Integer {
  claim result.value() * divisor.value() == dividend.value()

  division = dividend.div_rem_truncated(divisor) else panic("the divisor is a nonzero determinant")
  if not division.remainder.is_zero() { panic("the quotient is a determinant, so it's whole") }
  take division.quotient
}

test "a product combines the rows on the right" {
  rows = of_ints([[1, 0, 5], [0, 2, -7]])
  expect product(of_ints([[3, -1], [0, 2]]), rows) == of_ints([[3, -2, 22], [0, 4, -14]])
  expect product(identity(2), rows) == rows
  expect dot(rows[0], rows[1]) == Integer.from_int(-35)
}
