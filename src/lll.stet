// All-integer LLL reduction, after de Weger, as in Cohen's "A Course in Computational Algebraic
// Number Theory", algorithm 2.6.7.
//
// The Gram-Schmidt fractions are kept as numerators over the squared volumes of the leading rows.
// Every division is exact and a volume only ever shrinks, which keeps the integers short without
// any greatest common divisors.
import big { Integer }
import ./basis { is_invertible, width_of }
import ./certificate { Reduction }
import ./matrix { Matrix, Vector, exact_quotient, row_values, values }

// Reduces a basis of linearly independent rows. The work begins from `start` times `original`, so
// `start` needs a determinant of 1 or -1. The transform that reduced a similar lattice saves most
// of the work.
pub fn reduce(original: [Vector], take start: Matrix) -> Reduction {
  proved require is_invertible(row_values(start))
  require start.size == original.size, every row in original { row.size == original[0].size }
  claim certificate.is_valid(original, result)
  spec rows = row_values(original)
  claim is_invertible(row_values(result.transform)) and result.transform.size == original.size
  claim row_values(result.basis)
    == basis.product(row_values(result.transform), rows, width_of(rows))
  claim basis.is_same_lattice(row_values(result.basis), rows)
  claim basis.is_reduced(row_values(result.basis))

  var reducer = Reducer(matrix.product(start, original), start)
  reducer.run()
  proof basis.keeps_the_lattice(row_values(reducer.transform), rows, width_of(rows))
  reduction = Reduction {
    basis: matrix.product(reducer.transform, original),
    transform: reducer.transform,
  }

  if not certificate.is_valid(original, reduction) { panic("a reduction failed its exact check") }
  reduction
}

// The basis itself isn't kept, since no step reads it and the transform gives it back at the end.
type Reducer {
  transform: Matrix,
  volumes: Vector,  // volumes[i] is the squared volume of the first i rows.
  lambda: Matrix,   // For j < i, lambda[i][j] is mu(i, j) times volumes[j + 1].
}
  claim is_invertible(row_values(@transform))

fn Reducer.new(rows: [Vector], take transform: Matrix) -> Reducer {
  proved require is_invertible(row_values(transform))
  claim result.transform == old transform

  var volumes: Vector = [matrix.one()], lambda = List.filled(rows.size, List<Integer>())
  for i, row in rows {
    for j in 0..=i {
      var entry = matrix.dot(row, rows[j])
      for k in 0..j {
        entry =
          exact_quotient(volumes[k + 1].mul(entry).sub(lambda[i][k].mul(lambda[j][k])), volumes[k])
      }

      if j < i { lambda[i].push(entry) } else { volumes.push(entry) }
    }
  }

  Reducer { transform, volumes, lambda }
}

fn Reducer.run(edit self) {
  claim @transform.size == old @transform.size

  var k = 1  // The rows before k are reduced.
  while k < @transform.size {
    @shorten(k, k - 1)

    // The Lovász condition fails exactly when a swap would take more than 1% off volumes[k].
    cross = @volumes[k - 1].mul(@volumes[k + 1]).add(@lambda[k][k - 1].pow(2))
    if cross.mul_int(100).compare(@volumes[k].pow(2).mul_int(99)) < 0 {
      @swap_with_previous(k, exact_quotient(cross, @volumes[k]))
      k = max(k - 1, 1)
    } else {
      for j in reverse 0..k - 1 { @shorten(k, j) }
      k += 1
    }
  }
}

// Subtracts the multiple of row j from row k that brings mu(k, j) within a half of zero.
fn Reducer.shorten(edit self, k: Int, j: Int) {
  proved require 0 <= j < k
  claim @transform.size == old @transform.size

  times = @lambda[k][j].div_rounded(@volumes[j + 1], :half_down) else panic("a volume is positive")
  if times.is_zero() { return }

  spec before = row_values(@transform)
  @transform.edit_two(k, j, (row, other) => subtract_multiple(edit row, times, other))
  proof basis.subtraction_stays_invertible(before, row_values(@transform), k, j, times.value())
  @lambda.edit_two(k, j, (row, other) => subtract_multiple(edit row, times, other))
  @lambda[k][j] = @lambda[k][j].sub(times.mul(@volumes[j + 1]))
}

// If `other` is shorter, the rest of `row` stays as it is.
fn subtract_multiple(edit row: [Integer], times: Integer, other: [Integer]) {
  claim values(row) == basis.less(1, values(old row), times.value(), values(other))

  for i, entry in other {
    invariant i <= row.size and every column, kept in row {
      kept.value()
        == (old row)[column].value()
          - if column < i { times.value() * other[column].value() } else { 0 }
    }

    row[i] = row[i].sub(times.mul(entry))
  }
}

// Swaps rows k - 1 and k. That changes only one volume, volumes[k], which becomes `new_volume`.
fn Reducer.swap_with_previous(edit self, k: Int, take new_volume: Integer) {
  claim @transform.size == old @transform.size

  between = @lambda[k].pop() else panic("row k has k entries")
  for i in k + 1..@lambda.size {
    edit row = @lambda[i]
    upper = exact_quotient(@volumes[k + 1].mul(row[k - 1]).sub(between.mul(row[k])), @volumes[k])
    row[k - 1] = exact_quotient(new_volume.mul(row[k]).add(between.mul(upper)), @volumes[k + 1])
    row[k] = upper
  }

  @transform.swap(k - 1, k)
  proof basis.swap_stays_invertible(row_values(old @transform), row_values(@transform), k, k - 1)
  @lambda.swap(k - 1, k)
  @lambda[k].push(between)
  @volumes[k] = new_volume
}
