part of quick_check

// The vectors whose dot products are being checked.
spec data Source { rows: List<List<Int>> }

// Returns true if each entry is the leading bits of its dot product.
spec fn Gram.leads(self, lattice: Lattice, points: [Point; max_rank]) -> Bool {
  every i in 0..lattice.rank { row_leads(@entries[i], @shift, lattice, points, i, i + 1) }
}

spec fn row_leads(
  row: [Int; max_rank],
  shift: Size,
  lattice: Lattice,
  points: [Point; max_rank],
  i: Int,
  count: Int,
) -> Bool {
  0 <= i < max_rank and count <= max_rank and every j in 0..count {
    row[j] * (1 << shift) <= lattice.exact_dot(points[i], points[j]) < (row[j] + 1) * (1 << shift)
  }
}

spec fn is_near(exact: Int, entry: Int, scale: Int, error: Int) -> Bool {
  (exact - scale * entry).abs() <= scale * error
}

// Once k rows are taken out, each entry that's left is within the error of the truth.
spec fn are_near(entries: Entries, rows: [List<Int>], k: Int, scale: Int, error: Int) -> Bool {
  scale > 0 and k >= 0 and rows.size <= max_rank and every i in k..rows.size {
    every j in k..=i { is_near(gram(rows, i, j, k), entries[i][j], scale, error) }
  }
}

spec fn Gram.is_of(self, rows: [List<Int>]) -> Bool {
  basis.has_width(rows, rows.size + 1) and are_near(@entries, rows, 0, 1 << @shift, 1)
}

proof fn starts_near(dots: Gram, lattice: Lattice, points: [Point; max_rank], rows: [List<Int>]) {
  require dots.leads(lattice, points), rows.size == lattice.rank
  require every i, row in rows { lattice.has(points[i]) and row == lattice.vector(points[i]) }
  claim dots.is_of(rows)

  prove every i in 0..rows.size {
    every j in 0..=i {
      is_near(gram(rows, i, j, 0), dots.entries[i][j], 1 << dots.shift, 1)
    }
  } by {
    lattices.dot_is_of_vectors(lattice, points[i], points[j])
  }
}

// What the code makes of a * b / pivot.
spec fn rounded(a: Int, b: Int, pivot: Int) -> Int {
  if pivot <= 0 { 0 } else { ((a << kept_bits) / pivot * b) >> kept_bits }
}

// Returns true if row k has been taken out of the rows before `end`.
spec fn is_taken_out(before: Entries, after: Entries, k: Int, end: Int, error: Int) -> Bool {
  0 <= k < max_rank and end <= max_rank and every i in k + 1..end {
    2 * (before[i][k].abs() + error) <= before[k][k] - error and every j in k + 1..=i {
      after[i][j] == before[i][j] - rounded(before[i][k], before[j][k], before[k][k])
    }
  }
}

proof fn column_is_settled(
  before: Entries,
  after: Entries,
  rows: [List<Int>],
  k: Int,
  scale: Int,
  error: Int,
) {
  require 0 <= k < rows.size, basis.has_width(rows, rows.size + 1)
  require are_near(before, rows, k, scale, error), is_taken_out(before, after, k, rows.size, error)
  require 1 <= error < before[k][k] <= 1 << kept_bits
  require k + 1 == rows.size or 100 * (before[k + 1][k + 1] - error) >= 99 * (before[k][k] + error)

  spec length = gram(rows, k, k, k)
  claim is_reduced_at(rows, k)
  claim are_near(after, rows, k + 1, length * length * scale, (9 * error).ceil_div(4) + 2)

  pivot = before[k][k]
  prove every i in k + 1..rows.size { 2 * gram(rows, i, k, k).abs() <= length } by {
    is_within_half(gram(rows, i, k, k), before[i][k], length, pivot, scale, error)
  }

  // This is the other LLL condition, that the next row isn't much shorter than this one.
  if k + 1 < rows.size {
    mul_monotonic(99 * (pivot + error), 100 * (before[k + 1][k + 1] - error), scale)
  }

  prove every i in k + 1..rows.size {
    every j in k + 1..=i {
      is_near(
        gram(rows, i, j, k + 1),
        after[i][j],
        length * length * scale,
        (9 * error).ceil_div(4) + 2,
      )
    }
  } by {
    basis.next_gram(rows, rows.size + 1, i, j, k)
    (true_a, true_b, a, b) = (gram(rows, i, k, k), gram(rows, j, k, k), before[i][k], before[j][k])
    is_within_half(true_a, a, length, pivot, scale, error)
    roundings_are_small(a, b, pivot)
    product_error(true_a, true_b, length, a, b, pivot, rounded(a, b, pivot), scale, error)
    next_error(
      gram(rows, i, j, k),
      before[i][j],
      true_a * true_b,
      rounded(a, b, pivot),
      length,
      scale,
      error,
    )
  }
}

proof fn is_within_half(exact: Int, entry: Int, length: Int, pivot: Int, scale: Int, error: Int) {
  require scale > 0, error >= 0, 2 * (entry.abs() + error) <= pivot - error
  require is_near(exact, entry, scale, error), is_near(length, pivot, scale, error)
  claim 2 * exact.abs() <= length and 2 * (scale * entry).abs() <= length
}

proof fn roundings_are_small(a: Int, b: Int, pivot: Int) {
  require 0 < pivot <= 1 << kept_bits, 2 * b.abs() <= pivot
  claim (rounded(a, b, pivot) * pivot - a * b).abs() <= 2 * pivot

  unit = 1 << kept_bits
  mu = a * unit / pivot
  (first_cut, second_cut) = (a * unit - mu * pivot, mu * b - rounded(a, b, pivot) * unit)
  product_is_within(first_cut, b, pivot, unit)

  // Each of the two roundings moves the result by under 1.
  prove (a * b - rounded(a, b, pivot) * pivot) * unit == first_cut * b + second_cut * pivot
}

// The kept value of a * b / pivot is within 5/4 of the error, plus 2, of the true one.
proof fn product_error(
  true_a: Int,
  true_b: Int,
  length: Int,
  a: Int,
  b: Int,
  pivot: Int,
  kept: Int,
  scale: Int,
  error: Int,
) {
  require scale > 0, error >= 0, length > 0, pivot > 0, (kept * pivot - a * b).abs() <= 2 * pivot
  require is_near(true_a, a, scale, error),
    is_near(true_b, b, scale, error),
    is_near(length, pivot, scale, error)
  require 2 * true_b.abs() <= length, 2 * (scale * a).abs() <= length, 2 * b.abs() <= pivot
  claim 4 * (length * scale * kept - true_a * true_b).abs() <= length * scale * (5 * error + 8)

  (a_off, b_off, pivot_off) = (true_a - scale * a, true_b - scale * b, length - scale * pivot)
  (slack, miss) = (scale * error, length * scale * kept - true_a * true_b)
  product_is_within(a_off, 2 * true_b, slack, length)
  product_is_within(b_off, 2 * scale * a, slack, length)
  product_is_within(pivot_off, 2 * scale * a, slack, length)
  from_entries = a_off * (2 * true_b) + b_off * (2 * scale * a)
  product_is_within(from_entries, 2 * pivot, 2 * slack * length, 2 * pivot)
  product_is_within(pivot_off * (2 * scale * a), 2 * b, slack * length, pivot)
  product_is_within(kept * pivot - a * b, length * scale, 2 * pivot, length * scale)

  // The miss has three parts: the roundings, the errors in a and b, and the error in the pivot.
  prove 4 * miss * pivot
    == 4 * ((kept * pivot - a * b) * (length * scale))
      - from_entries * (2 * pivot)
      + pivot_off * (2 * scale * a) * (2 * b)
  scaling_keeps_order(4 * miss, length * scale * (5 * error + 8), pivot)
}

proof fn next_error(
  exact: Int,
  entry: Int,
  product: Int,
  kept: Int,
  length: Int,
  scale: Int,
  error: Int,
) {
  require scale > 0, error >= 0, length > 0, is_near(exact, entry, scale, error)
  require 4 * (length * scale * kept - product).abs() <= length * scale * (5 * error + 8)

  spec next = (9 * error).ceil_div(4) + 2
  claim is_near(length * (length * exact - product), entry - kept, length * length * scale, next)

  mul_monotonic(9 * error + 8, 4 * next, length * scale)
}

proof fn product_is_within(a: Int, b: Int, a_limit: Int, b_limit: Int) {
  require a.abs() <= a_limit, b.abs() <= b_limit
  claim (a * b).abs() <= a_limit * b_limit
}
