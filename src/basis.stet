// What the rules on a basis mean. It's all for claims, and none of it is built.
part proofs/basis

pub spec fn dot(a: [Int], b: [Int]) -> Int { dot_of_first(a, b, a.size) }

pub spec fn dot_of_first(a: [Int], b: [Int], count: Int) -> Int {
  if count <= 0 { return 0 }
  dot_of_first(a, b, count - 1) + at(a, count - 1) * at(b, count - 1)
}

// A vector's entries go on as zeros.
pub spec fn at(vector: [Int], position: Int) -> Int { vector.get(position) else 0 }

pub spec fn has_width(rows: [List<Int>], width: Int) -> Bool {
  every row in rows { row.size == width }
}

// Gram-Schmidt without fractions. This is the part of row i that's at right angles to the first k
// rows, times a positive factor that's the same for every i.
spec fn shadow(rows: [List<Int>], i: Int, k: Int) -> [Int] {
  opaque
  if k <= 0 { return rows.get(i) else [] }
  (row, pivot) = (shadow(rows, i, k - 1), shadow(rows, k - 1, k - 1))
  less(dot(pivot, pivot), row, dot(row, pivot), pivot)
}

// Returns p * a - q * b.
pub spec fn less(p: Int, a: [Int], q: Int, b: [Int]) -> [Int] {
  range_list(0, a.size).map(column => p * a[column] - q * at(b, column))
}

// The dot product of two rows, once the first k are taken out of both. So gram(k, k, k) is
// |b*(k)|^2 and gram(i, k, k) is mu(i, k) times that, but for a factor that they share.
pub spec fn gram(rows: [List<Int>], i: Int, j: Int, k: Int) -> Int {
  opaque
  dot(shadow(rows, i, k), shadow(rows, j, k))
}

// Returns true if the rows are independent, and meet the LLL conditions for delta = 99/100.
pub spec fn is_reduced(rows: [List<Int>]) -> Bool {
  every k in 0..rows.size { is_reduced_at(rows, k) }
}

pub spec fn is_reduced_at(rows: [List<Int>], k: Int) -> Bool {
  length = gram(rows, k, k, k)
  is_size_reduced = every i in k + 1..rows.size { 2 * gram(rows, i, k, k).abs() <= length }

  // The Lovász condition: |b*(k + 1) + mu(k + 1, k) b*(k)|^2 >= delta |b*(k)|^2.
  is_in_order = k + 1 == rows.size or 100 * gram(rows, k + 1, k + 1, k) >= 99 * length
  length > 0 and is_size_reduced and is_in_order
}
