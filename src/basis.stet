// What the rules on a basis mean. It's all for claims, and none of it is built.
part proofs/basis
part proofs/spans

pub spec fn dot(a: [Int], b: [Int]) -> Int { dot_of_first(a, b, a.size) }

pub spec fn dot_of_first(a: [Int], b: [Int], count: Int) -> Int {
  if count <= 0 { return 0 }
  dot_of_first(a, b, count - 1) + at(a, count - 1) * at(b, count - 1)
}

// A vector's entries go on as zeros.
pub spec fn at(vector: [Int], position: Int) -> Int { vector.get(position) else 0 }

pub spec fn width_of(rows: [List<Int>]) -> Int {
  if rows.size == 0 { 0 } else { rows[0].size }
}

pub spec fn has_width(rows: [List<Int>], width: Int) -> Bool {
  every row in rows { row.size == width }
}

// The sum of the rows, each multiplied by its coefficient.
pub spec fn combination(times: [Int], rows: [List<Int>], width: Int) -> [Int] {
  range_list(0, width).map(column => combined(times, rows, column, rows.size))
}

// One entry of that, from the first `count` rows.
pub spec fn combined(times: [Int], rows: [List<Int>], column: Int, count: Int) -> Int {
  if not 0 < count <= rows.size { return 0 }
  combined(times, rows, column, count - 1) + at(times, count - 1) * at(rows[count - 1], column)
}

pub spec fn product(left: [List<Int>], right: [List<Int>], width: Int) -> [List<Int>] {
  left.map(times => combination(times, right, width))
}

spec data Mix { times: List<Int> }

// Returns true if the point is a whole-number combination of the rows.
spec fn is_in_lattice(point: [Int], rows: [List<Int>]) -> Bool {
  opaque
  any mix: Mix { point == combination(mix.times, rows, point.size) }
}

pub spec fn is_same_lattice(a: [List<Int>], b: [List<Int>]) -> Bool {
  a.all(row => is_in_lattice(row, b)) and b.all(row => is_in_lattice(row, a))
}

// Returns true if a square transform can be undone in whole numbers. Taken as exponents, its rows
// can then make each prime.
pub spec fn is_invertible(transform: [List<Int>]) -> Bool {
  opaque
  has_width(transform, transform.size)
    and every i in 0..transform.size { is_in_lattice(unit(i, transform.size), transform) }
}

pub spec fn unit(position: Int, size: Int) -> [Int] {
  range_list(0, size).map(i => Int(i == position))
}

// Gram-Schmidt without fractions. This is the part of row i that's at right angles to the first k
// rows, times a positive factor that's the same for every i.
spec fn shadow(rows: [List<Int>], i: Int, k: Int) -> [Int] {
  opaque
  if k <= 0 { return rows.get(i) else [] }
  (row, pivot) = (shadow(rows, i, k - 1), shadow(rows, k - 1, k - 1))
  less(dot(pivot, pivot), row, dot(row, pivot), pivot)
}

// Returns p * a - q * b.
pub spec fn less(p: Int, a: [Int], q: Int, b: [Int]) -> [Int] {
  range_list(0, a.size).map(column => p * a[column] - q * at(b, column))
}

// The dot product of two rows, once the first k are taken out of both. So gram(k, k, k) is
// |b*(k)|^2 and gram(i, k, k) is mu(i, k) times that, but for a factor that they share.
pub spec fn gram(rows: [List<Int>], i: Int, j: Int, k: Int) -> Int {
  opaque
  dot(shadow(rows, i, k), shadow(rows, j, k))
}

// Returns true if the rows are independent, and meet the LLL conditions for delta = 99/100.
pub spec fn is_reduced(rows: [List<Int>]) -> Bool {
  every k in 0..rows.size { is_reduced_at(rows, k) }
}

pub spec fn is_reduced_at(rows: [List<Int>], k: Int) -> Bool {
  length = gram(rows, k, k, k)
  is_size_reduced = every i in k + 1..rows.size { 2 * gram(rows, i, k, k).abs() <= length }

  // The Lovász condition: |b*(k + 1) + mu(k + 1, k) b*(k)|^2 >= delta |b*(k)|^2.
  is_in_order = k + 1 == rows.size or 100 * gram(rows, k + 1, k + 1, k) >= 99 * length
  length > 0 and is_size_reduced and is_in_order
}
