part of basis

// Taking out one more row can be done on the dot products alone, which is what both checks do.
pub proof fn next_gram(rows: [List<Int>], width: Int, i: Int, j: Int, k: Int) {
  require has_width(rows, width), 0 <= i < rows.size, 0 <= j < rows.size, 0 <= k < rows.size

  spec length = gram(rows, k, k, k)
  claim gram(rows, i, j, k + 1)
    == length * (length * gram(rows, i, j, k) - gram(rows, i, k, k) * gram(rows, j, k, k))

  (a, b, pivot) = (shadow(rows, i, k), shadow(rows, j, k), shadow(rows, k, k))
  shadow_size(rows, width, k, k)
  dot_of_less(length, a, dot(a, pivot), b, dot(b, pivot), pivot, width)
}

proof fn shadow_size(rows: [List<Int>], width: Int, i: Int, k: Int) {
  require has_width(rows, width), 0 <= i < rows.size, 0 <= k
  claim shadow(rows, i, k).size == width

  if k > 0 { shadow_size(rows, width, i, k - 1) }
}

proof fn dot_of_less(p: Int, a: [Int], q: Int, b: [Int], r: Int, pivot: [Int], count: Int) {
  require count <= a.size, count <= b.size
  claim dot_of_first(less(p, a, q, pivot), less(p, b, r, pivot), count)
    == p * p * dot_of_first(a, b, count)
      - p * r * dot_of_first(a, pivot, count)
      - p * q * dot_of_first(b, pivot, count)
      + q * r * dot_of_first(pivot, pivot, count)

  if count > 0 { dot_of_less(p, a, q, b, r, pivot, count - 1) }
}

pub proof fn dot_is_linear(times: [Int], p: Int, a: [Int], q: Int, b: [Int], count: Int) {
  require count <= a.size
  claim dot_of_first(times, less(p, a, q, b), count)
    == p * dot_of_first(times, a, count) - q * dot_of_first(times, b, count)

  if count > 0 { dot_is_linear(times, p, a, q, b, count - 1) }
}

// Only the entries before `count` matter, and zeros add nothing.
pub proof fn same_dot(a: [Int], b: [Int], count: Int, c: [Int], d: [Int], longer: Int) {
  require 0 <= count <= longer
  require every i in 0..count { at(a, i) == at(c, i) and at(b, i) == at(d, i) }
  require every i in count..longer { at(d, i) == 0 }
  decreases longer
  claim dot_of_first(a, b, count) == dot_of_first(c, d, longer)

  if longer > 0 { same_dot(a, b, min(count, longer - 1), c, d, longer - 1) }
}
