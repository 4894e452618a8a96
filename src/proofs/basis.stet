part of basis

pub proof fn first_gram(rows: [List<Int>], i: Int, j: Int) {
  require 0 <= i < rows.size, 0 <= j < rows.size
  claim gram(rows, i, j, 0) == dot(rows[i], rows[j])

  unfold gram(rows, i, j, 0)
  unfold shadow(rows, i, 0)
  unfold shadow(rows, j, 0)
}

// Taking out one more row can be done on the dot products alone, which is what both checks do.
pub proof fn next_gram(rows: [List<Int>], width: Int, i: Int, j: Int, k: Int) {
  require has_width(rows, width), 0 <= i < rows.size, 0 <= j < rows.size, 0 <= k < rows.size

  spec length = gram(rows, k, k, k)
  claim gram(rows, i, j, k + 1)
    == length * (length * gram(rows, i, j, k) - gram(rows, i, k, k) * gram(rows, j, k, k))

  (a, b, pivot) = (shadow(rows, i, k), shadow(rows, j, k), shadow(rows, k, k))
  shadow_size(rows, width, i, k)
  shadow_size(rows, width, j, k)
  shadow_size(rows, width, k, k)
  unfold gram(rows, i, j, k + 1)
  unfold gram(rows, i, j, k)
  unfold gram(rows, i, k, k)
  unfold gram(rows, j, k, k)
  unfold gram(rows, k, k, k)
  unfold shadow(rows, i, k + 1)
  unfold shadow(rows, j, k + 1)
  dot_of_less(length, a, dot(a, pivot), b, dot(b, pivot), pivot, width)
}

proof fn shadow_size(rows: [List<Int>], width: Int, i: Int, k: Int) {
  require has_width(rows, width), 0 <= i < rows.size, 0 <= k
  claim shadow(rows, i, k).size == width

  unfold shadow(rows, i, k)
  if k > 0 { shadow_size(rows, width, i, k - 1) }
}

proof fn dot_of_less(p: Int, a: [Int], q: Int, b: [Int], r: Int, pivot: [Int], count: Int) {
  require count <= a.size, count <= b.size
  claim dot_of_first(less(p, a, q, pivot), less(p, b, r, pivot), count)
    == p * p * dot_of_first(a, b, count)
      - p * r * dot_of_first(a, pivot, count)
      - p * q * dot_of_first(b, pivot, count)
      + q * r * dot_of_first(pivot, pivot, count)

  if count > 0 { dot_of_less(p, a, q, b, r, pivot, count - 1) }
}
