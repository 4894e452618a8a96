part of certificate

// The rows that some minors came from, and what the minors have to be multiplied by to give `gram`.
spec data Known { rows: List<List<Int>>, scale: Int }

spec fn is_triangle(entries: [Vector], size: Int) -> Bool {
  entries.size == size and every i, row in entries { row.size == i + 1 }
}

spec fn entry(entries: [Vector], i: Int, j: Int) -> Int {
  if 0 <= i < entries.size and 0 <= j < entries[i].size { entries[i][j].value() } else { 0 }
}

spec fn are_scaled(entries: [Vector], rows: [List<Int>], k: Int, scale: Int) -> Bool {
  scale > 0 and every i in k..rows.size {
    every j in k..=i { gram(rows, i, j, k) == scale * entry(entries, i, j) }
  }
}

proof fn conditions_ignore_scale(entries: [Vector], rows: [List<Int>], k: Int, scale: Int) {
  require 0 <= k < rows.size, are_scaled(entries, rows, k, scale)

  spec pivot = entry(entries, k, k)
  spec length = gram(rows, k, k, k)
  claim (length > 0) == (pivot > 0)
  claim every i in k + 1..rows.size {
    (2 * gram(rows, i, k, k).abs() <= length) == (2 * entry(entries, i, k).abs() <= pivot)
  }

  claim if k + 1 < rows.size {
    (100 * gram(rows, k + 1, k + 1, k) >= 99 * length)
      == (100 * entry(entries, k + 1, k + 1) >= 99 * pivot)
  }
}

spec fn is_eliminated(
  after: [Vector],
  before: [Vector],
  i: Int,
  j: Int,
  k: Int,
  last: Int,
) -> Bool {
  entry(after, i, j) * last
    == entry(before, i, j) * entry(before, k, k) - entry(before, i, k) * entry(before, j, k)
}

spec fn next_scale(scale: Int, pivot: Int, last: Int) -> Int {
  scale * scale * scale * pivot * last
}

proof fn stays_scaled(
  after: [Vector],
  before: [Vector],
  rows: [List<Int>],
  k: Int,
  last: Int,
  scale: Int,
) {
  spec pivot = entry(before, k, k)

  require 0 <= k < rows.size, last > 0, pivot > 0
  require basis.has_width(rows, width_of(rows)), are_scaled(before, rows, k, scale)
  require every i in k + 1..rows.size {
    every j in k + 1..=i { is_eliminated(after, before, i, j, k, last) }
  }

  claim are_scaled(after, rows, k + 1, next_scale(scale, pivot, last))

  prove next_scale(scale, pivot, last) > 0
  prove every i in k + 1..rows.size {
    every j in k + 1..=i {
      gram(rows, i, j, k + 1) == next_scale(scale, pivot, last) * entry(after, i, j)
    }
  } by {
    basis.next_gram(rows, width_of(rows), i, j, k)
    scaled_step(
      scale,
      pivot,
      last,
      entry(before, i, k),
      entry(before, j, k),
      entry(before, i, j),
      entry(after, i, j),
    )
  }
}

proof fn scaled_step(scale: Int, pivot: Int, last: Int, a: Int, b: Int, before: Int, after: Int) {
  require after * last == before * pivot - a * b
  claim (scale * pivot) * ((scale * pivot) * (scale * before) - (scale * a) * (scale * b))
    == next_scale(scale, pivot, last) * after
}
