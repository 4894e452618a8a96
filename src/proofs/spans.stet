part of basis

// A reducer starts from the identity, and only swaps rows or takes a multiple of one from another.
// Neither step loses a point of the lattice.

pub proof fn identity_is_invertible(transform: [List<Int>]) {
  require every i, row in transform { row == unit(i, transform.size) }
  claim is_invertible(transform)

  prove every i in 0..transform.size { is_in_lattice(unit(i, transform.size), transform) } by {
    row_is_in_lattice(transform, i)
  }
}

pub proof fn swap_stays_invertible(before: [List<Int>], after: [List<Int>], k: Int, j: Int) {
  require is_invertible(before), is_swapped(before, after, k, j)
  claim is_invertible(after)

  prove every i, row in before { is_in_lattice(row, after) } by {
    row_is_in_lattice(after, if i == k { j } else if i == j { k } else { i })
  }

  stays_invertible(before, after)
}

pub spec fn is_swapped(before: [List<Int>], after: [List<Int>], k: Int, j: Int) -> Bool {
  0 <= j < k < before.size and after.size == before.size and every i, row in after {
    row == before[if i == k { j } else if i == j { k } else { i }]
  }
}

pub proof fn subtraction_stays_invertible(
  before: [List<Int>],
  after: [List<Int>],
  k: Int,
  j: Int,
  times: Int,
) {
  require is_invertible(before), is_subtracted(before, after, k, j, times)
  claim is_invertible(after)

  size = before.size
  prove every i, row in before { is_in_lattice(row, after) } by {
    if i == k {
      mix = less(1, unit(k, size), -times, unit(j, size))
      prove every column in 0..size { row[column] == combined(mix, after, column, size) } by {
        combined_less(unit(k, size), -times, unit(j, size), after, column, size)
        combined_unit(k, after, column, size)
        combined_unit(j, after, column, size)
      }

      is_witnessed(row, after, mix)
    } else {
      row_is_in_lattice(after, i)
    }
  }

  stays_invertible(before, after)
}

pub spec fn is_subtracted(
  before: [List<Int>],
  after: [List<Int>],
  k: Int,
  j: Int,
  times: Int,
) -> Bool {
  0 <= j < k < before.size and after.size == before.size and every i, row in after {
    row == if i == k { less(1, before[k], times, before[j]) } else { before[i] }
  }
}

// An invertible transform of any rows at all spans the same lattice as they do.
pub proof fn keeps_the_lattice(transform: [List<Int>], rows: [List<Int>], width: Int) {
  require is_invertible(transform), transform.size == rows.size, has_width(rows, width), width >= 0
  claim is_same_lattice(product(transform, rows, width), rows)

  made = product(transform, rows, width)

  prove every i, row in rows { is_in_lattice(row, made) } by {
    prove every mix: Mix {
      if unit(i, rows.size) == combination(mix.times, transform, rows.size) {
        is_in_lattice(row, made)
      }
    } by {
      prove every column in 0..width {
        row[column] == combined(mix.times, made, column, made.size)
      } by {
        regrouped(mix.times, transform, rows, width, column, transform.size)
        combined_unit(i, rows, column, rows.size)
      }
    }
  }
}

proof fn stays_invertible(before: [List<Int>], after: [List<Int>]) {
  require is_invertible(before), after.size == before.size, has_width(after, after.size)
  require every row in before { is_in_lattice(row, after) }
  claim is_invertible(after)

  size = before.size
  prove every i in 0..size { is_in_lattice(unit(i, size), after) } by {
    prove every mix: Mix {
      if unit(i, size) == combination(mix.times, before, size) {
        is_in_lattice(unit(i, size), after)
      }
    } by {
      sums_stay_in_lattice(mix.times, before, after, size)
    }
  }
}

spec fn partial_sum(times: [Int], rows: [List<Int>], count: Int) -> [Int] {
  range_list(0, rows.size).map(column => combined(times, rows, column, count))
}

proof fn sums_stay_in_lattice(times: [Int], points: [List<Int>], rows: [List<Int>], count: Int) {
  require 0 <= count <= points.size, has_width(points, points.size)
  require every point in points { is_in_lattice(point, rows) }
  claim is_in_lattice(partial_sum(times, points, count), rows)

  if count > 0 {
    sums_stay_in_lattice(times, points, rows, count - 1)
    earlier = partial_sum(times, points, count - 1)
    difference_is_in_lattice(earlier, -at(times, count - 1), points[count - 1], rows)
  }
}

proof fn difference_is_in_lattice(a: [Int], times: Int, b: [Int], rows: [List<Int>]) {
  require is_in_lattice(a, rows), is_in_lattice(b, rows), a.size == b.size
  claim is_in_lattice(less(1, a, times, b), rows)

  prove every first: Mix {
    every second: Mix {
      if a == combination(first.times, rows, a.size)
          and b == combination(second.times, rows, b.size) {
        is_in_lattice(less(1, a, times, b), rows)
      }
    }
  } by {
    padded = range_list(0, rows.size).map(i => at(first.times, i))
    mix = less(1, padded, times, second.times)
    prove every column in 0..a.size {
      a[column] - times * b[column] == combined(mix, rows, column, rows.size)
    } by {
      combined_same(padded, first.times, rows, column, rows.size)
      combined_less(padded, times, second.times, rows, column, rows.size)
    }

    is_witnessed(less(1, a, times, b), rows, mix)
  }
}

proof fn row_is_in_lattice(rows: [List<Int>], i: Int) {
  require 0 <= i < rows.size
  claim is_in_lattice(rows[i], rows)

  is_witnessed(rows[i], rows, unit(i, rows.size))
}

proof fn is_witnessed(point: [Int], rows: [List<Int>], times: [Int]) {
  require every column, entry in point { entry == combined(times, rows, column, rows.size) }
  claim is_in_lattice(point, rows)

  unfold is_in_lattice(point, rows)
  mix = Mix { times }
  prove point == combination(mix.times, rows, point.size)
}

proof fn combined_same(a: [Int], b: [Int], rows: [List<Int>], column: Int, count: Int) {
  require every i in 0..count { at(a, i) == at(b, i) }
  claim combined(a, rows, column, count) == combined(b, rows, column, count)
}

proof fn combined_unit(i: Int, rows: [List<Int>], column: Int, count: Int) {
  require 0 <= i < rows.size, count <= rows.size
  claim combined(unit(i, rows.size), rows, column, count)
    == if i < count { at(rows[i], column) } else { 0 }
}

proof fn combined_less(a: [Int], times: Int, b: [Int], rows: [List<Int>], column: Int, count: Int) {
  require count <= a.size
  claim combined(less(1, a, times, b), rows, column, count)
    == combined(a, rows, column, count) - times * combined(b, rows, column, count)

  if count > 0 { combined_less(a, times, b, rows, column, count - 1) }
}

// Multiplying matrices is associative.
proof fn regrouped(
  times: [Int],
  left: [List<Int>],
  right: [List<Int>],
  width: Int,
  column: Int,
  count: Int,
) {
  require 0 <= count <= left.size, left.size == right.size, 0 <= column < width
  claim combined(times, product(left, right, width), column, count)
    == combined(partial_sum(times, left, count), right, column, right.size)

  if count == 0 {
    combined_same(partial_sum(times, left, 0), [], right, column, right.size)
  } else {
    regrouped(times, left, right, width, column, count - 1)
    (earlier, factor) = (partial_sum(times, left, count - 1), -at(times, count - 1))
    combined_less(earlier, factor, left[count - 1], right, column, right.size)
    prove partial_sum(times, left, count) == less(1, earlier, factor, left[count - 1])
  }
}
