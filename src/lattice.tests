import big { Integer }
import ./lll
import ./wide_value { integer_of }

const eight = [2, 3, 5, 7, 11, 13, 17, 9_223_372_036_854_775_783]

fn exponents_of(row: [Integer]) -> Exponents {
  var exponents = [0; max_rank]
  for i, entry in row {
    exponents[i] = entry.to_int() else panic("the weighting is light enough")
  }

  exponents
}

fn short_dot(lattice: Lattice, a: Point, b: Point) -> Int? {
  var short_a = ShortPoint.origin(), short_b = ShortPoint.origin()
  if short_a.set(lattice, a) and short_b.set(lattice, b) { short_a.dot(short_b) } else { none }
}

test "nine primes don't fit" { expect Lattice.of(Primes(eight[..] + [19])) is none }

test "the points of a reduced basis have the dot products of its rows" {
  (rank, weighting) = each((2, 0), (3, 38), (3, 39), (5, 98), (5, 99), (8, 60), (8, 300), (8, 480))
  primes = Primes(eight[..rank]).with_longer_logs(weighting)
  reduction = lll.reduce(rows(primes, weighting), matrix.identity(rank))
  var lattice = Lattice.of(primes) else panic("there are at most eight")
  lattice.weight(weighting)

  points = reduction.transform.map(row => lattice.point(exponents_of(row)) else panic("it's short"))
  for i, point in points {
    for j, other in points {
      expected = matrix.dot(reduction.basis[i], reduction.basis[j])
      expect integer_of(lattice.dot<8>(point, other)) == expected
      shift = max(expected.magnitude.bit_length() - 31, 0)
      expect lattice.leading_dot(point, other, shift) == expected.shr(shift).to_int()
      if short_dot(lattice, point, other) is some(short) { expect short == expected.to_int() }
    }
  }
}

test "any points are measured and subtracted exactly, or refused" (
  first: Exponents,
  second: Exponents,
  times: i32,
  weighting: u8,
) {
  primes = Primes(eight).with_longer_logs(weighting)
  var lattice = Lattice.of(primes) else panic("there are eight")
  lattice.weight(weighting)
  basis = matrix.product(matrix.of_ints([copy first[..], copy second[..]]), rows(primes, weighting))
  var point = lattice.point(first) else return
  other = lattice.point(second) else return
  expect integer_of(lattice.dot<8>(point, other)) == matrix.dot(basis[0], basis[1])
  if short_dot(lattice, point, other) is some(short) {
    expect short == matrix.dot(basis[0], basis[1]).to_int()
  }

  if not point.subtract_multiple(times, other) { return }
  expect every i in 0..max_rank { point.exponents[i] == first[i] - i128(times) * second[i] }
  expect Integer.from_i128(point.size) == basis[0][8].sub(basis[1][8].mul_int(times))
}
