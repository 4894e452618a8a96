import big { Integer }
import sim
import ./certificate { Reduction }
import ./lattice { Weighting }
import ./lll
import ./matrix { Matrix }
import ./primes { Primes }
import ./samples { assorted_primes, draw_primes }
import ./sweep { Sweep }

fn is_confirmed(primes: Primes, weighting: Weighting, transform: Matrix) -> Bool {
  var small = Lattice.of(primes) else panic("there are at most eight")
  small.weight(weighting)
  var rows = [[0; max_rank]; max_rank]
  for i, row in transform {
    for j, entry in row {
      rows[i][j] = entry.to_int() else panic("the weighting is light enough")
    }
  }

  confirms(small, rows)
}

fn is_certified(primes: Primes, weighting: Weighting, transform: Matrix) -> Bool {
  original = lattices.rows(primes, weighting)
  certificate.is_valid(original, Reduction {
    basis: matrix.product(transform, original),
    transform,
  })
}

fn reduced(primes: Primes, weighting: Weighting) -> Matrix {
  lll.reduce(lattices.rows(primes, weighting), matrix.identity(primes.values.size)).transform
}

const eight = [2, 3, 5, 7, 11, 13, 17, 37]

test "it confirms reduced bases, whether or not their dot products fit in a word" {
  (rank, weighting) = each((2, 0), (2, 50), (4, 1), (4, 120), (8, 0), (8, 60), (8, 250))
  primes = Primes(eight[..rank]).with_longer_logs(weighting)
  expect is_confirmed(primes, weighting, reduced(primes, weighting))
}

test "it refuses a reduced basis of only half the lattice" {
  weighting = each(0, 9, 50)
  primes = Primes([3, 5]).with_longer_logs(weighting)
  half = matrix.of_ints([[1, 0, 0], [0, 1, 0], [0, 0, 2]])
  rows = matrix.product(half, lattices.rows(primes, weighting))
  transform = matrix.product(lll.reduce(rows, matrix.identity(3)).transform, half)
  expect not is_confirmed(primes, weighting, transform)
}

test "it refuses dependent rows" {
  last: List<Int> = each([0, 0], [1, 0])
  expect not is_confirmed(Primes([3]), 0, matrix.of_ints([[1, 0], last]))
}

type Light = Int where 0 <= it <= 70

test "it never confirms a basis that the certificate refuses" (rank: Rank, weighting: Light) {
  primes = Primes(eight[..rank]).with_longer_logs(weighting + 1)
  expect_no_false_yes(primes, weighting, reduced(primes, weighting))
}

// Each way of spoiling a basis is slight, so that it sometimes stays reduced.
fn expect_no_false_yes(primes: Primes, weighting: Weighting, transform: Matrix) {
  rank = transform.size
  for _ in 0..6 {
    var spoiled = copy transform, checked_at = weighting
    (i, j) = (Sim.below(rank), Sim.below(rank))
    match Sim.below(3) {
      0 => spoiled.swap(i, j)
      1 => spoiled[i] = List.filled_by(rank, k => transform[i][k].sub(transform[j][k]))
      else => checked_at += 1
    }

    if is_confirmed(primes, checked_at, spoiled) {
      expect is_certified(primes, checked_at, spoiled)
    }
  }
}

// Returns two to eight primes, and a weighting up to where their exponents have about 55 bits.
fn any_lattice() -> (Primes, Weighting) {
  primes = Primes(draw_primes(assorted_primes, 1 + Sim.below(7)))
  weighting = Sim.below(55 * primes.values.size - 50)
  (primes.with_longer_logs(weighting + 1), weighting)
}

// Returns none if the exponents are too large to spoil. A sweep gets there sooner than `reduced`.
fn swept(primes: Primes, weighting: Weighting) -> Matrix? {
  var reductions = Sweep(primes)
  for lighter in weighting % 8..=weighting by 8 {
    reductions.reduce(primes, lighter) catch _ { return none }
  }

  rows = reductions.basis.map(ratio => ratio.exponents)
  if rows.any(row => row.any(exponent => exponent.abs() > 1 << 58)) { return none }
  matrix.of_ints(rows)
}

test "it never does so for other primes, or at heavy weightings" (_: u64) {
  set_time_limit(120s)
  (primes, weighting) = any_lattice()
  expect_no_false_yes(primes, weighting, swept(primes, weighting) else return)
}

test "it refuses a reduced basis of any half or third of a lattice" (_: u64) {
  set_time_limit(120s)
  (primes, weighting) = any_lattice()
  whole = swept(primes, weighting) else return
  var thinning = matrix.identity(whole.size)
  column = Sim.below(whole.size)
  for edit row in thinning { row[column] = Integer.from_int(Sim.below(3)) }
  thinning[column][column] = Integer.from_int(sim.one_of([2, 3]))

  part = matrix.product(thinning, whole)
  rows = matrix.product(part, lattices.rows(primes, weighting))
  transform = matrix.product(lll.reduce(rows, matrix.identity(whole.size)).transform, part)
  expect not is_confirmed(primes, weighting, transform)
}

test "a lattice's squared volume is from 1 to 4 times its least" (_: u64) {
  (primes, weighting) = any_lattice()
  var small = Lattice.of(primes) else panic("there are at most eight")
  small.weight(weighting)

  // By the Cauchy-Binet formula, it's the sum of the squares of the determinants that are left by
  // dropping one column.
  var own = matrix.one(), with_last = matrix.zero()
  for i, row in lattices.rows(primes, weighting) {
    with_last = with_last.mul(row[i].pow(2)).add(own.mul(row[row.size - 1].pow(2)))
    own = own.mul(row[i].pow(2))
  }

  expect 1 <= own.add(with_last).magnitude.bit_length() - least_volume_bits(small) <= 2
}

fn passes(first: Int, between: Int, second: Int) -> Bool {
  var dots = Gram { entries: [[0; max_rank]; max_rank], shift: 0 }
  dots.entries[0][0] = first
  dots.entries[1][0] = between
  dots.entries[1][1] = second
  dots.eliminate(2, proof_only(Source { rows: [] })) is not none
}

test "a condition that's within the error of failing isn't confirmed" {
  expect passes(1_000_000, each(499_998, -499_998), 1_000_000)
  expect not passes(1_000_000, each(500_000, -500_000), 1_000_000)
  expect passes(1_000_000, 0, 990_002) and not passes(1_000_000, 0, 990_000)
}
