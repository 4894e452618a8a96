import sim
import ./lattice as lattices { Weighting }
import ./lll
import ./matrix { Matrix }
import ./primes { Primes }
import ./samples { assorted_primes, draw_primes }
import ./sweep { Sweep }
import ./wide_value { integer_of }

// A lattice, and a basis that was reduced at a somewhat lighter weighting.
type Start { primes: Primes, lattice: Lattice, transform: [Exponents; max_rank] }

// Returns none if the exponents outgrow 64 bits on the way.
fn any_start(heaviest: Weighting) -> Start? {
  usual = Primes(draw_primes(assorted_primes, 1 + Sim.below(7)))
  lighter = Sim.below(min(heaviest, 62 * (usual.values.size - 1)))
  weighting = lighter + sim.one_of([1, 2, Sim.below(30)])
  primes = usual.with_longer_logs(weighting)
  var reductions = Sweep(primes)
  for each in lighter % 8..=lighter by 8 {
    reductions.reduce(primes, each) catch _ { return none }
  }

  var lattice = Lattice.of(primes) else panic("there are at most eight")
  lattice.weight(weighting)
  var transform = [[0; max_rank]; max_rank]
  for i, ratio in reductions.basis { transform[i][..lattice.rank].copy_from(ratio.exponents) }
  Start { primes, lattice, transform }
}

fn big_rows(transform: [Exponents], rank: Size) -> Matrix {
  matrix.of_ints(transform[..rank].map(row => copy row[..rank]))
}

// Works the reached rows' minors out afresh by Bareiss's method, in integers of any size.
fn Reducer.expect_exact_minors<room>(self, original: Matrix) {
  exponents = @points[..@reached].map(point => copy point.exponents[..original.size])
  rows = matrix.product(matrix.of_ints(exponents), original)
  var exact = rows.map(row => rows.map(other => matrix.dot(row, other))), last = matrix.one()
  for k in 0..rows.size {
    for i in k..rows.size {
      expect integer_of(@minors[i][k]) == exact[i][k]
      expect exact[i][k].magnitude.bit_length() <= @column_bits(k)
      for j in k + 1..=i {
        cross = exact[i][j].mul(exact[k][k]).sub(exact[i][k].mul(exact[j][k]))
        exact[i][j] = matrix.exact_quotient(cross, last)
      }
    }

    last = exact[k][k]
  }
}

// Takes the reducer's steps in any order, until it gives up.
fn expect_exact_steps<room>(start: Start) {
  lattice = start.lattice
  original = lattices.rows(start.primes, lattice.weighting)
  var reducer = Reducer<room>.new()
  for i in 0..lattice.rank {
    reducer.points[i] = lattice.point(start.transform[i]) else return
  }

  for _ in 0..40 {
    reducer.take_any_step(lattice) catch _ { return }
    reducer.expect_exact_minors(original)
  }
}

fn Reducer.take_any_step<room>(edit self, lattice: Lattice) {
  if @reached < 2 or (@reached < lattice.rank and Sim.below(3) == 0) {
    return @reach(lattice, @reached)
  }

  k = 1 + Sim.below(@reached - 1)
  j = sim.one_of([k - 1, Sim.below(k)])
  @shorten(lattice, k, j)
  if j == k - 1 and @needs_swap(k) { @swap_with_previous(k) }
}

// Ten digits run out at a middling weighting, so that room is tried right up to its limit.
test "after every step, each minor is exact and within its column's bound" (_: u64) {
  set_time_limit(120s)
  match Sim.below(3) {
    0 => expect_exact_steps<8>(any_start(120) else return)
    1 => expect_exact_steps<10>(any_start(250) else return)
    else => expect_exact_steps<24>(any_start(500) else return)
  }
}

fn expect_general_basis<room>(start: Start) {
  (lattice, rank) = (start.lattice, start.lattice.rank)
  var reducer = Reducer<room>.new(), transform = start.transform
  reducer.reduce(lattice, edit transform) catch _ {
    expect transform == start.transform
    return
  }

  original = lattices.rows(start.primes, lattice.weighting)
  expect big_rows(transform, rank)
    == lll.reduce(original, big_rows(start.transform, rank)).transform
  reducer.expect_exact_minors(original)
}

test "in any room, it finds the general reducer's basis, or gives up and changes nothing" (_: u64) {
  set_time_limit(120s)
  start = any_start(500) else return
  expect_general_basis<8>(start)
  expect_general_basis<10>(start)
  expect_general_basis<24>(start)
}

test "a division gives up once its quotient and the divisor's twos would fill the room" {
  var reducer = Reducer<8>.new()
  reducer.minors[0][0] = Wide<8>.of(1 << 100)
  expect reducer.prepare_division(1, 379) == 8
  expect reducer.prepare_division(1, 380) fails GaveUp {}
}
