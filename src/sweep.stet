// Reduces the lattice at one weighting after another.
//
// Each weighting starts from the last one's answer, which is nearly reduced already. So it takes
// only a few swaps, and the basis never holds the long entries that the original has.
import ./basis as bases { is_invertible, is_reduced }
import ./certificate { Reduction }
import ./lattice { Exponents, Lattice, Weighting, exact_rows, max_rank, square }
import ./lll
import ./matrix { Matrix }
import ./primes { Primes }
import ./quick_check
import ./quick_lll { Reducer }
import ./ratio { Ratio }
import ./wide { short_room }

pub data ExponentOverflow { weighting: Weighting }

// Eight primes need about this many digits by the time that their exponents reach 64 bits.
const long_room = 24

pub type Sweep {
  pub readonly basis: List<Ratio>,
  lattice: Lattice?,  // It's none if there are too many primes for the quick reducers.
  short: Reducer<short_room> = Reducer<short_room>.new(),
  long: Box<Reducer<long_room>>? = none,
  needs_long: Bool = false,
}
  // No comma is ever out of reach: the basis can make each prime, and so any ratio of them.
  claim is_invertible(exponents_of(@basis))
  claim if @lattice is some(small) { small.rank == @basis.size }

pub spec fn exponents_of(ratios: [Ratio]) -> [List<Int>] { ratios.map(ratio => ratio.exponents) }

// The primes need as many more bits as the heaviest weighting.
pub fn Sweep.new(primes: Primes) -> Sweep {
  claim result.is_of(primes)

  basis = List.filled_by(primes.values.size, i => Ratio.of_prime(primes, i))
  proof bases.identity_is_invertible(exponents_of(basis))
  Sweep { basis, lattice: Lattice.of(primes) }
}

pub spec fn Sweep.is_of(self, primes: Primes) -> Bool {
  @basis.size == primes.values.size
    and if @lattice is some(small) { small.is_of(primes) } else { true }
}

// The lattice's vectors that these exponents stand for.
pub spec fn vectors(exponents: [List<Int>], primes: Primes, weighting: Weighting) -> [List<Int>] {
  bases.product(exponents, exact_rows(primes, weighting), primes.values.size + 1)
}

pub fn Sweep.reduce(edit self, primes: Primes, weighting: Weighting) {
  proved require @is_of(primes)
  claim @is_of(primes)

  // The basis spans the original lattice and is reduced, whichever reducer and check it took.
  claim bases.is_same_lattice(
    vectors(exponents_of(@basis), primes, weighting),
    exact_rows(primes, weighting),
  ) by {
    bases.keeps_the_lattice(
      exponents_of(@basis),
      exact_rows(primes, weighting),
      primes.values.size + 1,
    )
  }

  claim if succeeds { is_reduced(vectors(exponents_of(@basis), primes, weighting)) }

  if @reduce_quickly(primes, weighting) { return }

  start = matrix.of_ints(@basis.map(ratio => ratio.exponents))
  transform = lll.reduce(lattice.rows(primes, weighting), start).transform
  @basis = transform.map(row => { Ratio.of_big(row) else fail ExponentOverflow { weighting } })
  prove exponents_of(@basis) == matrix.row_values(transform)
}

// Returns false, and leaves the basis alone, if the general reducer is needed.
fn Sweep.reduce_quickly(edit self, primes: Primes, weighting: Weighting) -> Bool {
  proved require @is_of(primes)
  claim @is_of(primes)
  claim if result { is_reduced(vectors(exponents_of(@basis), primes, weighting)) }

  edit small = @lattice else return false
  small.weight(weighting)
  proof lattice.words_are_exact(small, primes)
  var transform = [[0; max_rank]; max_rank]
  for i, ratio in @basis { transform[i][..small.rank].copy_from(ratio.exponents) }
  prove square(transform, small.rank) == exponents_of(@basis)

  // The numbers grow with the weighting, so once they've needed the long reducer, it goes first.
  if not @needs_long {
    @short.reduce(small, edit transform) catch _ { @needs_long = true }
  }

  if @needs_long {
    if @long is none { @long = Box.of(Reducer<long_room>.new()) }
    edit long = @long else panic("it was just made")
    long.reduce(small, edit transform) catch _ {
      @needs_long = false
      return false
    }
  }

  if transform.any(row => row.has(Int.min_value())) { return false }
  if not quick_check.confirms(small, transform) { certify(primes, weighting, transform) }
  for i, edit ratio in @basis { ratio.exponents.copy_from(transform[i][..small.rank]) }
  prove exponents_of(@basis) == square(transform, small.rank)
  true
}

fn certify(primes: Primes, weighting: Weighting, exponents: [Exponents]) {
  require primes.values.size <= min(exponents.size, max_rank)
  claim is_reduced(vectors(square(exponents, primes.values.size), primes, weighting))

  rank = primes.values.size
  original = lattice.rows(primes, weighting)
  transform = matrix.of_ints(exponents[..rank].map(row => copy row[..rank]))
  reduction = Reduction { basis: matrix.product(transform, original), transform }
  if not certificate.is_valid(original, reduction) { panic("a reduction failed its exact check") }
}
