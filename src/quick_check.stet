// Settles the exact check of a reduction from the leading bits of its dot products.
//
// Every number here is an integer with a bound on its error, and a condition only counts as met if
// it holds for all values within the bounds. So a yes is as sure as the certificate's, and a no
// only means that the certificate has to be asked. It shares none of the reducer's steps.
import ./lattice { Exponents, Lattice, Point, Rank, ShortPoint, most_primes }

// The dot products are all scaled alike, so that the largest has this many bits.
const kept_bits = 31

// The lower triangle of the Gram matrix, over 2^shift and rounded down.
type Gram { entries: [[Int; most_primes]; most_primes], shift: Size }

// Returns true only if these combinations of the lattice's rows span it and are LLL-reduced.
pub fn confirms(lattice: Lattice, transform: [Exponents; most_primes]) -> Bool {
  var points = [Point.origin(); most_primes]
  for i in 0..lattice.rank { points[i] = lattice.point(transform[i]) else return false }

  var gram = Gram { entries: [[0; most_primes]; most_primes], shift: 0 }
  if not gram.set_short(lattice, points) { gram.set_long(lattice, points) }
  volume_bits = gram.eliminate(lattice.rank) else return false

  // The squared volume is the original's times the square of the transform's determinant. That's a
  // whole number, so if it's above 0 and below 4, no point of the lattice was lost.
  volume_bits <= least_volume_bits(lattice) + 2
}

// Returns false if a dot product doesn't fit in a word.
inline fn Gram.set_short(edit self, lattice: Lattice, points: [Point; most_primes]) -> Bool {
  var short = [ShortPoint.origin(); most_primes], longest = 0
  for i in 0..lattice.rank {
    if not short[i].set(lattice, points[i]) { return false }
    longest = max(longest, short[i].dot(short[i]))
  }

  shift = max(u64(longest).bit_width() - kept_bits, 0)
  for i in 0..lattice.rank {
    for j in 0..=i { @entries[i][j] = short[i].dot(short[j]) >> shift }
  }

  @shift = shift
  true
}

fn Gram.set_long(edit self, lattice: Lattice, points: [Point; most_primes]) {
  @shift = 0
  for point in points[..lattice.rank] {
    @shift = max(@shift, lattice.dot<8>(point, point).bit_width() - kept_bits)
  }

  for i in 0..lattice.rank {
    for j in 0..=i {
      @entries[i][j] = lattice.leading_dot(points[i], points[j], @shift)
    }
  }
}

// Takes each row's shadow out of the later ones, so that entry [k][k] becomes |b*(k)|^2, and [i][k]
// mu(i, k) times that. If the LLL conditions are sure to hold, it returns n such that the squared
// volume is at most 2^n.
inline fn Gram.eliminate(edit self, rank: Rank) -> Int? {
  var error = 1, volume = Product {}
  for k in 0..rank {
    pivot = @entries[k][k]
    if pivot <= error { return none }
    volume.times_rounding_up(pivot + error)

    // The Lovász condition: the next row's shadow, before this one is taken out of it, is at least
    // 99/100 of this one's.
    if k + 1 < rank and 100 * (@entries[k + 1][k + 1] - error) < 99 * (pivot + error) {
      return none
    }

    for i in k + 1..rank {
      // The size condition: |mu(i, k)| <= 1/2.
      entry = @entries[i][k]
      if 2 * (entry.abs() + error) > pivot - error { return none }

      mu = (entry << kept_bits) / pivot
      for j in k + 1..=i { @entries[i][j] -= (mu * @entries[j][k]) >> kept_bits }
    }

    // With each |mu| at most 1/2, errors of e in a, b and the pivot move a * b / pivot by at most
    // e/2 + e/2 + e/4. The two roundings add under 2.
    error = (9 * error).ceil_div(4) + 2
  }

  volume.bits() + rank * @shift
}

// Returns n such that the lattice's squared volume is at least 2^n. That volume is the product of
// the squares, times 1 plus the sum over the rows of (last entry / own entry)^2, and each of those
// ratios is at least 2^weighting. It's only just above, so the volume is under 3.1 * 2^n.
inline fn least_volume_bits(lattice: Lattice) -> Int {
  var volume = Product {}
  for entry in lattice.own_entries[..lattice.rank] {
    volume.times_rounding_down((Int(entry) * entry) >> 16)
  }

  volume.times_rounding_down(lattice.rank)
  volume.bits() - 1 + 16 * lattice.rank + 2 * lattice.weighting
}

// A product of positive numbers under 2^32, which is kept as its leading bits times 2^shift.
type Product { leading: Int = 1, shift: Int = 0 }

inline fn Product.times_rounding_down(edit self, factor: Int) {
  excess = max(u64(@leading * factor).bit_width() - 30, 0)
  @leading = (@leading * factor) >> excess
  @shift += excess
}

inline fn Product.times_rounding_up(edit self, factor: Int) {
  @times_rounding_down(factor)
  @leading += 1
}

// The product is from 2^(bits - 1) up to 2^bits.
inline fn Product.bits(self) -> Int { u64(@leading).bit_width() + @shift }
