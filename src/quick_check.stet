// Settles the exact check of a reduction from the leading bits of its dot products.
//
// Every number here is an integer with a bound on its error, and a condition only counts as met if
// it holds for all values within the bounds. So a yes is as sure as the certificate's, and a no
// only means that the certificate has to be asked. It shares none of the reducer's steps.
part proofs/quick_check

import ./basis { gram, is_reduced_at }
import ./lattice as lattices { Exponents, Lattice, Point, Rank, ShortPoint, max_rank, square }

// The dot products are all scaled alike, so that the largest has this many bits.
const kept_bits = 31

// The lower triangle of the Gram matrix, over 2^shift and rounded down.
type Gram { entries: Entries, shift: Size }
type Entries = [[Int; max_rank]; max_rank]

// Returns true only if these combinations of the lattice's rows span it and are LLL-reduced.
pub fn confirms(lattice: Lattice, transform: [Exponents; max_rank]) -> Bool {
  spec rows = basis.product(square(transform, lattice.rank), lattice.exact_rows(), lattice.rank + 1)
  claim if result { basis.is_reduced(rows) }

  var points = [Point.origin(); max_rank]
  for i in 0..lattice.rank { points[i] = lattice.point(transform[i]) else return false }

  var dots = Gram { entries: [[0; max_rank]; max_rank], shift: 0 }
  if not dots.set_short(lattice, points) { dots.set_long(lattice, points) }
  proof starts_near(dots, lattice, points, rows)
  volume_bits = dots.eliminate(lattice.rank, proof_only(Source { rows })) else return false

  // The squared volume is the original's times the square of the transform's determinant. That's a
  // whole number, so if it's above 0 and below 4, no point of the lattice was lost.
  volume_bits <= least_volume_bits(lattice) + 2
}

// Returns false if a dot product doesn't fit in a word.
inline fn Gram.set_short(edit self, lattice: Lattice, points: [Point; max_rank]) -> Bool {
  claim if result { @leads(lattice, points) }

  var short = [ShortPoint.origin(); max_rank], longest = 0
  for i in 0..lattice.rank {
    invariant every done in 0..i { short[done].is_copy_of(lattice, points[done]) }

    if not short[i].set(lattice, points[i]) { return false }
    longest = max(longest, short[i].dot(short[i]))
  }

  shift = max(u64(longest).bit_width() - kept_bits, 0)
  for i in 0..lattice.rank {
    invariant every row in 0..i {
      row_leads(@entries[row], shift, lattice, points, row, row + 1)
    }

    edit row = @entries[i]
    for j in 0..i + 1 {
      invariant row_leads(row, shift, lattice, points, i, j)

      row[j] = short[i].dot(short[j]) >> shift
    }
  }

  @shift = shift
  true
}

fn Gram.set_long(edit self, lattice: Lattice, points: [Point; max_rank]) {
  claim @leads(lattice, points)

  @shift = 0
  for point in points[..lattice.rank] {
    @shift = max(@shift, lattice.dot<8>(point, point).bit_width() - kept_bits)
  }

  shift = @shift
  for i in 0..lattice.rank {
    edit row = @entries[i]
    for j in 0..i + 1 {
      invariant row_leads(row, shift, lattice, points, i, j)

      row[j] = lattice.leading_dot(points[i], points[j], shift)
    }
  }
}

// Takes each row's shadow out of the later ones, so that entry [k][k] becomes |b*(k)|^2, and [i][k]
// mu(i, k) times that. If the LLL conditions are sure to hold, it returns n such that the squared
// volume is at most 2^n.
inline fn Gram.eliminate(edit self, rank: Rank, source: ProofOnly<Source>) -> Int? {
  spec rows = source.rows
  spec is_theirs = rows.size == rank and (old self).is_of(rows)
  claim if is_theirs and result is not none { basis.is_reduced(rows) }

  var error = 1, volume = Product {}
  spec var scale = 1 << @shift
  for k in 0..rank {
    invariant error >= 1
    invariant if is_theirs {
      are_near(@entries, rows, k, scale, error) and every done in 0..k { is_reduced_at(rows, done) }
    }

    pivot = @entries[k][k]
    if not error < pivot <= 1 << kept_bits { return none }
    volume.times_rounding_up(pivot + error)

    // The Lovász condition: the next row's shadow, before this one is taken out of it, is at least
    // 99/100 of this one's.
    if k + 1 < rank and 100 * (@entries[k + 1][k + 1] - error) < 99 * (pivot + error) {
      return none
    }

    spec before = @entries
    if not @take_out(k, rank, error) { return none }
    proof if is_theirs { column_is_settled(before, @entries, rows, k, scale, error) }
    spec scale = gram(rows, k, k, k) * gram(rows, k, k, k) * scale

    // With each |mu| at most 1/2, errors of e in a, b and the pivot move a * b / pivot by at most
    // e/2 + e/2 + e/4. The two roundings add under 2.
    error = (9 * error).ceil_div(4) + 2
  }

  volume.bits() + rank * @shift
}

// Takes row k's shadow out of the later rows. Returns false unless the size condition,
// |mu(i, k)| <= 1/2, is sure to hold for each.
inline fn Gram.take_out(edit self, k: Size, rank: Rank, error: Int) -> Bool {
  proved require k < rank and @entries[k][k] > 0
  claim if result { is_taken_out(old @entries, @entries, k, rank, error) }

  pivot = @entries[k][k]
  for i in k + 1..rank {
    invariant every row in 0..max_rank {
      every column in 0..max_rank {
        if row >= i or column <= k { @entries[row][column] == (old @entries)[row][column] }
      }
    }

    entry = @entries[i][k]
    if 2 * (entry.abs() + error) > pivot - error { return false }

    mu = (entry << kept_bits) / pivot
    spec before = @entries
    for j in k + 1..i + 1 {
      invariant every row in 0..max_rank {
        every column in 0..max_rank {
          @entries[row][column]
            == before[row][column]
              - if row == i and k < column < j {
                rounded(entry, before[column][k], pivot)
              } else {
                0
              }
        }
      }

      @entries[i][j] -= (mu * @entries[j][k]) >> kept_bits
    }
  }

  true
}

// Returns n such that the lattice's squared volume is at least 2^n. That volume is the product of
// the squares, times 1 plus the sum over the rows of (last entry / own entry)^2, and each of those
// ratios is at least 2^weighting. It's only just above, so the volume is under 3.1 * 2^n.
inline fn least_volume_bits(lattice: Lattice) -> Int {
  var volume = Product {}
  for entry in lattice.own_entries[..lattice.rank] {
    volume.times_rounding_down((Int(entry) * entry) >> 16)
  }

  volume.times_rounding_down(lattice.rank)
  volume.bits() - 1 + 16 * lattice.rank + 2 * lattice.weighting
}

// A product of positive numbers under 2^32, which is kept as its leading bits times 2^shift.
type Product { leading: Int = 1, shift: Int = 0 }

inline fn Product.times_rounding_down(edit self, factor: Int) {
  excess = max(u64(@leading * factor).bit_width() - 30, 0)
  @leading = (@leading * factor) >> excess
  @shift += excess
}

inline fn Product.times_rounding_up(edit self, factor: Int) {
  @times_rounding_down(factor)
  @leading += 1
}

// The product is from 2^(bits - 1) up to 2^bits.
inline fn Product.bits(self) -> Int { u64(@leading).bit_width() + @shift }
