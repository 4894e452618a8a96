// The lattice whose short vectors are commas.
//
// Row i stands for prime i. It has the prime's logarithm in column i, and 2^weighting times that in
// a last column. So in a combination of rows, the first columns measure a ratio's complexity and
// the last one its size, and a short vector is both simple and small.
import ./logarithm { Digit, digit_bits, first_digit_fraction_bits }
import ./matrix { Matrix }
import ./primes { Primes }
import ./wide { Wide, halves }

// At weighting k, a ratio's size counts 2^k times as much as its complexity. By 1000, the exponents
// of a dozen primes have long outgrown 64 bits.
pub type Weighting = Int where 0 <= it <= 1000

// The lattice's entries have this many bits after the point.
const fraction_bits = 16

// The rows, for any number of primes. Their logarithms need `weighting` more bits than usual.
pub fn rows(primes: Primes, weighting: Weighting) -> Matrix {
  spare_bits = primes.log_bits() - fraction_bits
  List.filled_by(primes.values.size, i => {
    log = primes.log(i)
    var row = List.filled(primes.values.size, matrix.zero())
    row[i] = log.shr(spare_bits)
    row.push(log.shr(spare_bits - weighting))
    row
  })
}

// The spec asks for speed with up to eight primes, and the rest of this module is for those.
pub const most_primes = 8
pub type Rank = Int where 2 <= it <= most_primes

// Any past the last prime are zero.
pub type Exponents = [Int; most_primes]

// The part of a transform that's in use.
pub spec fn square(transform: [Exponents], rank: Int) -> [List<Int>] {
  require 0 <= rank <= min(transform.size, most_primes)

  transform[..rank].map(row => row[..rank])
}

// A logarithm is under 64.
type OwnEntry = i32 where 0 <= it < 1 << (6 + fraction_bits)
type CutBits = Int where 1 <= it <= digit_bits

// The same lattice as `rows`, in machine words.
pub type Lattice {
  pub readonly rank: Rank,
  pub readonly weighting: Weighting = 0,
  pub readonly own_entries: [OwnEntry; most_primes],  // each row's, in its own column
  log_digits: List<[Digit; most_primes]>,

  // The last column is this many whole digits of the logarithms, and then the top of the next.
  whole_digits: Size = 0,
  cut_digits: [Digit; most_primes] = [0; most_primes],
  cut_bits: CutBits = 1,
}

// Returns none if there are too many primes.
pub fn Lattice.of(primes: Primes) -> Lattice? {
  claim if result is some(lattice) { lattice.rank == primes.values.size }

  rank = try Rank.of(primes.values.size)
  var log_digits = List.filled(primes.log_digits.size, [Digit(0); most_primes])
  for place, digits in primes.log_digits { log_digits[place][..rank].copy_from(digits) }

  var own_entries = [OwnEntry(0); most_primes]
  for i, digit in log_digits[0] {
    own_entries[i] = i32(digit >> (first_digit_fraction_bits - fraction_bits))
  }

  var lattice = Lattice { rank, own_entries, log_digits }
  lattice.weight(0)
  lattice
}

pub fn Lattice.weight(edit self, weighting: Weighting) {
  bits = digit_bits - first_digit_fraction_bits + fraction_bits + weighting
  @weighting = weighting
  @whole_digits = (bits - 1) / digit_bits
  @cut_bits = bits - @whole_digits * digit_bits
  for i in 0..most_primes {
    @cut_digits[i] = @log_digits[@whole_digits][i] >> (digit_bits - @cut_bits)
  }
}

// No reduced basis whose exponents fit in 64 bits comes near this.
type LastEntry = i128 where -(1 << 96) < it < 1 << 96

// A combination of the rows, and its entry in the last column.
pub type Point { pub readonly exponents: Exponents = [0; most_primes], size: LastEntry = 0 }

pub fn Point.origin() -> Point { Point {} }

// Returns none if the point is too far out.
pub inline fn Lattice.point(self, exponents: Exponents) -> Point? {
  claim if result is some(point) { point.exponents == exponents }

  // The terms of a short vector cancel, so the sum stays small as its places are added.
  var size = i128(0)
  for digits in @log_digits[..@whole_digits] {
    size = (try Partial.of(size)) * (1 << digit_bits) + digit_sum(exponents, digits)
  }

  size = (try Partial.of(size)) * (1 << @cut_bits) + digit_sum(exponents, @cut_digits)
  Point { exponents, size: try LastEntry.of(size) }
}

type Partial = i128 where -(1 << 66) < it < 1 << 66

inline fn digit_sum(exponents: Exponents, digits: [Digit; most_primes]) -> i128 {
  var sum = i128(0)
  for i in 0..most_primes { sum += i128(exponents[i]) * digits[i] }
  sum
}

// Returns false, and leaves the point of no use, if the difference is too far out.
pub inline fn Point.subtract_multiple(edit self, times: i32, other: Point) -> Bool {
  claim if result {
    every i, exponent in @exponents { exponent == (old @exponents)[i] - times * other.exponents[i] }
  }

  for i in 0..most_primes {
    multiple = other.exponents[i].checked_mul(times) else return false
    @exponents[i] = @exponents[i].checked_sub(multiple) else return false
  }

  @size = LastEntry.of(@size - other.size * times) else return false
  true
}

// A point whose dot products are under 2^62.
pub type ShortPoint { entries: [Short; most_primes] = [0; most_primes], last: Short = 0 }
type Short = i32 where -(1 << 29) <= it < 1 << 29

pub fn ShortPoint.origin() -> ShortPoint { ShortPoint {} }

// Returns false, and leaves this point of no use, if the other is too far out.
pub inline fn ShortPoint.set(edit self, lattice: Lattice, point: Point) -> Bool {
  for i in 0..most_primes {
    exponent = i32.of(point.exponents[i]) else return false
    @entries[i] = Short.of(Int(exponent) * lattice.own_entries[i]) else return false
  }

  @last = Short.of(point.size) else return false
  true
}

pub inline fn ShortPoint.dot(self, other: ShortPoint) -> Int {
  var sum = 0
  for i in 0..most_primes { sum += Int(@entries[i]) * other.entries[i] }
  sum + Int(@last) * other.last
}

// The dot product of any two points.
pub fn Lattice.dot<room>(self, a: Point, b: Point) -> Wide<room> {
  (a_low, a_high) = halves(a.size)
  (b_low, b_high) = halves(b.size)
  var low = i128(a_low) * b_low, middle = i128(a_low) * b_high + i128(a_high) * b_low
  for i in 0..most_primes {
    (scaled_low, scaled_high) =
      halves(i128(a.exponents[i]) * (Int(@own_entries[i]) * @own_entries[i]))
    low += i128(scaled_low) * b.exponents[i]
    middle += i128(scaled_high) * b.exponents[i]
  }

  Wide<room>.of_columns(low, middle, i128(a_high) * b_high)
}
