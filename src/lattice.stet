// The lattice whose short vectors are commas.
//
// Row i stands for prime i. It has the prime's logarithm in column i, and 2^weighting times that in
// a last column. So in a combination of rows, the first columns measure a ratio's complexity and
// the last one its size, and a short vector is both simple and small.
part proofs/lattice

import big { power }
import ./basis { dot_of_first, less }
import ./logarithm { Digit, digit_bits, first_digit_fraction_bits, leading_value }
import ./matrix { Matrix }
import ./primes { Primes, digits_at }
import ./proofs/power_laws
import ./wide { Wide, halves }

// At weighting k, a ratio's size counts 2^k times as much as its complexity. By 1000, the exponents
// of a dozen primes have long outgrown 64 bits.
pub type Weighting = Int where 0 <= it <= 1000

// The lattice's entries have this many bits after the point.
const fraction_bits = 16

pub spec fn exact_rows(primes: Primes, weighting: Int) -> [List<Int>] {
  bordered(cut_logs(primes, fraction_bits), cut_logs(primes, fraction_bits + weighting))
}

// Row i has own[i] in column i, and last[i] in one more column.
spec fn bordered(own: [Int], last: [Int]) -> [List<Int>] {
  range_list(0, own.size).map(i => {
    range_list(0, own.size + 1).map(column => {
      if column == own.size { basis.at(last, i) } else if column == i { own[i] } else { 0 }
    })
  })
}

// The logarithms, with this many bits after the point.
spec fn cut_logs(primes: Primes, bits: Int) -> [Int] {
  count = primes.log_digits.size
  range_list(0, primes.values.size).map(i => {
    leading_value(digits_at(primes.log_digits, i), count)
      / power(2, first_digit_fraction_bits + digit_bits * (count - 1) - bits)
  })
}

// The rows, for any number of primes. Their logarithms need `weighting` more bits than usual.
pub fn rows(primes: Primes, weighting: Weighting) -> Matrix {
  claim matrix.row_values(result) == exact_rows(primes, weighting)

  spare_bits = primes.log_bits() - fraction_bits
  List.filled_by(primes.values.size, i => {
    log = primes.log(i)
    var row = List.filled(primes.values.size, matrix.zero())
    row[i] = log.shr(spare_bits)
    row.push(log.shr(spare_bits - weighting))
    row
  })
}

// The spec asks for speed with up to eight primes, and the rest of this module is for those.
pub const max_rank = 8

// How many rows a lattice has, which is one for each prime.
pub type Rank = Int where 2 <= it <= max_rank

// Any past the last prime are zero.
pub type Exponents = [Int; max_rank]

// The part of a transform that's in use.
pub spec fn square(transform: [Exponents], rank: Int) -> [List<Int>] {
  require 0 <= rank <= min(transform.size, max_rank)

  transform[..rank].map(row => row[..rank])
}

// A logarithm is under 64.
type OwnEntry = i32 where 0 <= it < 1 << (6 + fraction_bits)
type CutBits = Int where 1 <= it <= digit_bits

// The same lattice as `rows`, in machine words.
pub type Lattice {
  pub readonly rank: Rank,
  pub readonly weighting: Weighting = 0,
  pub readonly own_entries: [OwnEntry; max_rank],  // each row's, in its own column
  log_digits: List<[Digit; max_rank]>,

  // The last column is this many whole digits of the logarithms, and then the top of the next.
  whole_digits: Size = 0,
  cut_digits: [Digit; max_rank] = [0; max_rank],
  cut_bits: CutBits = 1,
}
  claim every i in @rank..max_rank {
    @own_entries[i] == 0 and @cut_digits[i] == 0 and every digits in @log_digits { digits[i] == 0 }
  }

// Returns none if there are too many primes.
pub fn Lattice.of(primes: Primes) -> Lattice? {
  claim if result is some(lattice) { lattice.is_of(primes) }

  rank = try Rank.of(primes.values.size)
  var log_digits = List.filled(primes.log_digits.size, [Digit(0); max_rank])
  for place, digits in primes.log_digits { log_digits[place][..rank].copy_from(digits) }

  var own_entries = [OwnEntry(0); max_rank]
  for i, digit in log_digits[0] {
    own_entries[i] = i32(digit >> (first_digit_fraction_bits - fraction_bits))
  }

  var lattice = Lattice { rank, own_entries, log_digits }
  lattice.weight(0)
  lattice
}

pub fn Lattice.weight(edit self, weighting: Weighting) {
  claim @weighting == weighting and @is_weighted()

  bits = digit_bits - first_digit_fraction_bits + fraction_bits + weighting
  @weighting = weighting
  @whole_digits = (bits - 1) / digit_bits
  @cut_bits = bits - @whole_digits * digit_bits
  for i in 0..max_rank {
    @cut_digits[i] = @log_digits[@whole_digits][i] >> (digit_bits - @cut_bits)
  }
}

// No reduced basis whose exponents fit in 64 bits comes near this.
type LastEntry = i128 where -(1 << 96) < it < 1 << 96

// A combination of the rows, and its entry in the last column.
pub type Point { pub readonly exponents: Exponents = [0; max_rank], size: LastEntry = 0 }

pub fn Point.origin() -> Point { Point {} }

// Returns none if the point is too far out.
pub inline fn Lattice.point(self, exponents: Exponents) -> Point? {
  claim if result is some(point) { point.exponents == exponents and @has(point) }

  // The terms of a short vector cancel, so the sum stays small as its places are added.
  var size = i128(0)
  for place, digits in @log_digits[..@whole_digits] {
    invariant size == basis.dot(exponents, @leading_digits(place))

    proof one_more_digit(self, exponents, place)
    size = (try Partial.of(size)) * (1 << digit_bits) + digit_sum(exponents, digits)
  }

  proof basis.dot_is_linear(
    exponents,
    1 << @cut_bits,
    @leading_digits(@whole_digits),
    -1,
    @cut_digits,
    max_rank,
  )
  size = (try Partial.of(size)) * (1 << @cut_bits) + digit_sum(exponents, @cut_digits)
  Point { exponents, size: try LastEntry.of(size) }
}

type Partial = i128 where -(1 << 66) < it < 1 << 66

inline fn digit_sum(exponents: Exponents, digits: [Digit; max_rank]) -> i128 {
  claim result == basis.dot(exponents, digits)

  var sum = i128(0)
  for i in 0..max_rank { sum += i128(exponents[i]) * digits[i] }

  sum
}

// Returns false, and leaves the point of no use, if the difference is too far out.
pub inline fn Point.subtract_multiple(edit self, times: i32, other: Point) -> Bool {
  claim if result {
    every i, exponent in @exponents { exponent == (old @exponents)[i] - times * other.exponents[i] }
  }

  for i in 0..max_rank {
    multiple = other.exponents[i].checked_mul(times) else return false
    @exponents[i] = @exponents[i].checked_sub(multiple) else return false
  }

  @size = LastEntry.of(@size - other.size * times) else return false
  true
}

// A point whose dot products are under 2^62.
pub type ShortPoint { entries: [Short; max_rank] = [0; max_rank], last: Short = 0 }
type Short = i32 where -(1 << 29) <= it < 1 << 29

pub fn ShortPoint.origin() -> ShortPoint { ShortPoint {} }

// Returns false, and leaves this point of no use, if the other is too far out.
pub inline fn ShortPoint.set(edit self, lattice: Lattice, point: Point) -> Bool {
  claim if result { @is_copy_of(lattice, point) }

  for i in 0..max_rank {
    exponent = i32.of(point.exponents[i]) else return false
    @entries[i] = Short.of(Int(exponent) * lattice.own_entries[i]) else return false
  }

  @last = Short.of(point.size) else return false
  true
}

pub inline fn ShortPoint.dot(self, other: ShortPoint) -> Int {
  claim result == @exact_dot(other)

  var sum = 0
  for i in 0..max_rank { sum += Int(@entries[i]) * other.entries[i] }

  sum + Int(@last) * other.last
}

// The dot product of any two points.
pub fn Lattice.dot<room>(self, a: Point, b: Point) -> Wide<room> {
  (low, middle, high) = @dot_columns(a, b)
  Wide<room>.of_columns(low, middle, high)
}

// The dot product over 2^shift, rounded down. That has to fit in a word.
pub fn Lattice.leading_dot(self, a: Point, b: Point, shift: Size) -> Int {
  claim result * (1 << shift) <= @exact_dot(a, b) < (result + 1) * (1 << shift)

  (low, middle, high) = @dot_columns(a, b)
  unit = i128(1) << digit_bits
  dropped = min(shift / digit_bits, 2)
  rest = match dropped {
    0 => low + (middle + high * unit) * unit
    1 => (low >> digit_bits) + middle + high * unit
    else => (((low >> digit_bits) + middle) >> digit_bits) + high
  }

  proof shifts_in_two(@exact_dot(a, b), rest, dropped * digit_bits, shift - dropped * digit_bits)
  Int(rest >> (shift - dropped * digit_bits))
}

// The dot product as three columns, each worth 2^60 of the last.
inline fn Lattice.dot_columns(self, a: Point, b: Point) -> (i128, i128, i128) {
  claim result.0 + result.1 * (1 << digit_bits) + result.2 * (1 << (2 * digit_bits))
    == @exact_dot(a, b)

  (a_low, a_high) = halves(a.size)
  (b_low, b_high) = halves(b.size)
  var low = i128(a_low) * b_low, middle = i128(a_low) * b_high + i128(a_high) * b_low
  spec from_sizes = low + middle * (1 << digit_bits)
  for i in 0..max_rank {
    invariant low + middle * (1 << digit_bits)
      == from_sizes + dot_of_first(@own_part(a), @own_part(b), i)

    (scaled_low, scaled_high) =
      halves(i128(a.exponents[i]) * (Int(@own_entries[i]) * @own_entries[i]))
    low += i128(scaled_low) * b.exponents[i]
    middle += i128(scaled_high) * b.exponents[i]
  }

  (low, middle, i128(a_high) * b_high)
}
