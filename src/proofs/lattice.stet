part of lattice

// Returns true if the lattice has these primes' logarithms.
pub spec fn Lattice.is_of(self, primes: Primes) -> Bool {
  @rank == primes.values.size
    and @log_digits.size == primes.log_digits.size
    and every i in 0..@rank {
      @own_entries[i] == primes.log_digits[0][i] >> (first_digit_fraction_bits - fraction_bits)
        and every place, digits in @log_digits { digits[i] == primes.log_digits[place][i] }
    }
}

// Returns true if the last column is cut where the weighting says.
pub spec fn Lattice.is_weighted(self) -> Bool {
  @whole_digits < @log_digits.size
    and digit_bits * @whole_digits + @cut_bits
      == digit_bits - first_digit_fraction_bits + fraction_bits + @weighting
    and every i in 0..max_rank {
      @cut_digits[i] == @log_digits[@whole_digits][i] >> (digit_bits - @cut_bits)
    }
}

spec fn Lattice.digits_of(self, i: Int) -> [Digit] {
  @log_digits.map(digits => digits.get(i) else 0)
}

spec fn Lattice.leading_digits(self, count: Int) -> [Int] {
  range_list(0, max_rank).map(i => leading_value(@digits_of(i), count))
}

spec fn Lattice.last_column(self) -> [Int] {
  less(1 << @cut_bits, @leading_digits(@whole_digits), -1, @cut_digits)
}

// The rows that the words stand for.
pub spec fn Lattice.exact_rows(self) -> [List<Int>] {
  bordered(@own_entries[..@rank].map(entry => Int(entry)), @last_column())
}

pub spec fn Lattice.has(self, point: Point) -> Bool {
  point.size == basis.dot(point.exponents, @last_column())
}

// A point's entries, but for the last.
spec fn Lattice.own_part(self, point: Point) -> [Int] {
  range_list(0, max_rank).map(i => point.exponents[i] * @own_entries[i])
}

pub spec fn Lattice.exact_dot(self, a: Point, b: Point) -> Int {
  basis.dot(@own_part(a), @own_part(b)) + a.size * b.size
}

spec fn ShortPoint.values(self) -> [Int] { @entries.map(entry => Int(entry)) }

pub spec fn ShortPoint.is_copy_of(self, lattice: Lattice, point: Point) -> Bool {
  @values() == lattice.own_part(point) and @last == point.size
}

pub spec fn ShortPoint.exact_dot(self, other: ShortPoint) -> Int {
  basis.dot(@values(), other.values()) + @last * other.last
}

proof fn one_more_digit(lattice: Lattice, exponents: Exponents, place: Int) {
  require 0 <= place < lattice.log_digits.size
  claim basis.dot(exponents, lattice.leading_digits(place + 1))
    == basis.dot(exponents, lattice.leading_digits(place)) * (1 << digit_bits)
      + basis.dot(exponents, lattice.log_digits[place])

  (leading, digits) = (lattice.leading_digits(place), lattice.log_digits[place])
  prove lattice.leading_digits(place + 1) == less(1 << digit_bits, leading, -1, digits)
  basis.dot_is_linear(exponents, 1 << digit_bits, leading, -1, digits, max_rank)
}

proof fn shifts_in_two(n: Int, rest: Int, first: Int, second: Int) {
  require first >= 0, second >= 0, rest * (1 << first) <= n < (rest + 1) * (1 << first)
  claim (rest >> second) * (1 << (first + second))
    <= n
    < ((rest >> second) + 1) * (1 << (first + second))
}

// The lattice in words is the one in integers of any size.
pub proof fn words_are_exact(lattice: Lattice, primes: Primes) {
  require lattice.is_of(primes), lattice.is_weighted()
  claim lattice.exact_rows() == exact_rows(primes, lattice.weighting)

  own = cut_logs(primes, fraction_bits)
  last = cut_logs(primes, fraction_bits + lattice.weighting)
  prove every i in 0..lattice.rank {
    own[i] == lattice.own_entries[i] and last[i] == lattice.last_column()[i]
  } by {
    digits = lattice.digits_of(i)
    prove digits == digits_at(primes.log_digits, i)
    cut_inside_a_digit(digits, 0, digit_bits - first_digit_fraction_bits + fraction_bits)
    cut_inside_a_digit(digits, lattice.whole_digits, lattice.cut_bits)
  }
}

proof fn cut_inside_a_digit(digits: [Digit], whole: Int, cut: Int) {
  require 0 <= whole < digits.size, 0 <= cut <= digit_bits
  claim leading_value(digits, digits.size) / power(2, digit_bits * (digits.size - whole) - cut)
    == leading_value(digits, whole) * (1 << cut) + (digits[whole] >> (digit_bits - cut))

  (below, spare) = (digit_bits * (digits.size - whole - 1), digit_bits - cut)
  logarithm.leading_is_quotient(digits, whole + 1, digits.size)
  big.exponents_add(2, below, spare)
  big.division_by_product(leading_value(digits, digits.size), power(2, below), power(2, spare))
  power_laws.shift_is_quotient(digits[whole], spare)
  division_is_unique(
    leading_value(digits, whole + 1),
    power(2, spare),
    leading_value(digits, whole) * (1 << cut) + digits[whole] / power(2, spare),
    digits[whole] % power(2, spare),
  )
}

// A point stands for a combination of the rows.
pub spec fn Lattice.vector(self, point: Point) -> [Int] {
  basis.combination(point.exponents[..@rank], @exact_rows(), @rank + 1)
}

pub proof fn dot_is_of_vectors(lattice: Lattice, a: Point, b: Point) {
  require lattice.has(a), lattice.has(b)
  claim lattice.exact_dot(a, b) == basis.dot(lattice.vector(a), lattice.vector(b))

  // Each vector is its point's entries, without the zeros past the last prime.
  vector_entries(lattice, a)
  vector_entries(lattice, b)
  basis.same_dot(
    lattice.vector(a),
    lattice.vector(b),
    lattice.rank,
    lattice.own_part(a),
    lattice.own_part(b),
    max_rank,
  )
}

proof fn vector_entries(lattice: Lattice, point: Point) {
  require lattice.has(point)
  claim lattice.vector(point) == lattice.own_part(point)[..lattice.rank] + [point.size]

  (rank, last) = (lattice.rank, lattice.last_column())
  own = lattice.own_entries[..rank].map(entry => Int(entry))
  prove every i in rank..max_rank { last[i] == 0 } by {
    zero_digits(lattice.digits_of(i), lattice.whole_digits)
  }

  basis.same_dot(point.exponents[..rank], last, rank, point.exponents, last, max_rank)
  prove every column in 0..=rank {
    lattice.vector(point)[column]
      == if column < rank { lattice.own_part(point)[column] } else { point.size }
  } by {
    combined_bordered(point.exponents[..rank], own, last, column, rank)
  }
}

proof fn zero_digits(digits: [Digit], count: Int) {
  require every digit in digits { digit == 0 }
  claim leading_value(digits, count) == 0
}

proof fn combined_bordered(times: [Int], own: [Int], last: [Int], column: Int, count: Int) {
  require 0 <= count <= own.size, 0 <= column <= own.size
  claim basis.combined(times, bordered(own, last), column, count)
    == if column == own.size {
      dot_of_first(times, last, count)
    } else if column < count {
      basis.at(times, column) * own[column]
    } else {
      0
    }

  if count > 0 { combined_bordered(times, own, last, column, count - 1) }
}
