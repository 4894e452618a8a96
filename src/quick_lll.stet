// The all-integer LLL of lll.stet in integers of a fixed width, for up to eight primes.
//
// It keeps the same exact volumes and numerators, and takes the same steps. It gives up if a number
// might not fit, or if the leading bits of two numbers don't show which is larger.
//
// One bound keeps every number in range. Column j holds the squared volume of the first j rows
// times dot products of shadows of rows, and no shadow is longer than its row.
import ./basis { is_invertible }
import ./lattice { Exponents, Lattice, Point, ShortPoint, max_rank, square }
import ./logarithm { digit_bits }
import ./wide { Divisor, Factor, Wide, Window, halves, short_room }

type Row = Int where 0 <= it < max_rank
type RowCount = Int where 0 <= it <= max_rank
type Bits = Int where 0 <= it < 1 << 16

pub type GaveUp {}

// A volume is from `leading` to `leading + 1`, times 2^shift.
const leading_bits = 30

type Estimate {
  leading: Int where 1 << (leading_bits - 1) <= it < 1 << leading_bits = 1 << (leading_bits - 1),
  shift: Int where -leading_bits < it < 1 << 16 = 1 - leading_bits,
}

inline fn Estimate.bits(self) -> Int { @shift + leading_bits }

// What every row needs in order to have row k's shadow taken out of it.
type Step<room> {
  divisor: Divisor<room> = Divisor<room>.new(),  // the volume before row k
  pivot: Factor<room> = Factor<room>.new(),      // the volume with row k, over that
  has_divisor: Bool = false,
  pivot_digits: Size = 0,
}

// It can be used again and again, which saves clearing its tables.
pub type Reducer<room> {
  points: [Point; max_rank] = [Point.origin(); max_rank],
  short_points: [ShortPoint; max_rank] = [ShortPoint.origin(); max_rank],  // if room is short

  // minors[i][i] is the squared volume of rows 0 to i, and [i][j] is mu(i, j) times minors[j][j].
  // A row's are only worked out once the reduction reaches it, so earlier swaps cost it nothing.
  minors: [[Wide<room>; max_rank]; max_rank] = [[Wide<room>.zero(); max_rank]; max_rank],
  reached: RowCount = 0,

  volumes: [Estimate; max_rank + 1] = [Estimate {}; max_rank + 1],  // of the first i rows
  length_bits: Bits = 0,  // No reached row's squared length has ever had more.
  windows: [Window<room>; max_rank],  // where each column has the scale of its volume's estimate
  steps: [Step<room>; max_rank] = [Step<room> {}; max_rank],
}

pub fn Reducer.new<room>() -> Reducer<room> { Reducer { windows: [Window<room>(0); max_rank] } }

// Reduces the lattice, beginning from `transform`. If it gives up, that's left as it was.
pub fn Reducer.reduce<room>(edit self, lattice: Lattice, edit transform: [Exponents; max_rank]) {
  proved require is_invertible(square(transform, lattice.rank))
  claim is_invertible(square(transform, lattice.rank))

  @reached = 0
  @length_bits = 0
  for i in 0..lattice.rank { @points[i] = lattice.point(transform[i]) else fail GaveUp {} }

  @reach(lattice, 0)
  var k = 1  // The rows before k are reduced.
  while k < lattice.rank {
    // This holds whatever the minors say, so it doesn't rest on their having enough digits.
    invariant is_invertible(exponents_of(@points, lattice))

    if k == @reached { @reach(lattice, k) }
    @shorten(lattice, k, k - 1)
    if @needs_swap(k) {
      spec before = exponents_of(@points, lattice)
      @swap_with_previous(k)
      proof basis.swap_stays_invertible(before, exponents_of(@points, lattice), k, k - 1)
      k = max(k - 1, 1)
    } else {
      for j in reverse 0..k - 1 { @shorten(lattice, k, j) }
      k += 1
    }
  }

  for i in 0..lattice.rank { transform[i] = @points[i].exponents }
}

spec fn exponents_of(points: [Point; max_rank], lattice: Lattice) -> [List<Int>] {
  points[..lattice.rank].map(point => point.exponents[..lattice.rank])
}

// The entries of column j are under 2^this in size.
inline fn Reducer.column_bits<room>(self, j: Row) -> Int { @volumes[j].bits() + @length_bits }

// Fails unless a number this large has room, with enough over to read its leading bits.
inline fn check_room<room>(bits: Size) {
  if bits + leading_bits + 2 > room * digit_bits { fail GaveUp {} }
}

// Works out row i's minors from its dot products, as `lll.Reducer.new` does.
fn Reducer.reach<room>(edit self, lattice: Lattice, i: Row) {
  if room == short_room { @start_short_row(lattice, i) } else { @start_long_row(lattice, i) }
  for k in (if room == short_room { 2 } else { 0 })..i { @take_out_shadow(i, k) }
  @estimate_volume(i)
  @steps[i].has_divisor = false
  @steps[i].pivot_digits = 0
  @reached = i + 1
}

// Where the dot products fit in a word, the shadows of rows 0 and 1 can be taken out at once.
// What's left is a 3 by 3 determinant of dot products, which needs no division.
inline fn Reducer.start_short_row<room>(edit self, lattice: Lattice, i: Row) {
  @measure_short_row(lattice, i)
  (point, second) = (@short_points[i], @short_points[1])
  with_first = point.dot(@short_points[0])
  @minors[i][0] = Wide<room>.of(with_first)
  if i == 0 { return }

  with_second = point.dot(second)
  (first_length, between) = (@minors[0][0].to_int(), @minors[1][0].to_int())
  second_length = second.dot(second)
  numerator = i128(first_length) * with_second - i128(between) * with_first
  @minors[i][1] = Wide<room>.of(numerator)

  cofactors = [
    halves(i128(first_length) * second_length - i128(between) * between),
    halves(-numerator),
    halves(i128(between) * with_second - i128(second_length) * with_first),
  ]

  for j in 2..=i {
    other = @short_points[j]
    dots = [point.dot(other), second.dot(other), @minors[j][0].to_int()]
    var low = i128(0), high = i128(0)
    for k in 0..3 {
      low += i128(cofactors[k].0) * dots[k]
      high += i128(cofactors[k].1) * dots[k]
    }

    @minors[i][j] = Wide<room>.of_columns(low, high, 0)
  }
}

inline fn Reducer.measure_short_row<room>(edit self, lattice: Lattice, i: Row) {
  if not @short_points[i].set(lattice, @points[i]) { fail GaveUp {} }
  @length_bits = max(@length_bits, u64(@short_points[i].dot(@short_points[i])).bit_width())
  if @length_bits >= digit_bits { fail GaveUp {} }
}

fn Reducer.start_long_row<room>(edit self, lattice: Lattice, i: Row) {
  for j in 0..=i { @minors[i][j] = lattice.dot<room>(@points[i], @points[j]) }
  @length_bits = max(@length_bits, @minors[i][i].bit_width())
}

// Returns how many digits a quotient by the volume of the first k rows needs, if it has this many
// bits, and gets that divisor ready.
inline fn Reducer.prepare_division<room>(edit self, k: Row, bits: Size) -> Size {
  edit step = @steps[k]
  if not step.has_divisor {
    if k == 0 {
      step.divisor.set(Wide<room>.of(1))
    } else {
      step.divisor.set(@minors[k - 1][k - 1])
    }

    step.has_divisor = true
  }

  count = step.divisor.digits_for(bits)
  if count > room { fail GaveUp {} }
  count
}

inline fn Reducer.take_out_shadow<room>(edit self, i: Row, k: Row) {
  count = @prepare_division(k, @column_bits(k + 1))
  edit step = @steps[k]
  if step.pivot_digits < count {
    step.pivot.set(false, @minors[k][k], step.divisor, count)
    step.pivot_digits = count
  }

  var shadow = Factor<room>.new()
  shadow.set(true, @minors[i][k], step.divisor, count)
  for j in k + 1..i {
    @minors.edit_two(i, j, (row, other) => {
      row[j].combine(step.pivot, shadow, other[k], step.divisor, count)
    })
  }

  @minors[i].edit_two(i, k, (own, other) => {
    own.combine(step.pivot, shadow, other, step.divisor, count)
  })
}

// Reads the leading bits of minors[i][i].
inline fn Reducer.estimate_volume<room>(edit self, i: Row) {
  check_room<room>(@column_bits(i))
  shift = max(@column_bits(i) - (digit_bits - 1), 0)
  leading = @minors[i][i].leading(Window<room>(shift))
  excess = u64(leading).bit_width() - leading_bits
  if excess < 0 { fail GaveUp {} }
  @volumes[i + 1] = Estimate { leading: leading >> excess, shift: shift + excess }
  @windows[i] = Window<room>(shift + excess)
}

// Returns minors[i][j] on the scale of the estimate of minors[j][j], rounded down.
inline fn Reducer.numerator<room>(self, i: Row, j: Row) -> Int {
  if @column_bits(j) >= @volumes[j + 1].shift + digit_bits { fail GaveUp {} }
  @minors[i][j].leading(@windows[j])
}

// Subtracts the multiple of row j from row k that brings mu(k, j) within a half of zero.
inline fn Reducer.shorten<room>(edit self, lattice: Lattice, k: Row, j: Row) {
  proved require j < k < lattice.rank and is_invertible(exponents_of(@points, lattice))
  claim if succeeds { is_invertible(exponents_of(@points, lattice)) }

  numerator = @numerator(k, j)
  volume = @volumes[j + 1].leading
  if 2 * (numerator.abs() + 1) < volume { return }

  // The numerator is off by under 1, and so is each of the volumes that are taken from it.
  times = i32((2 * numerator + volume).floor_div(2 * volume))
  rest = numerator - volume * times
  if 2 * (rest.abs() + Int(times).abs() + 1) >= volume { fail GaveUp {} }
  @subtract_row(lattice, k, j, times)
}

fn Reducer.subtract_row<room>(edit self, lattice: Lattice, k: Row, j: Row, times: i32) {
  proved require j < k < lattice.rank and is_invertible(exponents_of(@points, lattice))
  claim if succeeds { is_invertible(exponents_of(@points, lattice)) }

  spec before = exponents_of(@points, lattice)
  fits = @points.edit_two(k, j, (point, other) => point.subtract_multiple(times, other))
  if not fits { fail GaveUp {} }
  proof basis.subtraction_stays_invertible(before, exponents_of(@points, lattice), k, j, times)

  if room == short_room {
    @measure_short_row(lattice, k)
  } else {
    point = @points[k]
    @length_bits = max(@length_bits, lattice.dot<short_room>(point, point).bit_width())
  }

  @minors.edit_two(k, j, (row, other) => {
    for column in 0..=j {
      check_room<room>(@volumes[column].bits() + @length_bits)
      row[column].subtract_multiple(times, other[column])
    }
  })
}

// The Lovász condition fails exactly when a swap would take more than 1% off the volume before row
// k. With its neighbors as a and c, that volume b would become (a * c + minors[k][k - 1]^2) / b.
// Row k has to have been shortened by the one before it.
inline fn Reducer.needs_swap<room>(self, k: Row) -> Bool {
  (a, b, c) = (@volumes[k - 1], @volumes[k], @volumes[k + 1])
  scale = a.shift + c.shift - 2 * b.shift
  if scale > 2 { return false }

  between = @numerator(k, k - 1)
  cross = (((a.leading * c.leading) << 2) >> min(2 - scale, 63)) + between * between
  limit = b.leading * b.leading / 100 * 99

  // Each factor is off by under 1 in 2^29, and the terms by under 2^34 together.
  if (cross - limit).abs() < 1 << 35 { fail GaveUp {} }
  cross < limit
}

// Swaps rows k - 1 and k. That changes only one volume, the one before row k.
inline fn Reducer.swap_with_previous<room>(edit self, k: Row) {
  claim if succeeds {
    k >= 1 and every i, point in @points {
      point.exponents
        == (old @points)[if i == k { k - 1 } else if i == k - 1 { k } else { i }].exponents
    }
  }

  has_later_rows = k + 1 < @reached
  count = @prepare_division(k, if has_later_rows { @column_bits(k) } else { @volumes[k].bits() })
  divisor = @steps[k].divisor
  var after = Factor<room>.new(), between = Factor<room>.new()
  after.set(false, @minors[k][k], divisor, count)
  between.set(false, @minors[k][k - 1], divisor, count)

  var volume = if k == 1 { Wide<room>.of(1) } else { @minors[k - 2][k - 2] }
  if has_later_rows {
    var before = Factor<room>.new(), minus_between = Factor<room>.new()
    before.set(false, volume, divisor, count)
    minus_between.set(true, @minors[k][k - 1], divisor, count)
    for edit row in @minors[k + 1..@reached] {
      var upper = row[k - 1]
      upper.combine(after, minus_between, row[k], divisor, count)
      row.edit_two(k - 1, k, (lower, other) => {
        lower.combine(between, before, other, divisor, count)
      })

      row[k] = upper
    }
  }

  volume.combine(after, between, @minors[k][k - 1], divisor, count)
  @minors[k - 1][k - 1] = volume
  @minors.edit_two(k - 1, k, (row, other) => {
    for j in 0..k - 1 { swap(edit row[j], edit other[j]) }
  })

  @points.swap(k - 1, k)
  @short_points.swap(k - 1, k)
  @estimate_volume(k - 1)
  @steps[k - 1].pivot_digits = 0
  @steps[k].pivot_digits = 0
  @steps[k].has_divisor = false
}
