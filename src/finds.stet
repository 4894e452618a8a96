// The distinct intervals that a sweep comes across, where an interval and its inverse count as one.
import ./lattice { Weighting }
import ./primes { Primes }
import ./ratio { Ratio }

// A position in the list of finds.
pub type Id = u32

pub data Find {
  ratio: Ratio,  // It rises.
  cents: F64,
  complexity: F64,
  hash: Int,  // The hash of a sum of intervals is the sum of their hashes, wrapped.
  first_turn: Size,
  last_as_row: i32 = never_a_row,  // a weighting
}

// A find's cents are the nearest float, so they're off by at most 1.1e-16 of themselves. This part
// of them covers that for two finds, and the rounding of their sum or difference, with room to
// spare.
pub const cents_doubt = 1e-15

// It can't be -1, which at weighting 0 would pass for the last weighting in `mark_as_row`.
const never_a_row = -2

pub fn Find.is_row(self) -> Bool { @last_as_row != never_a_row }

// Numbers the candidates in the order that they come up. Each row is followed by its sum and its
// difference with each earlier row.
pub fn turn(weighting: Weighting, rank: Size, row: Size, after_row: Size) -> Size {
  (weighting * rank + row) * 2 * rank + after_row
}

pub fn Find.first_weighting(self, rank: Size) -> Weighting { @first_turn / (2 * rank * rank) }

pub type Finds {
  pub readonly list: List<Find>,
  multipliers: List<Int>,
  scratch: List<Int>,  // room for the exponents of a pair

  // A hash table that's at most a quarter full. Each slot is 0, or an Id plus 1.
  slots: List<u32>,
}

pub fn Finds.new(rank: Size, expected: Size) -> Finds {
  var multipliers = List<Int>(), seed = u64(1)
  for _ in 0..rank {
    seed = (seed ^ (seed >> 29)) *% 0x9e37_79b9_7f4a_7c15 +% 1
    multipliers.push(Int.wrap(seed | 1))
  }

  var list = List<Find>()
  list.reserve_exact(2 * expected)
  slots = List.filled(8 << u64(expected).bit_width(), u32(0))
  Finds { list, multipliers, scratch: List.filled(rank, 0), slots }
}

pub fn Finds.into_list(take self) -> List<Find> { take @list }

// A hash and its negative have the same first slot.
inline fn Finds.first_slot(self, hash: Int) -> Size {
  Int(u64.wrap(max(hash, 0 -% hash) <<% 1).mul_high(u64(@slots.size)))
}

inline fn Finds.next_slot(self, slot: Size) -> Size { (slot + 1) & (@slots.size - 1) }

// Returns the interval's find, and true if that's its inverse.
pub fn Finds.add(edit self, ratio: Ratio, primes: Primes, turn: Size) -> (Id, Bool) {
  var hash = 0
  for k, exponent in ratio.exponents { hash = hash +% exponent *% @multipliers[k] }
  @add_hashed(ratio, hash, primes, turn)
}

// Adds the sum or the difference of two finds.
pub fn Finds.add_pair(edit self, id: Id, sign: Int, other: Id, primes: Primes, turn: Size) {
  var pair = Ratio { exponents: @scratch.take() }
  (a, b) = (@list[id].ratio.exponents[..], @list[other].ratio.exponents[..])
  for k, edit exponent in pair.exponents { exponent = a[k] + sign * b[k] }
  _ = @add_hashed(pair, @list[id].hash +% sign *% @list[other].hash, primes, turn)
  @scratch = take pair.exponents
}

inline fn Finds.add_hashed(
  edit self,
  ratio: Ratio,
  hash: Int,
  primes: Primes,
  turn: Size,
) -> (Id, Bool) {
  var slot = @first_slot(hash)
  while @slots[slot] != 0 {
    id = @slots[slot] - 1
    edit find = @list[id]
    is_same = find.hash == hash and find.ratio == ratio
    if is_same or (find.hash == 0 -% hash and are_inverse(find.ratio.exponents, ratio.exponents)) {
      find.first_turn = min(find.first_turn, turn)
      return (id, not is_same)
    }

    slot = @next_slot(slot)
  }

  cents = ratio.cents(primes)
  is_falling = not (cents > 0.0)
  sign = 1 - 2 * Int(is_falling)
  @list.push(Find {
    ratio: Ratio { exponents: ratio.exponents.map(exponent => sign * exponent) },
    cents: cents.abs(),
    complexity: ratio.complexity(primes),
    hash: sign *% hash,
    first_turn: turn,
  })

  @slots[slot] = u32(@list.size)
  if 4 * @list.size > @slots.size { @grow() }
  (u32(@list.size - 1), is_falling)
}

inline fn are_inverse(exponents: [Int], other: [Int]) -> Bool {
  require exponents.size == other.size

  every k, exponent in exponents { exponent == -other[k] }
}

fn Finds.grow(edit self) {
  @slots = List.filled(2 * @slots.size, 0)
  for id, find in @list {
    var slot = @first_slot(find.hash)
    while @slots[slot] != 0 { slot = @next_slot(slot) }
    @slots[slot] = u32(id + 1)
  }
}

// Returns true unless it was a row at the last weighting too.
pub fn Finds.mark_as_row(edit self, id: Id, weighting: Weighting) -> Bool {
  replace(edit @list[id].last_as_row, i32(weighting)) != weighting - 1
}

// Returns false if no interval with this hash was first found after this turn.
pub inline fn Finds.may_have_later(self, hash: Int, turn: Size) -> Bool {
  var slot = @first_slot(hash)
  while @slots[slot] != 0 {
    find = @list[@slots[slot] - 1]
    if ((find.hash == hash) | (find.hash == 0 -% hash)) & (find.first_turn > turn) { return true }
    slot = @next_slot(slot)
  }

  false
}
