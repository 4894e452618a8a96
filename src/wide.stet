// Integers with a fixed number of digits, for the steps of LLL.
//
// Those steps divide exactly, and their results have a known bound. So they can be worked out
// modulo a power of two that's past the bound, where a division is just a multiplication and the
// top half of each product is never needed. It's the caller's job to ask for enough digits.
import ./logarithm { Digit, digit_bits }

const digit_mask = (1 << digit_bits) - 1

// Loops over this many digits or fewer are written out in full.
pub const short_room = 8

// In two's complement, with the lowest digit first. A digit's spare bits let a whole column of
// products be added up in an i128.
pub type Wide<room> { pub readonly digits: [Digit; room] = [0; room] }

pub fn Wide.zero<room>() -> Wide<room> { Wide<room> {} }

pub inline fn Wide.of<room>(n: i128) -> Wide<room> {
  var digits = [low_digit(n >> 127); room]
  for place in 0..3 { digits[place] = low_digit(n >> (place * digit_bits)) }
  Wide { digits }
}

// The number low + middle * 2^60 + high * 2^120.
pub inline fn Wide.of_columns<room>(low: i128, middle: i128, high: i128) -> Wide<room> {
  second = (low >> digit_bits) + middle
  third = (second >> digit_bits) + high
  var digits = [low_digit(third >> 127); room]
  digits[0] = low_digit(low)
  digits[1] = low_digit(second)
  digits[2] = low_digit(third)
  digits[3] = low_digit(third >> digit_bits)
  digits[4] = low_digit(third >> (2 * digit_bits))
  Wide { digits }
}

// Returns the lowest digit, and all that's above it.
pub inline fn halves(n: i128) -> (Digit, Int) {
  claim result.0 + result.1 * (1 << digit_bits) == n

  (low_digit(n), Int(n >> digit_bits))
}

inline fn low_digit(n: i128) -> Digit { Int.wrap(n) & digit_mask }

// Reads the low 60 bits as a number with a sign.
inline fn signed(bits: Int) -> Int { (bits <<% (64 - digit_bits)) >> (64 - digit_bits) }

type Offset = Int where 0 <= it < digit_bits

// The 60 bits that start at `offset` in `low`, and go on into `high`.
inline fn joined(low: Digit, high: Int, offset: Offset) -> Digit {
  ((low >> offset) | (high <<% (digit_bits - offset))) & digit_mask
}

// Where to read a number's leading bits.
pub type Window<room> { place: Size = 0, offset: Offset = 0 } where place + 1 < room

pub inline fn Window.new<room>(shift: Size) -> Window<room> {
  Window { place: shift / digit_bits, offset: shift % digit_bits }
}

// Returns the number over 2^shift, rounded down. That has to be under 2^59 in size.
pub inline fn Wide.leading<room>(self, window: Window<room>) -> Int {
  signed(joined(@digits[window.place], @digits[window.place + 1], window.offset))
}

// The number has to be under 2^59 in size.
pub inline fn Wide.to_int<room>(self) -> Int { signed(@digits[0]) }

// The number can't be negative.
pub inline fn Wide.bit_width<room>(self) -> Size {
  for place in reverse 0..room {
    if @digits[place] != 0 { return place * digit_bits + u64(@digits[place]).bit_width() }
  }

  0
}

// The difference has to fit.
pub inline fn Wide.subtract_multiple<room>(edit self, times: i32, other: Wide<room>) {
  if times != 1 and times != -1 { return @subtract_large_multiple(times, other) }

  // Flipping every bit and adding 1 negates a number.
  flip = if times > 0 { digit_mask } else { 0 }
  var carry = flip & 1
  for place in 0..room {
    sum = carry + @digits[place] + (other.digits[place] ^ flip)
    @digits[place] = sum & digit_mask
    carry = sum >> digit_bits
  }
}

fn Wide.subtract_large_multiple<room>(edit self, times: i32, other: Wide<room>) {
  var carry = i128(0)
  for place in 0..room {
    sum = carry + @digits[place] - i128(times) * other.digits[place]
    @digits[place] = low_digit(sum)
    carry = sum >> digit_bits
  }
}

// A positive number, as an odd one times a power of two.
pub type Divisor<room> {
  odd: [Digit; room] = [0; room],
  minus_inverse: Int = 0,  // of the odd part's lowest digit, modulo 2^64
  twos: Size = 0,
  offset: Offset = 0,  // the twos that are over from whole digits
}

pub fn Divisor.new<room>() -> Divisor<room> { Divisor<room> {} }

pub fn Divisor.set<room>(edit self, n: Wide<room>) {
  @odd = n.digits
  var zero_digits = 0
  if @odd[0] == 0 {
    zero_digits = @odd.find_where(digit => digit != 0) else panic("a divisor isn't zero")
    drop_lowest(edit @odd, zero_digits * digit_bits)
  }

  offset = Offset(@odd[0].trailing_zeros())
  for place in 0..room - 1 { @odd[place] = joined(@odd[place], @odd[place + 1], offset) }
  @odd[room - 1] >>= offset
  @offset = offset
  @twos = zero_digits * digit_bits + offset

  // The first guess has 5 right bits, and each of Newton's steps doubles them.
  var inverse = (3 *% @odd[0]) ^ 2
  for _ in 0..4 { inverse = inverse *% (2 -% inverse *% @odd[0]) }
  @minus_inverse = 0 -% inverse
}

// Divides by as many whole digits as these bits make.
fn drop_lowest<room>(edit digits: [Digit; room], bits: Size) {
  count = bits / digit_bits
  sign = (signed(digits[room - 1]) >> 63) & digit_mask
  for place in 0..room {
    digits[place] = if place + count < room { digits[place + count] } else { sign }
  }
}

// How many digits to work with, if a quotient by this divisor is under 2^bits in size.
pub inline fn Divisor.digits_for<room>(self, bits: Size) -> Size {
  max((bits + @twos) / digit_bits + 1, 2)
}

// A number over a divisor's odd part. Only the digits that were asked for are known.
pub type Factor<room> { digits: [Digit; room] = [0; room] }

pub fn Factor.new<room>() -> Factor<room> { Factor<room> {} }

// Sets the first `count` digits to those of n / divisor, or of its negative.
pub fn Factor.set<room>(
  edit self,
  is_negated: Bool,
  n: Wide<room>,
  divisor: Divisor<room>,
  count: Size,
) {
  require count <= room

  if room > short_room { return @divide_long(is_negated, n, divisor, count) }
  match count {
    0..=2 => divide<room, 2>(edit self, is_negated, n, divisor)
    3 => divide<room, 3>(edit self, is_negated, n, divisor)
    4 => divide<room, 4>(edit self, is_negated, n, divisor)
    5 => divide<room, 5>(edit self, is_negated, n, divisor)
    6 => divide<room, 6>(edit self, is_negated, n, divisor)
    7 => divide<room, 7>(edit self, is_negated, n, divisor)
    else => divide<room, 8>(edit self, is_negated, n, divisor)
  }
}

// Hensel's division works from the lowest digit up. Each digit of the quotient is the one that
// clears a digit of the remainder, so it's the quotient of the negative that comes out. Flipping
// every bit of n and adding 1 turns that around.
inline fn divide<room, count>(
  edit quotient: Factor<room>,
  is_negated: Bool,
  n: Wide<room>,
  divisor: Divisor<room>,
) {
  flip = if is_negated { 0 } else { digit_mask }
  var carry = u64(flip & 1)
  for place in 0..count {
    var sum = i128(carry) + (n.digits[place] ^ flip)
    for i in 0..count {
      if i < place { sum += i128(quotient.digits[i]) * divisor.odd[place - i] }
    }

    digit = (Int.wrap(sum) *% divisor.minus_inverse) & digit_mask
    quotient.digits[place] = digit
    carry = u64((sum + i128(digit) * divisor.odd[0]) >> digit_bits)
  }
}

fn Factor.divide_long<room>(
  edit self,
  is_negated: Bool,
  n: Wide<room>,
  divisor: Divisor<room>,
  count: Size,
) {
  require count <= room

  flip = if is_negated { 0 } else { digit_mask }
  var sum = i128(flip & 1)
  for place in 0..count {
    sum += n.digits[place] ^ flip
    for i in 0..place { sum += i128(@digits[i]) * divisor.odd[place - i] }
    @digits[place] = (Int.wrap(sum) *% divisor.minus_inverse) & digit_mask
    sum = (sum + i128(@digits[place]) * divisor.odd[0]) >> digit_bits
  }
}

// Changes the number to (p * self + q * other) / divisor, which has to be whole. The factors are p
// and q over the divisor, and `count` comes from its `digits_for`.
pub simd fn Wide.combine<room>(
  edit self,
  p: Factor<room>,
  q: Factor<room>,
  other: Wide<room>,
  divisor: Divisor<room>,
  count: Size,
) {
  require 1 <= count <= room

  offset = divisor.offset
  if room > short_room {
    @add_long_products(p, q, other, offset, count)
  } else {
    match count {
      1..=2 => add_products<room, 2>(edit self, p, q, other, offset)
      3 => add_products<room, 3>(edit self, p, q, other, offset)
      4 => add_products<room, 4>(edit self, p, q, other, offset)
      5 => add_products<room, 5>(edit self, p, q, other, offset)
      6 => add_products<room, 6>(edit self, p, q, other, offset)
      7 => add_products<room, 7>(edit self, p, q, other, offset)
      else => add_products<room, 8>(edit self, p, q, other, offset)
    }
  }

  if divisor.twos >= digit_bits { drop_lowest(edit @digits, divisor.twos) }
}

inline fn add_products<room, count>(
  edit n: Wide<room>,
  p: Factor<room>,
  q: Factor<room>,
  other: Wide<room>,
  offset: Offset,
) {
  old_digits = copy n.digits
  var last = Digit(0), carry = u64(0)
  for place in 0..count {
    var sum = i128(carry)
    for i in 0..count {
      if i <= place {
        sum += i128(p.digits[i]) * old_digits[place - i]
        sum += i128(q.digits[i]) * other.digits[place - i]
      }
    }

    if place > 0 { n.digits[place - 1] = joined(last, low_digit(sum), offset) }
    last = low_digit(sum)
    carry = u64(sum >> digit_bits)
  }

  top = signed(last)
  n.digits[count - 1] = (top >> offset) & digit_mask
  for place in count..room { n.digits[place] = (top >> 63) & digit_mask }
}

fn Wide.add_long_products<room>(
  edit self,
  p: Factor<room>,
  q: Factor<room>,
  other: Wide<room>,
  offset: Offset,
  count: Size,
) {
  require 1 <= count <= room

  var total = [Digit(0); room], sum = i128(0)
  for place in 0..count {
    for i in 0..=place {
      sum += i128(p.digits[i]) * @digits[place - i] + i128(q.digits[i]) * other.digits[place - i]
    }

    total[place] = low_digit(sum)
    sum >>= digit_bits
  }

  top = signed(total[count - 1])
  for place in 0..count - 1 {
    @digits[place] = joined(total[place], total[place + 1], offset)
  }

  @digits[count - 1] = (top >> offset) & digit_mask
  @digits[count..].fill((top >> 63) & digit_mask)
}
