// Integers with a fixed number of digits, for the steps of LLL.
//
// Those steps divide exactly, and their results have a known bound. So they can be worked out
// modulo a power of two that's past the bound, where a division is just a multiplication and the
// top half of each product is never needed. It's the caller's job to ask for enough digits.
import hint
import ./logarithm { Digit, digit_bits }

const digit_mask = (1 << digit_bits) - 1

// Loops over this many digits or fewer are written out in full.
pub const short_room = 8

// In two's complement, with the lowest digit first. A digit's spare bits let a whole column of
// products be added up in an i128.
pub type Wide<room> { pub readonly digits: [Digit; room] = [0; room] }

pub fn Wide.zero<room>() -> Wide<room> { Wide<room> {} }
pub inline fn Wide.of<room>(n: i128) -> Wide<room> { Wide<room>.of_columns(n, 0, 0) }

// The number low + middle * 2^60 + high * 2^120.
pub inline fn Wide.of_columns<room>(low: i128, middle: i128, high: i128) -> Wide<room> {
  second = (low >> digit_bits) + middle
  third = (second >> digit_bits) + high
  var digits = [low_digit(third >> 127); room]
  digits[0] = low_digit(low)
  digits[1] = low_digit(second)
  digits[2] = low_digit(third)
  digits[3] = low_digit(third >> digit_bits)
  digits[4] = low_digit(third >> (2 * digit_bits))
  Wide { digits }
}

inline fn low_digit(n: i128) -> Digit { Int.wrap(n) & digit_mask }

// Reads the low 60 bits as a number with a sign.
inline fn signed(bits: Int) -> Int { (bits <<% (64 - digit_bits)) >> (64 - digit_bits) }

type Offset = Int where 0 <= it < digit_bits

// The 60 bits that start at `offset` in `low`, and go on into `high`.
inline fn joined(low: Digit, high: Int, offset: Offset) -> Digit {
  ((low >> offset) | (high <<% (digit_bits - offset))) & digit_mask
}

// Returns the number over 2^shift, rounded down. That has to be under 2^59 in size.
pub inline fn Wide.leading<room>(self, shift: Size) -> Int {
  place = shift / digit_bits
  signed(joined(@digits[place], @digits[place + 1], shift % digit_bits))
}

// The number can't be negative.
pub inline fn Wide.bit_width<room>(self) -> Size {
  for place in reverse 0..room {
    if @digits[place] != 0 { return place * digit_bits + u64(@digits[place]).bit_width() }
  }

  0
}

// The difference has to fit.
pub inline fn Wide.subtract_multiple<room>(edit self, times: i32, other: Wide<room>) {
  if -3 <= times <= 3 {
    var carry = 0
    for place in 0..room {
      sum = carry + @digits[place] - Int(times) * other.digits[place]
      @digits[place] = sum & digit_mask
      carry = sum >> digit_bits
    }
  } else {
    @subtract_large_multiple(times, other)
  }
}

fn Wide.subtract_large_multiple<room>(edit self, times: i32, other: Wide<room>) {
  hint.no_inline()
  var carry = i128(0)
  for place in 0..room {
    sum = carry + @digits[place] - i128(times) * other.digits[place]
    @digits[place] = low_digit(sum)
    carry = sum >> digit_bits
  }
}

// A positive number, as an odd one times a power of two.
pub type Divisor<room> {
  odd: [Digit; room] = [0; room],
  minus_inverse: Int = 0,  // of the odd part's lowest digit, modulo 2^64
  pub readonly twos: Size = 0,
}

pub fn Divisor.new<room>() -> Divisor<room> { Divisor<room> {} }

pub fn Divisor.set<room>(edit self, n: Wide<room>) {
  @odd = n.digits
  var zero_digits = 0
  while @odd[0] == 0 {
    if zero_digits == room { panic("a divisor isn't zero") }
    drop_lowest(edit @odd)
    zero_digits += 1
  }

  offset = @odd[0].trailing_zeros()
  for place in 0..room - 1 { @odd[place] = joined(@odd[place], @odd[place + 1], offset) }
  @odd[room - 1] >>= offset
  @twos = zero_digits * digit_bits + offset

  // The first guess has 5 right bits, and each of Newton's steps doubles them.
  var inverse = (3 *% @odd[0]) ^ 2
  for _ in 0..4 { inverse = inverse *% (2 -% inverse *% @odd[0]) }
  @minus_inverse = 0 -% inverse
}

// Divides by 2^60.
fn drop_lowest<room>(edit digits: [Digit; room]) {
  hint.no_inline()
  for place in 0..room - 1 { digits[place] = digits[place + 1] }
  digits[room - 1] = (signed(digits[room - 1]) >> digit_bits) & digit_mask
}

// How many digits to work with, if a quotient by this divisor is under 2^bits in size.
pub inline fn Divisor.digits_for<room>(self, bits: Size) -> Size { (bits + @twos) / digit_bits + 1 }

// A number over a divisor's odd part. Only the digits that were asked for are known.
pub type Factor<room> { digits: [Digit; room] = [0; room] }

pub fn Factor.new<room>() -> Factor<room> { Factor<room> {} }

pub type Sign = Int where -1 <= it <= 1

// Sets the first `count` digits to those of sign * n / divisor.
pub fn Factor.set<room>(edit self, sign: Sign, n: Wide<room>, divisor: Divisor<room>, count: Size) {
  require count <= room

  hint.no_inline()
  if room > short_room { return @divide(sign, n, divisor, count) }
  match count {
    0..=2 => @divide(sign, n, divisor, 2)
    3 => @divide(sign, n, divisor, 3)
    4 => @divide(sign, n, divisor, 4)
    5 => @divide(sign, n, divisor, 5)
    6 => @divide(sign, n, divisor, 6)
    7 => @divide(sign, n, divisor, 7)
    else => @divide(sign, n, divisor, 8)
  }
}

// Hensel's division works from the lowest digit up. Each digit of the quotient is the one that
// clears a digit of the remainder.
inline fn Factor.divide<room>(
  edit self,
  sign: Sign,
  n: Wide<room>,
  divisor: Divisor<room>,
  count: Size,
) {
  var sum = i128(0)
  for place in 0..count {
    sum += -sign * n.digits[place]
    for i in 0..place { sum += i128(@digits[i]) * divisor.odd[place - i] }
    @digits[place] = (Int.wrap(sum) *% divisor.minus_inverse) & digit_mask
    sum = (sum + i128(@digits[place]) * divisor.odd[0]) >> digit_bits
  }
}

// Changes the number to (p * self + q * other) / divisor, which has to be whole. The factors are p
// and q over the divisor, and `count` comes from its `digits_for`.
pub fn Wide.combine<room>(
  edit self,
  p: Factor<room>,
  q: Factor<room>,
  other: Wide<room>,
  twos: Size,
  count: Size,
) {
  require 1 <= count <= room

  hint.no_inline()
  offset = twos % digit_bits
  if room > short_room {
    @add_products(p, q, other, offset, count)
  } else {
    match count {
      1 => @add_products(p, q, other, offset, 1)
      2 => @add_products(p, q, other, offset, 2)
      3 => @add_products(p, q, other, offset, 3)
      4 => @add_products(p, q, other, offset, 4)
      5 => @add_products(p, q, other, offset, 5)
      6 => @add_products(p, q, other, offset, 6)
      7 => @add_products(p, q, other, offset, 7)
      else => @add_products(p, q, other, offset, 8)
    }
  }

  for _ in 0..twos / digit_bits { drop_lowest(edit @digits) }
}

inline fn Wide.add_products<room>(
  edit self,
  p: Factor<room>,
  q: Factor<room>,
  other: Wide<room>,
  offset: Offset,
  count: Size,
) {
  var total = [Digit(0); room], sum = i128(0)
  for place in 0..count {
    for i in 0..=place {
      sum += i128(p.digits[i]) * @digits[place - i]
      sum += i128(q.digits[i]) * other.digits[place - i]
    }

    total[place] = low_digit(sum)
    sum >>= digit_bits
  }

  top = signed(total[count - 1])
  for place in 0..count - 1 {
    @digits[place] = joined(total[place], total[place + 1], offset)
  }

  @digits[count - 1] = (top >> offset) & digit_mask
  for place in count..room { @digits[place] = (top >> 63) & digit_mask }
}
