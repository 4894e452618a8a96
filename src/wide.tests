import big { Integer }
import sim
import ./wide_value { integer_of }

fn wide_of<room>(n: Integer) -> Wide<room> {
  var wide = Wide<room> {}
  for place in 0..room {
    digit = n.shr(place * digit_bits).bit_and(Integer.from_int(digit_mask))
    wide.digits[place] = digit.to_int() else panic("it has 60 bits")
  }

  wide
}

// Returns a number that's under 2^bits in size. It favors runs of ones and zeros, which carry far.
fn any_integer(bits: Int) -> Integer {
  var n = Integer.from_int(0)
  for _ in 0..=bits / 30 {
    n = n.shl(30).add_int(sim.one_of([0, (1 << 30) - 1, Sim.below(1 << 30)]))
  }

  n.shr(30 - bits % 30).mul_int(sim.one_of([1, -1]))
}

type Column = i128 where -(1 << 126) <= it <= 1 << 126

test "columns carry into one number" (low: Column, middle: Column, high: Column) {
  expect integer_of(Wide<8>.of(low)) == Integer.from_i128(low)
  expect integer_of(Wide<8>.of_columns(low, middle, high))
    == Integer.from_i128(high)
      .shl(60)
      .add(Integer.from_i128(middle))
      .shl(60)
      .add(Integer.from_i128(low))
}

test "leading bits and widths are those of big integers" (shift: u8) {
  n = any_integer(Int(shift) + 58)
  expect wide_of<8>(n).leading(Window<8>(shift)) == n.shr(shift).to_int()
  expect wide_of<8>(n.abs()).bit_width() == n.magnitude.bit_length()
}

test "a multiple is subtracted exactly" (large: i32) {
  times = sim.one_of([large, -3, -1, 1, 3, 4])
  (n, other) = (any_integer(Sim.below(470)), any_integer(Sim.below(440)))
  var difference = wide_of<8>(n)
  difference.subtract_multiple(times, wide_of<8>(other))
  expect integer_of(difference) == n.sub(other.mul_int(times))
}

// Chooses the quotient first, and then a second term that makes the division exact.
fn expect_exact_combination<room>() {
  twos = sim.one_of([0, 1, 59, 60, 61, 120, Sim.below(130)])
  bits = Sim.below(room * digit_bits - twos)
  quotient = any_integer(bits)
  by = any_integer(Sim.below(room * digit_bits - twos - 2)).abs().shl(1).add_int(1).shl(twos)
  (p, n) = (any_integer(Sim.below(400)), any_integer(Sim.below(400)))
  rest = quotient.mul(by).sub(p.mul(n))

  var divisor = Divisor<room> {}, of_p = Factor<room> {}, of_rest = Factor<room> {}
  divisor.set(wide_of<room>(by))
  count = divisor.digits_for(bits)
  of_p.set(false, wide_of<room>(p), divisor, count)
  of_rest.set(true, wide_of<room>(rest), divisor, count)
  var combined = wide_of<room>(n)
  combined.combine(of_p, of_rest, Wide<room>.of(-1), divisor, count)
  expect divisor.twos == twos and integer_of(combined) == quotient
}

test "an exact quotient is right with just the digits that its bound asks for" (is_short: Bool) {
  for _ in 0..20 {
    if is_short { expect_exact_combination<8>() } else { expect_exact_combination<24>() }
  }
}
