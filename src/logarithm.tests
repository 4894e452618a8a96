test "a power of two has an exact logarithm" {
  power = each(0..63)
  expect log2(1 << power, 100) == Integer.from_int(power).shl(100)
}

type Positive = Int where it >= 1
type FewBits = Int where 0 <= it <= 8

test "the logarithm counts the bits in a large power" (n: Positive, bits: FewBits) {
  rounded_down = Nat.from_u64(u64(n)).pow(1 << bits).bit_length() - 1
  log = log2(n, bits).to_int() else panic("it has at most 14 bits")
  expect rounded_down - 1 <= log <= rounded_down
}

// These come from Python's decimal module, at 200 digits.
test "256 bits match a reference" {
  expect log2(3, 256).to_radix(16)
    == "195c01a39fbd6879fa00b120a068badd124f3e6a3a259b0407be5904d25fa41f7"
  expect log2(19, 256).to_radix(16)
    == "43f782d7204d0144751b3314f09de6be499eaddb5a9520d6ab3ec711d76425f68"
  expect log2((1 << 61) - 1, 256).to_radix(16)
    == "3cfffffffffffffff4755c4d6a3e80f415ecf148a2682fe78b7039bf87c22f0d79"
}

test "a stored logarithm has the digits that a fresh one would, but for the last place" {
  prime = each(stored_primes)
  count = each(1, 4, stored_digits, stored_digits + 1)
  stored = digits(prime, count)
  fresh = computed_digits(prime, count)
  expect stored[..count - 1] == fresh[..count - 1]
  expect 0 <= stored[count - 1] - fresh[count - 1] <= 1
}

// No proof reaches the stored digits, so this tries every way of reading them.
test "a stored logarithm of any length is never too high, and is under 2 too low" {
  for prime in stored_primes {
    longer = log2(prime, fraction_bits_in(stored_digits + 1))
    for count in 1..=stored_digits {
      var stored = Integer.from_int(0)
      for digit in digits(prime, count) { stored = stored.shl(digit_bits).add_int(digit) }
      extra_bits = digit_bits * (stored_digits + 1 - count)
      expect stored.shl(extra_bits).compare(longer) <= 0
      expect longer.add_int(2).compare(stored.add_int(2).shl(extra_bits)) <= 0
    }
  }
}

test "a short logarithm is the long one's first bits, or 1 less" (n: Positive) {
  long = log2(n, 2 * short_log_bits).shr(short_log_bits).to_int() else panic("it has 46 bits")
  expect 0 <= long - short_log(n) <= 1
}

test "digits begin with the whole part" {
  expect digits(2, 2) == [1 << 54, 0]
  expect digits(3, 2) == [0x65_7006_8e7e_f5a1, 0xe7e_802c_4828_1a2e]
  expect digits((1 << 61) - 1, 1) == [(61 << 54) - 1]
}
