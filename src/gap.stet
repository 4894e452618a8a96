// How the size of a comma is written.
import ./page { Page, digit_count }

// A positive number of cents to three places. If those would hide it, it has two places and is
// multiplied by 10^-negative_exponent.
pub type Gap { digits: u64, negative_exponent: u64 }

pub fn Gap.new(cents: F64) -> Gap {
  if cents >= 0.01 {
    return Gap { digits: rounded(cents, 1000), negative_exponent: 0 }
  }

  var scaled = cents, negative_exponent = u64(0)
  while 0.0 < scaled < 0.9995 {
    scaled *= 10.0
    negative_exponent += 1
  }

  Gap { digits: rounded(scaled, 100), negative_exponent }
}

// Multiplies exactly, and rounds a half up. The float is from 2^-7 up to 2^52.
inline fn rounded(x: F64, scale: u64) -> u64 {
  mantissa = (x.bits() & ((1 << 52) - 1)) | (1 << 52)
  fraction_bits = 1075 - Int(x.bits() >> 52)
  (((mantissa * scale) >> (fraction_bits - 1)) + 1) / 2
}

pub fn Gap.width(self) -> Size {
  if @negative_exponent == 0 { return digit_count(@digits / 1000) + ".000".size }
  digit_count(@digits / 100) + ".00e-".size + digit_count(@negative_exponent)
}

pub fn Gap.add_to(self, edit page: Page) {
  if @negative_exponent == 0 {
    page.add_number(@digits / 1000)
    page.add_byte('.')
    page.add_digits(@digits % 1000, 3)
  } else {
    page.add_number(@digits / 100)
    page.add_byte('.')
    page.add_digits(@digits % 100, 2)
    page.add_byte('e')
    page.add_byte('-')
    page.add_number(@negative_exponent)
  }
}
