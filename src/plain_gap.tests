// The plain way to write the size of a comma, for tests to compare with.

// Writes a positive number of cents, with an exponent if three places would hide it.
pub fn plain_gap(cents: F64) -> Text {
  var scaled = cents, exponent = 0
  if cents < 0.01 {
    while 0.0 < scaled < 0.9995 {
      scaled *= 10.0
      exponent -= 1
    }
  }

  if exponent == 0 { cents.to_fixed(3) } else { "{scaled.to_fixed(2)}e{exponent}" }
}
