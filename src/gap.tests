import ./plain_gap { plain_gap }

fn written(cents: F64) -> Text {
  var page = Page()
  Gap(cents).add_to(edit page)
  expect page.size == Gap(cents).width()
  page.bytes().utf8_lossy()
}

expect written(21.50629) == "21.506"
expect written(0.0099999) == "1.00e-2"
expect written(1.4285e-49) == "1.43e-49"

test "a gap rounds as the library does, at a tie or either side of one" {
  edge = each(0.01, 0.0625, 0.0105, 0.9995, 0.009995, 0.001125, 99.9995, 1e-300, 1e15)
  cents = each(edge, edge.nextafter(0.0), edge.nextafter(1e300))
  expect written(cents) == plain_gap(cents)
}

test "any gap is written as the plain one is" (mantissa: u32, halvings: u8) {
  cents = (F64(mantissa) + 0.7).ldexp(-Int(halvings))
  expect written(cents) == plain_gap(cents)
}
