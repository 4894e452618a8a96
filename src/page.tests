import unicode

fn written(n: u64) -> Text {
  var page = Page()
  page.add_number(n)
  page.bytes().utf8_lossy()
}

test "every short number is written as the library writes it" {
  for n in 0..10_100 {
    expect written(u64(n)) == "{n}" and digit_count(u64(n)) == "{n}".size
  }
}

type Shift = Int where 0 <= it < 64

test "so is any other" (bits: u64, shift: Shift) {
  n = bits >> shift
  expect written(n) == "{n}" and digit_count(n) == "{n}".size
}

test "a page grows as it's filled" {
  var page = Page(), expected = ""
  for i in 0..300 {
    page.add_with(i + 5, (edit room) => {
      room[..5].copy_from("label".bytes)
      5
    })

    page.add_spaces(i)
    page.add("x".repeat(i))
    page.add_digits(u64(i), 3)
    expected.add("label{" ".repeat(i)}{"x".repeat(i)}{i.zero_pad(3)}")
  }

  expect page.bytes().utf8() == expected
}

test "a table is laid out as the library does it" (sizes: List<[u8; 3]>) {
  rows: List<[Text; 3]> = sizes.map(row => {
    ["a".repeat(row[0] % 40), "b".repeat(row[1] % 5), "c".repeat(row[2] % 5 + 1)]
  })

  var page = Page()
  page.add_table(rows, [:left, :right])
  expect page.bytes().utf8() == unicode.format_table(rows.map(row => copy row[..]), [:left, :right])
}
