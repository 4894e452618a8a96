// Collects output, with room to spare so that a number is copied in one piece.

const spare = 32

// Long output is printed whenever the page has about this much.
pub const piece_size = 15_000

pub type Page { buffer: List<u8> = [], pub readonly size: Size = 0 }

pub fn Page.new() -> Page { Page {} }
pub fn Page.bytes(self) -> [u8] { @buffer[..@size] }
pub fn Page.clear(edit self) { @size = 0 }
pub fn Page.reserve(edit self, size: Size) { @buffer.grow_to(size + spare, 0) }

// Returns the bytes after the end.
inline fn Page.room(edit self) -> edit [u8] {
  if @size + spare > @buffer.size { @grow(@size) }
  @buffer[@size..@size + spare]
}

fn Page.grow(edit self, size: Size) { @reserve(max(size + size / 2, 2000)) }

pub fn Page.add(edit self, text: Str) {
  if @size + text.size > @buffer.size { @grow(@size + text.size) }
  @buffer[@size..@size + text.size].copy_from(text.bytes)
  @size += text.size
}

pub inline fn Page.add_byte(edit self, byte: u8) {
  @room()[0] = byte
  @size += 1
}

pub inline fn Page.add_spaces(edit self, count: Int) {
  end = @size + count
  while @size < end {
    @room().fill(' ')
    @size = min(@size + spare, end)
  }
}

// Lets `write` fill up to `most` bytes after the end, and keeps as many as it returns.
pub inline fn Page.add_with(edit self, most: Size, write: fn(edit [u8]) -> Size) {
  if @size + most > @buffer.size { @grow(@size + most) }
  @size += write(edit @buffer[@size..@size + most])
}

pub inline fn digit_count(n: u64) -> Size { (n | 1).ilog10() + 1 }

pub inline fn Page.add_number(edit self, n: u64) { @size += write_number(edit @room(), n) }

// Writes the number at the start of the room, and returns its size. It may change the next few
// bytes.
pub inline fn write_number(edit room: [u8], n: u64) -> Int {
  require room.size >= 24

  if n >= 10_000 { return write_large_number(edit room, n) }
  (text, size) = short_decimal(n, 1)
  room.store_le32(0, text)
  size
}

type DigitCount = Int where 1 <= it <= 20

fn write_large_number(edit room: [u8], n: u64) -> DigitCount {
  size = write_number(edit room, n / 10_000)
  room.store_le32(size, short_decimal(n % 10_000, 4).0)
  size + 4
}

// Adds a number of up to four digits, with leading zeros if it has fewer than `fewest`.
pub inline fn Page.add_digits(edit self, n: u64, fewest: Int) {
  require n < 10_000, 1 <= fewest <= 4

  (text, size) = short_decimal(n, fewest)
  @room().store_le32(0, text)
  @size += size
}

// Returns the same digits as a word, with the first in its lowest byte, and how many there are.
inline fn short_decimal(n: u64, fewest: Int) -> (u32, Int) {
  require n < 10_000, 1 <= fewest <= 4

  digits = u32(digit_pairs[Int(n / 100)]) | (u32(digit_pairs[Int(n % 100)]) << 16)
  zeros = (digits | (u32(1) << (8 * (4 - fewest)))).trailing_zeros() / 8
  ((digits | 0x3030_3030) >> (8 * zeros), 4 - zeros)
}

// The tens in the low byte, and the ones above them.
const digit_pairs: List<u16> = List.filled_by(100, n => u16(n / 10 + n % 10 * 256))

pub type Align = left | right

// Lines up the cells, with two spaces between columns. Columns past the alignments are aligned
// left.
pub fn Page.add_table<columns>(edit self, rows: [[Text; columns]], alignments: [Align]) {
  var widths = [0; columns]
  for row in rows {
    for i, cell in row { widths[i] = max(widths[i], cell.size) }
  }

  for row in rows {
    var owed = 0  // Spaces only go in front of a cell, so no line ends with them.
    for i, cell in row {
      padding = widths[i] - cell.size
      is_right = alignments.get(i) is some(:right)
      @add_spaces(owed + (if is_right { padding } else { 0 }))
      @add(cell)
      owed = 2 + (if is_right { 0 } else { padding })
    }

    @add_byte('\n')
  }
}
