// Collects ASCII output, with room to spare so that a number or a label is copied in one piece.
import hint

const spare = 32

// Long output is printed whenever the page has about this much.
pub const piece_size = 15_000

pub type Page { buffer: List<u8> = [], pub readonly size: Size = 0 }

pub fn Page.new() -> Page { Page {} }
pub fn Page.bytes(self) -> [u8] { @buffer[..@size] }
pub fn Page.clear(edit self) { @size = 0 }
pub fn Page.reserve(edit self, size: Size) { @buffer.grow_to(size + spare, 0) }

// Returns the bytes after the end.
inline fn Page.room(edit self) -> edit [u8] {
  if @size + spare > @buffer.size { @grow(@size) }
  @buffer[@size..@size + spare]
}

fn Page.grow(edit self, size: Size) {
  hint.no_inline()
  @reserve(max(size + size / 2, 2000))
}

pub fn Page.add(edit self, text: Str) {
  if @size + text.size > @buffer.size { @grow(@size + text.size) }
  @buffer[@size..@size + text.size].copy_from(text.bytes)
  @size += text.size
}

pub inline fn Page.add_byte(edit self, byte: u8) {
  @room()[0] = byte
  @size += 1
}

pub inline fn Page.add_spaces(edit self, count: Int) {
  end = @size + count
  while @size < end {
    @room().fill(' ')
    @size = min(@size + spare, end)
  }
}

// Takes back the last bytes.
pub inline fn Page.remove(edit self, count: Size) { @size -= count }

// A short text that's added many times.
pub type Label { bytes: [u8; spare], pub readonly size: Size } where size <= spare

pub fn Label.new(text: Str) -> Label {
  var bytes = [u8(0); spare]
  bytes[..text.size].copy_from(text.bytes)
  Label { bytes, size: text.size }
}

pub inline fn Page.add_label(edit self, label: Label) {
  @room().copy_from(label.bytes)
  @size += label.size
}

pub inline fn digit_count(n: u64) -> Size { (n | 1).ilog10() + 1 }

pub inline fn Page.add_number(edit self, n: u64) {
  if n < 10_000 { @add_digits(n, 1) } else { @add_large_number(n) }
}

fn Page.add_large_number(edit self, n: u64) {
  @add_number(n / 10_000)
  @add_digits(n % 10_000, 4)
}

// Adds a number of up to four digits, with leading zeros if it has fewer than `fewest`.
pub inline fn Page.add_digits(edit self, n: u64, fewest: Int) {
  require n < 10_000, 1 <= fewest <= 4

  // Both pairs of digits are split at once, each in its own half of the word. 103/1024 is near
  // enough to a tenth for numbers under 100.
  pairs = (n / 100) | ((n % 100) << 16)
  tens = ((pairs * 103) >> 10) & 0x000f_000f
  digits = tens | ((pairs - tens * 10) << 8)
  zeros = (digits | (u64(1) << (8 * (4 - fewest)))).trailing_zeros() / 8
  @room().store_le64(0, (digits | 0x3030_3030) >> (8 * zeros))
  @size += 4 - zeros
}

pub type Align = left | right

// Lines up the cells, with two spaces between columns. Columns past the alignments are aligned
// left.
pub fn Page.add_table<columns>(edit self, rows: [[Text; columns]], alignments: [Align]) {
  var widths = [0; columns]
  for row in rows {
    for i, cell in row { widths[i] = max(widths[i], cell.size) }
  }

  for row in rows {
    var owed = 0  // Spaces only go in front of a cell, so no line ends with them.
    for i, cell in row {
      padding = widths[i] - cell.size
      is_right = alignments.get(i) is some(:right)
      @add_spaces(owed + (if is_right { padding } else { 0 }))
      @add(cell)
      owed = 2 + (if is_right { 0 } else { padding })
    }

    @add_byte('\n')
  }
}
