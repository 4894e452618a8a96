// Plays a MIDI file as a synthesizer would, for tests to listen to. It fails the test if the file
// is malformed, or breaks a rule about channels.
import cursor

// One note, from the second that it's struck to the second that it ends.
pub data Heard { from: Int, to: Int, channel: Int, key: Int, bend: Int }

// From middle C.
pub fn Heard.cents(self) -> F64 { F64(100 * (@key - 60)) + F64(@bend) * 200.0 / 8192.0 }

type Channel { controls: List<(u8, u8)> = [], bend: Int? = none, playing: Size? = none }

// Returns the notes in the order that they're struck.
pub fn listen(file: [u8]) -> List<Heard> {
  var input = cursor.new(file)
  expect input.bytes(4) == "MThd".bytes and input.be32() == 6
  expect input.be16() == 0 and input.be16() == 1
  ticks_per_beat = Int(input.be16())
  expect input.bytes(4) == "MTrk".bytes
  track_size = input.be32()
  expect track_size == input.remaining()
  expect input.bytes(7) == [0, 0xff, 0x51, 3, 0x0f, 0x42, 0x40]  // A beat is 1,000,000 us.

  var heard = List<Heard>(), channels = List.filled(16, Channel {}), second = 0
  loop {
    wait = input.u8()
    expect wait < 128 and wait % ticks_per_beat == 0
    second += wait / ticks_per_beat
    (status, first, last) = (input.u8(), input.u8(), input.u8())
    expect first < 128 and last < 128
    if status == 0xff {
      expect last == 0
      if first == 0x2f { break }
      continue
    }

    number = Int(status % 16)
    expect number != 9
    edit channel = channels[number]
    if status / 16 == 0x8 {
      at = channel.playing.take() else panic("a silent channel has no note to end")
      expect heard[at].key == first
      heard[at].to = second
      continue
    }

    expect channel.playing is none
    match status / 16 {
      0xb => channel.controls.push((first, last))
      0xe => channel.bend = Int(last) * 128 + first - 8192
      0x9 => {
        expect last > 0 and channel.controls.first_items(4) == [(101, 0), (100, 0), (6, 2), (38, 0)]
        bend = channel.bend else panic("a note comes after its bend")
        channel.playing = heard.size
        heard.push(Heard { from: second, to: second, channel: number, key: first, bend })
      }
      else => panic("an event of an unknown kind")
    }
  }

  expect input.is_at_end() and channels.all(channel => channel.playing is none)
  heard
}

// The cents of the notes that sound at this second, rising.
pub fn chord_at(heard: [Heard], second: Int) -> List<F64> {
  heard.filter(note => note.from <= second < note.to).map(note => note.cents()).sorted_by(x => x)
}

pub fn is_close(cents: [F64], expected: [F64]) -> Bool {
  cents.size == expected.size and every i, x in cents { (x - expected[i]).abs() <= 0.02 }
}
