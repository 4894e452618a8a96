// Writes chords of any pitches as a standard MIDI file of format 0, a second for each.
import ./home_key { HomeKey }
import ./measure
import ./primes { Primes }
import ./ratio { Ratio }
import ./tuning { Division }

const middle_c = 60

// A bend of 8192 either way is two semitones, so a unit is 0.024 cents.
const bend_range = 2
const units_per_key = 8192 / bend_range
const half_units_per_octave = 2 * 12 * units_per_key

pub type Key = Int where 0 <= it <= 127
pub type Bend = Int where -units_per_key / 2 <= it <= units_per_key / 2

// The nearest key, and the bend from it.
pub data Note { key: Key, bend: Bend }

// These two measure from the home key's note in the octave from middle C, and return none if the
// nearest key isn't one of MIDI's.
pub fn Note.of_steps(steps: Int, division: Division, home: HomeKey) -> Note? {
  // The key is within 50 cents of the pitch, and with the bend it's within half a unit.
  spec pitch = 12 * steps + home.above_c * division  // in semitones from middle C, times division
  claim (result is not none) == (-121 * division <= 2 * pitch < 135 * division)
  claim if result is some(Note { key, bend }) {
    (100 * pitch - 100 * (key - 60) * division).abs() <= 50 * division
      and 2 * (4096 * pitch - (4096 * (key - 60) + bend) * division).abs() <= division
  }

  Note.of_half_units((steps * half_units_per_octave).floor_div(division), home)
}

pub fn Note.of_ratio(ratio: Ratio, primes: Primes, home: HomeKey) -> Note? {
  halves = measure.whole_octaves(ratio.to_the(half_units_per_octave).exponents, primes)
  Note.of_half_units(halves, home)
}

// A pitch that's rounded down to half units still tells which key and which bend are nearest.
fn Note.of_half_units(halves: Int, home: HomeKey) -> Note? {
  keys = (halves + units_per_key).floor_div(2 * units_per_key)
  key = try Key.of(middle_c + home.above_c + keys)
  Note { key, bend: (halves + 1).floor_div(2) - keys * units_per_key }
}

// The file counts channels from 0, so the drums' channel 10 is 9 here.
type Channel = u8 where it < 16 and it != 9
const channels: List<Channel> = [0, 1, 2, 3, 4, 5, 6, 7, 8, 10, 11, 12, 13, 14, 15]

const note_off: u8 = 0x80
const note_on: u8 = 0x90
const control_change: u8 = 0xb0
const pitch_bend: u8 = 0xe0
const velocity: u8 = 80

// Chooses the parameter for the bend range, sets its semitones and cents, and then chooses none.
const bend_range_controls: List<(u8, u8)> = [
  (101, 0),
  (100, 0),
  (6, bend_range),
  (38, 0),
  (101, 127),
  (100, 127),
]

const one_beat_a_second: [u8] = [0xff, 0x51, 3, 0x0f, 0x42, 0x40]
const empty_text: [u8] = [0xff, 0x01, 0]
const end_of_track: [u8] = [0xff, 0x2f, 0]

// This is under 128, so the wait before an event is always one byte.
const ticks_per_beat: u8 = 96

// A pitch is exact, and two that differ may round to the same note.
type Voice<Pitch> { pitch: Pitch, key: Key, channel: Channel }

pub type Track<Pitch> {
  events: List<u8> = [],
  ticks_since_event: u8 = 0,
  sounding: List<Voice<Pitch>> = [],
  silent: List<Channel> = channels,  // The one that has been silent longest is first.
}

pub fn Track.new<Pitch>() -> Track<Pitch> {
  var track = Track<Pitch> {}
  track.add(one_beat_a_second)
  for channel in channels {
    for (control, value) in bend_range_controls {
      track.add([control_change | channel, control, value])
    }
  }

  track
}

// Plays a chord for a second. It holds the pitches that are already sounding.
pub fn Track.play<Pitch: Equal + Copy>(edit self, chord: [Pitch], note_of: fn(Pitch) -> Note) {
  from chord
  require chord.size <= channels.size

  for at in reverse 0..@sounding.size {
    if not chord.has(@sounding[at].pitch) { @release(at) }
  }

  for pitch in chord {
    if not @sounding.any(voice => voice.pitch == pitch) { @strike(pitch, note_of(pitch)) }
  }

  // A wait has a limit, so one isn't left to grow while a whole chord is held.
  if @ticks_since_event > 0 { @add(empty_text) }
  @ticks_since_event = ticks_per_beat
}

// Ends the last chord, and returns the file. It's none if the track is past the format's 4 GB.
pub fn Track.finish(take self) -> List<u8>? {
  for at in reverse 0..@sounding.size { @release(at) }
  @add(end_of_track)

  var file = copy "MThd".bytes
  file.put_be32(6)
  file.put_be16(0)  // the format
  file.put_be16(1)  // the number of tracks
  file.put_be16(ticks_per_beat)
  file.extend("MTrk")
  file.put_be32(try u32.of(@events.size))
  file.extend(@events)
  file
}

fn Track.strike(edit self, take pitch: Pitch, note: Note) {
  channel = @silent.remove(0)
  bend = 8192 + note.bend
  @add([pitch_bend | channel, u8(bend % 128), u8(bend / 128)])
  @add([note_on | channel, u8(note.key), velocity])
  @sounding.push(Voice { pitch, key: note.key, channel })
}

fn Track.release(edit self, at: Size) {
  voice = @sounding.remove(at)
  @add([note_off | voice.channel, u8(voice.key), velocity])
  @silent.push(voice.channel)
}

fn Track.add(edit self, event: [u8]) {
  @events.push(replace(edit @ticks_since_event, 0))
  @events.extend(event)
}
