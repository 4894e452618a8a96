// Follows many commas through every division at once, to find the few places where they vanish.
//
// From one division to the next, a prime gains as many steps as the whole part of its logarithm, or
// one more. So a comma's steps grow by one of a few amounts, which a table can hold, and each
// division costs an addition where a dot product would take a multiplication for each prime.
import masks
import ./logarithm { short_log_bits }
import ./primes { Primes }
import ./tuning { Division, fewest_steps, nearest_step }

// One for the octave, and one for each bit of a byte.
pub const most_walked_primes = 9

// This many commas are followed together.
pub const group_size = 128

// The low 16 bits of each comma's steps.
type Lanes = [u16; group_size]

// For each division from the smallest, a bit for each odd prime that gains the extra step there.
pub type Walk { extra_steps: List<u8> }

pub fn Walk.new(primes: Primes, most: Division) -> Walk {
  require primes.values.size <= most_walked_primes

  var extra_steps = List.filled(most - fewest_steps + 1, u8(0))
  for i in 1..primes.values.size {
    usual = usual_gain(primes, i)
    bit = u8(1) << (i - 1)
    var last = nearest_step(primes, i, fewest_steps) - usual
    for at, edit bits in extra_steps {
      steps = nearest_step(primes, i, fewest_steps + at)
      bits |= if steps - last == usual { 0 } else { bit }
      last = steps
    }
  }

  Walk { extra_steps }
}

fn usual_gain(primes: Primes, position: Size) -> Int {
  primes.short_logs[position] >> short_log_bits
}

// Calls `visit` with a position in the group and a division, wherever the low 16 bits of that
// comma's steps are zero.
pub fn Walk.each_candidate(self, primes: Primes, group: [[Int]], visit: fn(Size, Division)) {
  require group.size <= group_size

  // A lane that has no comma stays at 1.
  var totals = [u16(1); group_size]
  var gains = List.filled(1 << (primes.values.size - 1), [u16(0); group_size])
  for lane, exponents in group {
    totals[lane] = 0
    for i, exponent in exponents {
      usual = usual_gain(primes, i)
      before_first = nearest_step(primes, i, fewest_steps) - usual
      totals[lane] = totals[lane] +% u16.wrap(exponent *% before_first)
      gains[0][lane] = gains[0][lane] +% u16.wrap(exponent *% usual)
    }
  }

  for i in 1..primes.values.size {
    var extra = [u16(0); group_size]
    for lane, exponents in group { extra[lane] = u16.wrap(exponents[i]) }
    bit = 1 << (i - 1)
    for bits in 0..bit {
      for lane in 0..group_size { gains[bit + bits][lane] = gains[bits][lane] +% extra[lane] }
    }
  }

  var done = 0
  while advance_to_zero(edit totals, gains, @extra_steps[done..]) is some((count, zeros)) {
    done += count
    for half, mask in zeros {
      var rest = mask
      while rest != 0 {
        visit(64 * half + masks.first_set_bit(rest), fewest_steps + done - 1)
        rest = masks.clear_first_set_bit(rest)
      }
    }
  }
}

// Returns how many divisions it took for some lanes to reach zero, and a bit for each of those.
simd fn advance_to_zero(
  edit totals: Lanes,
  gains: [Lanes],
  extra_steps: [u8],
) -> (Size, [u64; 2])? {
  var rows = [[u16(0); 16]; group_size / 16]
  for row in 0..group_size / 16 {
    for k in 0..16 { rows[row][k] = totals[16 * row + k] }
  }

  for done, bits in extra_steps {
    gain = gains[bits]
    var least = [u16.max_value(); 16]
    for row in 0..group_size / 16 {
      for k in 0..16 { rows[row][k] = rows[row][k] +% gain[16 * row + k] }
      for k in 0..16 { least[k] = min(least[k], rows[row][k]) }
    }

    if masks.bitmask_x16(k => least[k] == 0) != 0 {
      for row in 0..group_size / 16 {
        for k in 0..16 { totals[16 * row + k] = rows[row][k] }
      }

      low = masks.bitmask_x64(lane => totals[lane] == 0)
      return (done + 1, [low, masks.bitmask_x64(lane => totals[64 + lane] == 0)])
    }
  }

  none
}
