import ./plain_tunings
import ./samples { awkward_primes }

type Small = Int where -4 <= it <= 4
type Few = Int where 5 <= it <= 60

test "it visits just the places where the low bits are zero" (odd: [Small; 8], most: Few) {
  primes = Primes([3, 5, 7, 11] + awkward_primes)

  // With these octaves, the comma is rarely far from vanishing. Each lane has a multiple of it.
  octaves = List.filled_by(8, i => F64(odd[i]) * primes.float_logs[i + 1]).sum().round()
  comma = [-(octaves.to_int() else panic("it's small"))] + odd.map(exponent => Int(exponent))
  lanes = each(1, 65, group_size)
  group = List.filled_by(lanes, lane => comma.map(e => e * (lane + 1) * 512))

  var expected = List<(Size, Division)>(), visited = List<(Size, Division)>()
  for division in fewest_steps..=most {
    steps = plain_tunings.tune(primes, division).steps
    total = List.filled_by(9, i => comma[i] * steps[i]).sum()
    for lane in 0..group.size {
      if total * (lane + 1) * 512 % 65_536 == 0 { expected.push((lane, division)) }
    }
  }

  Walk(primes, most).each_candidate(primes, group.map(row => row[..]), (lane, division) => {
    visited.push((lane, division))
  })

  expect visited == expected
}
