// Which of a sweep's finds are listed as commas, and in what order.
import sorted/numbers
import ./finds { Find, cents_doubt }
import ./primes { Primes }

// Anything from a semitone up is heard as a step, and not as a mistuning.
pub const widest_cents = 100.0

// Returns the positions of the finds to list, with the simplest first. A row only has to be narrow
// enough, while a pair also has to be smaller than all before it.
pub fn worth_listing(finds: [Find], primes: Primes) -> List<u64> {
  var listed = simplest_first(finds, primes), smallest: u64? = none
  listed.retain(position => {
    find = finds[Int(position)]
    if find.cents >= widest_cents { return false }
    if smallest is some(other) and is_smaller(finds[Int(other)], find, primes) {
      return find.is_row()
    }

    smallest = position
    true
  })

  listed
}

inline fn is_smaller(a: Find, b: Find, primes: Primes) -> Bool {
  if (a.cents - b.cents).abs() > a.cents * cents_doubt { return a.cents < b.cents }
  a.ratio.is_smaller(b.ratio, primes)
}

// Returns the positions of the finds. They're sorted by the leading bits of their complexities, and
// then exactly wherever those are too close to tell. Of two that are as simple, the smaller leads.
fn simplest_first(finds: [Find], primes: Primes) -> List<u64> {
  position_mask = (u64(1) << u64(finds.size).bit_width()) - 1
  var keys = List.filled_by(finds.size, i => (finds[i].complexity.bits() & ~position_mask) | u64(i))
  numbers.sort_u64s(edit keys)

  // How far a key can be off. Its float has a rounding for each prime, and a few within each term.
  doubt = position_mask + u64(primes.values.size) + 8
  var start = 0
  for end in 1..=keys.size {
    if end < keys.size and keys[end] - keys[end - 1] <= 2 * doubt { continue }
    for edit key in keys[start..end] { key &= position_mask }
    if end - start > 1 {
      keys[start..end].sort_with((position, other) => {
        (a, b) = (finds[Int(position)], finds[Int(other)])
        a.ratio.is_simpler(b.ratio, primes)
          or (not b.ratio.is_simpler(a.ratio, primes) and is_smaller(a, b, primes))
      })
    }

    start = end
  }

  keys
}
