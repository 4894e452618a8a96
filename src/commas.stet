// Finds commas as the short vectors of a lattice.
import big { Integer }
import ./lattice { Weighting }
import ./lll
import ./matrix
import ./primes { Primes }
import ./ratio { Ratio }

// A rising interval, and the first weighting that found it.
pub data Comma { ratio: Ratio, cents: F64, weighting: Weighting }

pub data ExponentOverflow { weighting: Weighting }

// Anything from a semitone up is heard as a step, and not as a mistuning.
const widest_cents = 100.0

// Returns commas with the simplest first. It lists each one that's a row of the reduced basis at
// some weighting. A good comma can fall just outside every basis, as 81/80 does when 7 is among the
// primes, so it also lists a sum or difference of two rows if that's smaller than all before it.
pub fn sweep(primes: Primes, from: Weighting, to: Weighting) -> List<Comma> {
  wide = primes.widened(to)
  var finds = Finds {}

  // Each weighting starts from the last one's answer, which is nearly reduced already. So it takes
  // only a few swaps, and the basis never holds the long entries that the original has.
  var transform = matrix.identity(wide.values.size)
  for weighting in from..=to {
    transform = lll.reduce(lattice.rows(wide, weighting), transform).transform
    for i, row in transform {
      finds.add(row, wide, weighting, :row)
      for other in transform[..i] {
        finds.add(List.filled_by(row.size, k => row[k].add(other[k])), wide, weighting, :pair)
        finds.add(List.filled_by(row.size, k => row[k].sub(other[k])), wide, weighting, :pair)
      }
    }
  }

  finds.worth_listing()
}

type Source = row | pair
type Find { comma: Comma, complexity: F64, source: Source }
type Finds { by_ratio: Map<Ratio, Find> = Map() }

fn Finds.add(
  edit self,
  exponents: [Integer],
  primes: Primes,
  weighting: Weighting,
  source: Source,
) {
  found = Ratio.of_big(exponents) else fail ExponentOverflow { weighting }
  cents = found.cents(primes)
  if cents.abs() >= widest_cents { return }

  ratio = if cents > 0.0 { found } else { found.inverse() }
  edit find = @by_ratio.get_or_insert_by(ratio, () => {
    comma = Comma { ratio, cents: cents.abs(), weighting }
    Find { comma, complexity: ratio.complexity(primes), source }
  })

  if source == :row { find.source = :row }
}

fn Finds.worth_listing(self) -> List<Comma> {
  var commas = List<Comma>(), smallest = widest_cents
  for find in @by_ratio.values().sorted_by(each => (each.complexity, each.comma.cents)) {
    if find.source == :row or find.comma.cents < smallest { commas.push(find.comma) }
    smallest = min(smallest, find.comma.cents)
  }

  commas
}
