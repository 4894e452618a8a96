// Finds commas as the short vectors of a lattice.
import ./lattice { Weighting }
import ./primes { Primes }
import ./ratio { Ratio }
import ./sweep as sweeps { ExponentOverflow, Sweep }

// A rising interval, and the first weighting that found it.
pub data Comma { ratio: Ratio, cents: F64, weighting: Weighting }

// Anything from a semitone up is heard as a step, and not as a mistuning.
const widest_cents = 100.0

// Returns commas with the simplest first. It lists each one that's a row of the reduced basis at
// some weighting. A good comma can fall just outside every basis, as 81/80 does when 7 is among the
// primes, so it also lists a sum or difference of two rows if that's smaller than all before it.
pub fn sweep(primes: Primes, from: Weighting, to: Weighting) -> List<Comma> {
  wide = primes.widened(to)
  var finds = Finds {}, reductions = Sweep(wide)
  for weighting in from..=to {
    reductions.reduce(wide, weighting)
    for i, row in reductions.basis {
      finds.add(row, wide, weighting, :row)
      for other in reductions.basis[..i] {
        finds.add(combined(row, 1, other, weighting), wide, weighting, :pair)
        finds.add(combined(row, -1, other, weighting), wide, weighting, :pair)
      }
    }
  }

  finds.worth_listing()
}

fn combined(row: Ratio, sign: Int, other: Ratio, weighting: Weighting) -> Ratio {
  Ratio {
    exponents: List.filled_by(row.exponents.size, k => {
      sum = i128(row.exponents[k]) + sign * other.exponents[k]
      if sum.abs() > Int.max_value() { fail ExponentOverflow { weighting } }
      Int(sum)
    }),
  }
}

type Source = row | pair
type Find { comma: Comma, complexity: F64, source: Source }
type Finds { by_ratio: Map<Ratio, Find> = Map() }

fn Finds.add(edit self, found: Ratio, primes: Primes, weighting: Weighting, source: Source) {
  cents = found.cents(primes)
  if cents.abs() >= widest_cents { return }

  ratio = if cents > 0.0 { found } else { found.inverse() }
  edit find = @by_ratio.get_or_insert_by(ratio, () => {
    comma = Comma { ratio, cents: cents.abs(), weighting }
    Find { comma, complexity: ratio.complexity(primes), source }
  })

  if source == :row { find.source = :row }
}

fn Finds.worth_listing(self) -> List<Comma> {
  var commas = List<Comma>(), smallest = widest_cents
  for find in @by_ratio.values().sorted_by(each => (each.complexity, each.comma.cents)) {
    if find.source == :row or find.comma.cents < smallest { commas.push(find.comma) }
    smallest = min(smallest, find.comma.cents)
  }

  commas
}
