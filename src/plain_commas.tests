// The plain sweep, which measures every row and pair, for tests to compare with.
import big { Integer }
import ./commas { Comma }
import ./lattice { Weighting }
import ./lll
import ./matrix
import ./primes { Primes }
import ./ratio { Ratio }
import ./sweep { ExponentOverflow }

pub fn listed(primes: Primes, from: Weighting, to: Weighting) -> List<Comma> {
  wide = primes.widened(to)
  var finds = Finds {}, transform = matrix.identity(primes.values.size)
  for weighting in from..=to {
    transform = lll.reduce(lattice.rows(wide, weighting), transform).transform
    for i, row in transform {
      finds.add(row, wide, weighting, :row)
      for other in transform[..i] {
        finds.add(List.filled_by(row.size, k => row[k].add(other[k])), wide, weighting, :pair)
        finds.add(List.filled_by(row.size, k => row[k].sub(other[k])), wide, weighting, :pair)
      }
    }
  }

  finds.worth_listing()
}

type Source = row | pair
type Find { comma: Comma, complexity: F64, source: Source }
type Finds { by_ratio: Map<Ratio, Find> = Map() }

fn Finds.add(
  edit self,
  exponents: [Integer],
  primes: Primes,
  weighting: Weighting,
  source: Source,
) {
  found = Ratio.of_big(exponents) else fail ExponentOverflow { weighting }
  cents = found.cents(primes)
  if cents.abs() >= 100.0 { return }

  ratio = if cents > 0.0 { found } else { found.inverse() }
  edit find = @by_ratio.get_or_insert_by(ratio, () => {
    comma = Comma { ratio, cents: cents.abs(), weighting }
    Find { comma, complexity: ratio.complexity(primes), source }
  })

  if source == :row { find.source = :row }
}

fn Finds.worth_listing(self) -> List<Comma> {
  var commas = List<Comma>(), smallest = 100.0
  for find in @by_ratio.values().sorted_by(each => (each.complexity, each.comma.cents)) {
    if find.source == :row or find.comma.cents < smallest { commas.push(find.comma) }
    smallest = min(smallest, find.comma.cents)
  }

  commas
}
