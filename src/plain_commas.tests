// The plain sweep, which measures every row and pair, for tests to compare with.
import big { Integer }
import ./commas { Comma }
import ./lattice { Weighting }
import ./lll
import ./matrix
import ./primes { Primes }
import ./ratio { Ratio }
import ./sweep { ExponentOverflow }

pub fn listed(primes: Primes, from: Weighting, to: Weighting) -> List<Comma> {
  precise = primes.with_longer_logs(to)
  var finds = Finds {}, transform = matrix.identity(primes.values.size)
  for weighting in from..=to {
    transform = lll.reduce(lattice.rows(precise, weighting), transform).transform
    for i, row in transform {
      finds.add(row, precise, weighting, :row)
      for other in transform[..i] {
        finds.add(List.filled_by(row.size, k => row[k].add(other[k])), precise, weighting, :pair)
        finds.add(List.filled_by(row.size, k => row[k].sub(other[k])), precise, weighting, :pair)
      }
    }
  }

  finds.worth_listing(precise.with_longer_logs(300))
}

type Source = row | pair
type Find { comma: Comma, source: Source }
type Finds { by_ratio: Map<Ratio, Find> = Map() }

fn Finds.add(
  edit self,
  exponents: [Integer],
  primes: Primes,
  weighting: Weighting,
  source: Source,
) {
  found = Ratio.of_big(exponents) else fail ExponentOverflow { weighting }
  cents = found.cents(primes)
  if cents.abs() >= 100.0 { return }

  ratio = if cents > 0.0 { found } else { found.inverse() }
  edit find = @by_ratio.get_or_insert_by(ratio, () => {
    Find { comma: Comma { ratio, cents: cents.abs(), weighting }, source }
  })

  if source == :row { find.source = :row }
}

// The logarithms have to be long enough to tell any two of the finds apart.
fn Finds.worth_listing(self, primes: Primes) -> List<Comma> {
  logs = List.filled_by(primes.values.size, i => primes.log(i))
  var measured = @by_ratio.values().map(find => {
    exponents = find.comma.ratio.exponents
    Measured {
      find,
      complexity: octaves(exponents.map(exponent => exponent.abs()), logs),
      size: octaves(exponents, logs),
    }
  })

  measured.sort_with((a, b) => a.size.compare(b.size) < 0)
  measured.sort_with((a, b) => a.complexity.compare(b.complexity) < 0)

  var commas = List<Comma>(), smallest = copy logs[0]  // an octave
  for next in measured {
    is_smallest = next.size.compare(smallest) < 0
    if next.find.source == :row or is_smallest { commas.push(next.find.comma) }
    if is_smallest { smallest = next.size }
  }

  commas
}

type Measured { find: Find, complexity: Integer, size: Integer }

fn octaves(exponents: [Int], logs: [Integer]) -> Integer {
  matrix.dot(exponents.map(exponent => Integer.from_int(exponent)), logs)
}
