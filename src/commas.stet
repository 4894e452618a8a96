// Finds commas as the short vectors of a lattice.
import big { Integer }
import ./lll
import ./matrix { Matrix }
import ./primes { Primes }
import ./ratio { Ratio }

// At weighting k, a ratio's size counts 2^k times as much as its complexity. By 1000, the exponents
// of a dozen primes have long outgrown 64 bits.
pub type Weighting = Int where 0 <= it <= 1000

// A rising interval, and the first weighting that found it.
pub data Comma { ratio: Ratio, cents: F64, weighting: Weighting }

pub data ExponentOverflow { weighting: Weighting }

// Anything from a semitone up is heard as a step, and not as a mistuning.
const widest_cents = 100.0

// The lattice's entries have this many bits after the point.
const lattice_bits = 16

// Returns each comma that's in the reduced basis at some weighting, with the simplest first.
pub fn sweep(primes: Primes, from: Weighting, to: Weighting) -> List<Comma> {
  wide = primes.widened(to)
  var commas = List<Comma>(), seen = Set<List<Int>>()

  // Each weighting starts from the last one's answer, which is nearly reduced already. So it takes
  // only a few swaps, and the basis never holds the long entries that the original has.
  var transform = matrix.identity(wide.logs.size)
  for weighting in from..=to {
    transform = lll.reduce(lattice(wide, weighting), transform).transform
    for row in transform {
      ratio = rising_ratio(row, wide) else fail ExponentOverflow { weighting }
      if seen.has(ratio.exponents) { continue }
      seen.add(ratio.exponents)
      cents = ratio.cents(wide)
      if cents < widest_cents { commas.push(Comma { ratio, cents, weighting }) }
    }
  }

  commas.sort_by(comma => (comma.ratio.complexity(primes), comma.cents))
  commas
}

// Row i stands for prime i. It has the prime's logarithm in column i, and 2^weighting times that in
// a last column. So in a combination of rows, the first columns measure a ratio's complexity and
// the last one its size, and a short vector is both simple and small.
fn lattice(primes: Primes, weighting: Weighting) -> Matrix {
  spare_bits = primes.log_bits - lattice_bits
  List.filled_by(primes.logs.size, i => {
    var row = List.filled(primes.logs.size, matrix.zero())
    row[i] = primes.logs[i].shr(spare_bits)
    row.push(primes.logs[i].shr(spare_bits - weighting))
    row
  })
}

// Returns the ratio with these exponents, turned over if it falls, or none if one is too large.
fn rising_ratio(row: [Integer], primes: Primes) -> Ratio? {
  var exponents = List<Int>()
  for exponent in row {
    size = try exponent.abs().to_int()
    exponents.push(size * exponent.sign())
  }

  ratio = Ratio { exponents }
  if ratio.cents(primes) > 0.0 { ratio } else { Ratio { exponents: ratio.exponents.map(n => -n) } }
}
