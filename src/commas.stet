// Finds commas as the short vectors of a lattice.
import ./finds { Find, Finds, turn }
import ./lattice { Weighting }
import ./listing
import ./pairs { Row }
import ./primes { Primes }
import ./ratio { Ratio }
import ./sweep { ExponentOverflow, Sweep }

// A rising interval, and the first weighting that found it.
pub data Comma { ratio: Ratio, cents: F64, weighting: Weighting }

// Returns commas with the simplest first. It lists each one that's a row of the reduced basis at
// some weighting. A good comma can fall just outside every basis, as 81/80 does when 7 is among the
// primes, so it also lists a sum or difference of two rows if that's smaller than all before it.
pub fn sweep(primes: Primes, from: Weighting, to: Weighting) -> List<Comma> {
  precise = primes.with_longer_logs(to)
  rank = primes.values.size
  var finds = Finds(rank, rank * (to - from + 2) / 2)
  var rows = List<Row>()
  var reductions = Sweep(precise)
  rows.reserve_exact(rank * (to - from + 1))
  for weighting in from..=to {
    reductions.reduce(precise, weighting)
    if pairs.any_overflows(reductions.basis) { fail ExponentOverflow { weighting } }
    for i, ratio in reductions.basis {
      (id, is_falling) = finds.add(ratio, precise, turn(weighting, rank, i, 0))
      rows.push(Row { id, is_falling, is_new: finds.mark_as_row(id, weighting) })
    }
  }

  pairs.add(edit finds, rows, precise, from)
  listed_commas(finds.into_list(), precise)
}

fn listed_commas(take finds: List<Find>, primes: Primes) -> List<Comma> {
  listing.worth_listing(finds, primes).map(position => {
    edit find = finds[Int(position)]
    ratio = Ratio { exponents: find.ratio.exponents.take() }
    Comma { ratio, cents: find.cents, weighting: find.first_weighting(primes.values.size) }
  })
}
