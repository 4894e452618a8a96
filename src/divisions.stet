// The equal divisions that are tried, and which of them erase a comma.
import masks
import ./commas { Comma }
import ./primes { Primes }
import ./ranking { Grade, Grader }
import ./ratio { Ratio }
import ./tuning { Division, fewest_steps, most_steps, nearest_step }

pub type Divisions { ranked: List<Division> }  // The best is first.

pub fn Divisions.only(division: Division) -> Divisions { Divisions { ranked: [division] } }

// The divisions up to `most`, without those that only repeat a smaller one, as 24 repeats 12 for
// the primes up to 5.
pub fn Divisions.up_to(primes: Primes, most: Division) -> Divisions {
  grader = Grader(primes)
  var is_repeat = List.filled(most + 1, false), grades = List<Grade>()
  grades.reserve_exact(most)
  for division in fewest_steps..=most {
    if is_repeat[division] { continue }
    grade = grader.grade(primes, division)
    grades.push(grade)

    // A multiple of a division has that multiple of its errors, until one passes half a step.
    if not ranking.may_be_within_a_quarter_step(grade) { continue }
    for factor in 2..=most / division {
      if not repeats(primes, division, factor) { break }
      is_repeat[factor * division] = true
    }
  }

  ranking.sort(edit grades, primes)
  Divisions { ranked: grades.map(grade => ranking.division_of(grade)) }
}

// Returns true if the division that's `factor` times as fine tunes every prime the same.
fn repeats(primes: Primes, division: Division, factor: Int) -> Bool {
  every i in 1..primes.values.size {
    nearest_step(primes, i, factor * division) == factor * nearest_step(primes, i, division)
  }
}

inline fn erases(primes: Primes, division: Division, comma: Ratio) -> Bool {
  var total = i128(0)
  for i, exponent in comma.exponents {
    if exponent != 0 { total += i128(exponent) * nearest_step(primes, i, division) }
  }

  total == 0
}

// Returns all that erase the comma, best first.
pub fn Divisions.erasing(self, primes: Primes, comma: Ratio) -> List<Division> {
  @ranked.filter(division => erases(primes, division, comma))
}

const best_count = 3

// The best few divisions that erase a comma, best first.
pub type Best { found: [Division; best_count] = [most_steps; best_count], size: Size = 0 }
  where size <= best_count

pub fn Best.divisions(self) -> [Division] { @found[..@size] }

// Its first places have the same divisions.
pub fn Best.smallest_first(self) -> [Division; best_count] {
  [a, b, c] = @found
  [min(min(a, b), c), max(min(a, b), min(max(a, b), c)), max(max(a, b), c)]
}

pub fn Best.is_empty(self) -> Bool { @size == 0 }
fn Best.is_full(self) -> Bool { @size == best_count }

// Returns one for each comma.
pub fn Divisions.best_erasing(self, primes: Primes, found: [Comma]) -> List<Best> {
  var best = List.filled(found.size, Best {})
  var waiting = List.filled_by(found.size, i => Size(i))
  var low_steps = List.filled(primes.values.size, [u16(0); batch_size])
  for batch in @ranked.chunks(batch_size) {
    if waiting.is_empty() { break }
    for i, edit row in low_steps {
      for lane, division in batch { row[lane] = u16.wrap(nearest_step(primes, i, division)) }
    }

    waiting.retain(i => {
      var lanes = may_erase(low_steps, found[i].ratio.exponents)
      while lanes != 0 and not best[i].is_full() {
        division = batch.get(masks.first_set_bit(lanes)) else break
        if erases(primes, division, found[i].ratio) {
          best[i].found[best[i].size] = division
          best[i].size += 1
        }

        lanes = masks.clear_first_set_bit(lanes)
      }

      not best[i].is_full()
    })
  }

  best
}

const batch_size = 64

// Has a bit for each division of a batch in which the low 16 bits of the comma's steps are zero.
simd fn may_erase(low_steps: [[u16; batch_size]], exponents: [Int]) -> u64 {
  require low_steps.size == exponents.size

  var totals = [u16(0); batch_size]
  for i, row in low_steps {
    exponent = u16.wrap(exponents[i])
    for lane in 0..batch_size { totals[lane] = totals[lane] +% row[lane] *% exponent }
  }

  masks.bitmask_x64(lane => totals[lane] == 0)
}
