// Sorts equal divisions by `Tuning.badness`, but seldom has to build their tunings.
import sorted/numbers
import ./logarithm { digit_bits, first_digit_fraction_bits }
import ./primes { Primes }
import ./tuning { Division, Tuning, tolerable_cents }

// A badness to 47 binary places, as one number. From the top, it has a bit for a prime that isn't
// tolerable, the worst prime's error, and the division.
pub type Grade = u64

const division_bits = 17
const error_fraction_bits = 47

// Two errors that are further apart than this are in their true order.
const error_doubt = 8

// The logarithm of each odd prime without its whole part, to 64 binary places.
pub type Grader { fractions: List<u64> }

pub fn Grader.new(primes: Primes) -> Grader {
  whole_bits = 64 - first_digit_fraction_bits
  Grader {
    fractions: List.filled_by(primes.values.size - 1, i => {
      (u64(primes.log_digits[0][i + 1]) <<% whole_bits)
        | u64(primes.log_digits[1][i + 1] >> (digit_bits - whole_bits))
    }),
  }
}

pub inline fn Grader.grade(self, primes: Primes, division: Division) -> Grade {
  claim graded(result) == division

  // Whole steps wrap away, which leaves each prime's distance from its nearest step.
  var worst = 0
  for fraction in @fractions {
    off = Int.wrap(fraction *% u64(division))
    worst = max(worst, off ^ (off >> 63))
  }

  error = worst >> (64 - error_fraction_bits)
  is_intolerable = 2 * tolerable_cents * division <= 1200 and is_too_far(error, primes, division)
  (u64(Int(is_intolerable)) << 63) | (u64(error) << division_bits) | u64(division)
}

fn is_too_far(error: Int, primes: Primes, division: Division) -> Bool {
  limit = ((tolerable_cents * division) << error_fraction_bits) / 1200
  if (error - limit).abs() > error_doubt {
    error > limit
  } else {
    Tuning(primes, division).badness().0
  }
}

fn division_of(grade: Grade) -> Division {
  claim result == graded(grade)

  Division(grade & ((1 << division_bits) - 1))
}

// The same, for any bits at all.
pub spec fn graded(grade: Grade) -> Int { Int(grade) % (1 << division_bits) }

// Returns false if some prime is off by over a quarter of a step.
pub fn may_be_within_a_quarter_step(grade: Grade) -> Bool {
  (grade <<% 1) >> (division_bits + 1) <= (1 << (error_fraction_bits - 2)) + error_doubt
}

// Returns false if the grades can't tell, as well as if the first is the better.
fn is_clearly_worse(grade: Grade, other: Grade) -> Bool {
  grade >> division_bits > (other >> division_bits) + error_doubt
}

pub fn best_first(divisions: [Division], primes: Primes) -> List<Division> {
  claim result.size == divisions.size
  claim every division in result { divisions.has(division) }
  claim every division in divisions { result.has(division) }

  grader = Grader(primes)
  var grades = divisions.map(division => grader.grade(primes, division))
  sort(edit grades, primes)
  grades.map(grade => division_of(grade))
}

// Keeps the best of the divisions that it's offered, in at most twice the room that they need.
pub type Shortlist {
  pub readonly grades: List<Grade>,
  length: Size,
  last_kept: Grade = Grade.max_value(),
}

pub fn Shortlist.new(length: Size, most_offers: Size) -> Shortlist {
  claim result.grades.is_empty()

  var grades = List<Grade>()
  grades.reserve_exact(min(most_offers, 2 * length))
  Shortlist { grades, length }
}

pub inline fn Shortlist.offer(edit self, grade: Grade, primes: Primes) {
  claim every kept in @grades { kept == grade or (old @grades).has(kept) }

  if not is_clearly_worse(grade, @last_kept) { @grades.push(grade) }
  if @grades.size == 2 * @length {
    sort(edit @grades, primes)
    @grades.truncate(@length)
    @last_kept = @grades[@length - 1]
  }
}

// Returns them with the best first.
pub fn Shortlist.into_divisions(take self, primes: Primes) -> List<Division> {
  claim every division in result { (old @grades).any(grade => graded(grade) == division) }

  sort(edit @grades, primes)
  @grades.first_items(@length).map(grade => division_of(grade))
}

// Puts the best first.
fn sort(edit grades: [Grade], primes: Primes) {
  claim is_permutation(grades, old grades)

  numbers.sort_u64s(edit grades)
  var start = 0
  for end in 1..=grades.size {
    if end < grades.size and not is_clearly_worse(grades[end], grades[end - 1]) { continue }
    if end - start > 1 { sort_exactly(edit grades[start..end], primes) }
    start = end
  }
}

fn sort_exactly(edit grades: [Grade], primes: Primes) {
  claim is_permutation(grades, old grades)

  var ranked = grades.map(grade => (Tuning(primes, division_of(grade)).badness(), grade))
  spec unsorted = ranked
  prove unsorted.map(pair => pair.1) == grades
  ranked.sort()
  grades.copy_from(ranked.map(pair => pair.1))
}
