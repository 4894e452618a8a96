// The equal divisions that are tried, and which of them erase a comma.
part proofs/divisions

import bitset { BitSet }
import masks
import ./commas { Comma }
import ./primes { Primes }
import ./ranking { Grade, Grader, graded }
import ./ratio { Ratio }
import ./step_bounds
import ./tuning {
  Division, fewest_steps, most_steps, nearest_step, nearest_steps, tempered_by_first, vanishes,
}
import ./walk { Walk }

pub type Divisions {
  tried: BitSet,
  shortlist: List<Division>,  // The best of them, with the best first.
}
  claim every division in @shortlist { @tried.has(division) }

// Most commas vanish three times among this many, and a walk finds the rest.
const usual_shortlist = 2048

pub fn Divisions.only(division: Division) -> Divisions {
  Divisions { tried: BitSet.of([division]), shortlist: [division] }
}

// The divisions up to `most`, without those that only repeat a smaller one, as 24 repeats 12 for
// the primes up to 5.
pub fn Divisions.up_to(primes: Primes, most: Division) -> Divisions {
  can_walk = primes.values.size <= walk.most_primes
  Divisions.with_shortlist(primes, most, if can_walk { usual_shortlist } else { most })
}

fn Divisions.with_shortlist(primes: Primes, most: Division, length: Size) -> Divisions {
  grader = Grader(primes)
  var tried = BitSet(), grades = List<Grade>(), last_kept = Grade.max_value()
  _ = tried.add_range(fewest_steps, most + 1)

  // A division that's too small to be tried can have repeats too. The first of them stands for it.
  for small in 1..fewest_steps {
    remove_repeats(edit tried, primes, fewest_steps.round_up(small), small, most)
  }

  grades.reserve_exact(min(most, 2 * length))
  for division in fewest_steps..=most {
    invariant every grade in grades { graded(grade) < division and tried.has(graded(grade)) }

    if not tried.has(division) { continue }
    grade = grader.grade(primes, division)
    if not ranking.is_clearly_worse(grade, last_kept) { grades.push(grade) }
    if grades.size == 2 * length {
      ranking.sort(edit grades, primes)
      grades.truncate(length)
      last_kept = grades[length - 1]
    }

    // A multiple of a division has that multiple of its errors, until one passes half a step.
    if ranking.may_be_within_a_quarter_step(grade) {
      remove_repeats(edit tried, primes, division, division, most)
    }
  }

  ranking.sort(edit grades, primes)
  shortlist = grades.first_items(length).map(grade => ranking.division_of(grade))
  Divisions { tried, shortlist }
}

// Removes the finer divisions, at this spacing, until one tunes a prime differently.
fn remove_repeats(
  edit tried: BitSet,
  primes: Primes,
  division: Division,
  spacing: Int,
  most: Division,
) {
  require spacing >= 1
  claim every kept in 0..=division { tried.has(kept) == (old tried).has(kept) }

  var finer = division + spacing
  while finer <= most and tune_alike(primes, division, finer) {
    tried.remove(finer)
    finer += spacing
  }
}

// Returns true if both divisions give every prime the same pitch.
fn tune_alike(primes: Primes, a: Division, b: Division) -> Bool {
  every i in 1..primes.values.size {
    nearest_step(primes, i, a) * b == nearest_step(primes, i, b) * a
  }
}

inline fn erases(primes: Primes, division: Division, comma: Ratio) -> Bool {
  require comma.exponents.size == primes.values.size
  claim result == vanishes(primes.values, division, comma.exponents)

  var total = i128(0)
  for i, exponent in comma.exponents {
    invariant total == tempered_by_first(nearest_steps(primes.values, division), comma.exponents, i)

    if exponent != 0 { total += i128(exponent) * nearest_step(primes, i, division) }
  }

  total == 0
}

// Returns all that erase the comma, best first.
pub fn Divisions.erasing(self, primes: Primes, comma: Ratio) -> List<Division> {
  require comma.exponents.size == primes.values.size
  claim every division in result {
    @tried.has(division) and vanishes(primes.values, division, comma.exponents)
  }

  claim every division in fewest_steps..=most_steps {
    if @tried.has(division) and vanishes(primes.values, division, comma.exponents) {
      result.has(division)
    }
  }

  finest = step_bounds.finest_that_may_erase(primes, comma)
  var found = List<Division>(), next = fewest_steps
  while @tried.first_from(next) is some(division) and division <= finest {
    invariant every earlier in fewest_steps..next {
      if @tried.has(earlier) and vanishes(primes.values, earlier, comma.exponents) {
        found.has(earlier)
      }
    }

    if erases(primes, division, comma) { found.push(division) }
    next = division + 1
  }

  ranking.best_first(found, primes)
}

const best_count = 3

// The best few divisions that erase a comma, best first.
pub type Best { found: [Division; best_count] = [most_steps; best_count], size: Size = 0 }
  where size <= best_count
  claim every place in @size..best_count { @found[place] == most_steps }

pub fn Best.divisions(self) -> [Division] { @found[..@size] }

// Its first places have the same divisions.
pub fn Best.smallest_first(self) -> [Division; best_count] {
  claim every division in result[..@size] { @divisions().has(division) }
  claim every division in @divisions() { result[..@size].has(division) }

  [a, b, c] = @found
  [min(min(a, b), c), max(min(a, b), min(max(a, b), c)), max(max(a, b), c)]
}

pub fn Best.is_empty(self) -> Bool { @size == 0 }
fn Best.is_full(self) -> Bool { @size == best_count }

fn Best.add(edit self, division: Division) {
  claim @divisions() == (old self).divisions() + [division]

  @found[@size] = division
  @size += 1
}

fn Best.of(divisions: [Division], primes: Primes) -> Best {
  claim every division in result.divisions() { divisions.has(division) }

  var best = Best {}
  for division in ranking.best_first(divisions, primes).first_items(best_count) {
    best.add(division)
  }

  best
}

// Returns one for each comma.
pub fn Divisions.best_erasing(self, primes: Primes, found: [Comma]) -> List<Best> {
  claim result.size == found.size
  claim every i, comma in found { @all_erase(result[i], primes, comma.ratio) }

  var best = List.filled(found.size, Best {})
  var waiting = List.filled_by(found.size, i => Size(i))
  var low_steps = List.filled(primes.values.size, [u16(0); batch_size])
  is_short = found.map(comma => step_bounds.has_few_steps(primes, comma.ratio))
  for start in 0..@shortlist.size by batch_size {
    invariant every i, comma in found { @all_erase(best[i], primes, comma.ratio) }

    batch = @shortlist[start..].first_items(batch_size)
    if waiting.is_empty() { break }
    fill_low_steps(edit low_steps, primes, batch)
    waiting.retain(i => {
      @add_from_batch(edit best[i], primes, found[i].ratio, is_short[i], batch, low_steps)
      not best[i].is_full()
    })
  }

  if @shortlist.size < @tried.count() { @search_all(primes, found, waiting, edit best) }
  best
}

// Returns true if each of these was tried, and erases the comma.
pub spec fn Divisions.all_erase(self, best: Best, primes: Primes, comma: Ratio) -> Bool {
  every division in best.divisions() {
    @tried.has(division) and vanishes(primes.values, division, comma.exponents)
  }
}

inline fn Divisions.add_from_batch(
  self,
  edit best: Best,
  primes: Primes,
  comma: Ratio,
  is_short: Bool,
  batch: [Division],
  low_steps: [LowSteps],
) {
  proved require every division in batch { @tried.has(division) }
  proved require are_low_steps(low_steps, primes.values, batch)
  proved require if is_short { step_bounds.is_under_16_bits(primes.values, comma.exponents) }
  proved require @all_erase(best, primes, comma)
  claim @all_erase(best, primes, comma)

  var lanes = may_erase(low_steps, comma.exponents)
  while lanes != 0 and not best.is_full() {
    invariant @all_erase(best, primes, comma)
    invariant every lane in 0..batch_size {
      if has_bit(lanes, lane) {
        low_total(low_steps, comma.exponents, lane, low_steps.size) == 0
      }
    }

    lane = masks.first_set_bit(lanes)
    division = batch.get(lane) else break
    proof low_total_is_steps(low_steps, primes.values, batch, comma.exponents, lane, low_steps.size)
    if is_short or erases(primes, division, comma) { best.add(division) }
    lanes = masks.clear_first_set_bit(lanes)
  }
}

// Finds the best for the commas that the shortlist doesn't have enough for.
fn Divisions.search_all(self, primes: Primes, found: [Comma], waiting: [Size], edit best: [Best]) {
  proved require best.size == found.size
  proved require every i, comma in found { @all_erase(best[i], primes, comma.ratio) }
  claim every i, comma in found { @all_erase(best[i], primes, comma.ratio) }

  if waiting.is_empty() { return }

  path = Walk(primes, @tried.last() else panic("some were left off the shortlist"))
  for group in waiting.chunks(walk.group_size) {
    invariant every i, comma in found { @all_erase(best[i], primes, comma.ratio) }

    var erasing = List.filled(group.size, List<Division>())
    path.each_candidate(primes, group.map(i => found[i].ratio.exponents[..]), (lane, division) => {
      invariant erasing.size == group.size
      invariant every k, divisions in erasing {
        every each in divisions {
          @tried.has(each) and vanishes(primes.values, each, found[group[k]].ratio.exponents)
        }
      }

      if @tried.has(division) and erases(primes, division, found[group[lane]].ratio) {
        erasing[lane].push(division)
      }
    })

    for lane, i in group {
      invariant every k, comma in found { @all_erase(best[k], primes, comma.ratio) }

      best[i] = Best.of(erasing[lane], primes)
    }
  }
}

const batch_size = 64

// The low 16 bits of one prime's steps, in each division of a batch.
type LowSteps = [u16; batch_size]

fn fill_low_steps(edit low_steps: [LowSteps], primes: Primes, batch: [Division]) {
  require low_steps.size == primes.values.size, batch.size <= batch_size
  claim are_low_steps(low_steps, primes.values, batch)

  for i, edit row in low_steps {
    for lane, division in batch { row[lane] = u16.wrap(nearest_step(primes, i, division)) }
  }
}

// Has a bit for each division of a batch in which the low 16 bits of the comma's steps are zero.
simd fn may_erase(low_steps: [LowSteps], exponents: [Int]) -> u64 {
  require low_steps.size == exponents.size
  claim every lane in 0..batch_size {
    has_bit(result, lane) == (low_total(low_steps, exponents, lane, exponents.size) == 0)
  }

  var totals = [u16(0); batch_size]
  for i, row in low_steps {
    invariant every lane in 0..batch_size {
      totals[lane] == low_total(low_steps, exponents, lane, i)
    }

    exponent = u16.wrap(exponents[i])
    for lane in 0..batch_size { totals[lane] = totals[lane] +% row[lane] *% exponent }
  }

  masks.bitmask_x64(lane => totals[lane] == 0)
}
