// Finds the best few divisions that erase each comma of the table. It tries the shortlist first, a
// batch at a time, and only walks through every division for the commas that are still short of
// some.
part of divisions

import masks
import ./commas { Comma }
import ./walk { Walk }

const best_count = 3

// The best few divisions that erase a comma, best first. Its unused places hold the largest
// division that there is, so that `smallest_first` can sort all three without a branch and leave
// those last.
pub type Best { found: [Division; best_count] = [most_steps; best_count], size: Size = 0 }
  where size <= best_count
  claim every place in @size..best_count { @found[place] == most_steps }

pub fn Best.divisions(self) -> [Division] { @found[..@size] }

// Its first places have the same divisions.
pub fn Best.smallest_first(self) -> [Division; best_count] {
  claim every division in result[..@size] { @divisions().has(division) }
  claim every division in @divisions() { result[..@size].has(division) }

  [a, b, c] = @found
  [min(min(a, b), c), max(min(a, b), min(max(a, b), c)), max(max(a, b), c)]
}

pub fn Best.is_empty(self) -> Bool { @size == 0 }
fn Best.is_full(self) -> Bool { @size == best_count }

fn Best.add(edit self, division: Division) {
  claim @divisions() == (old self).divisions() + [division]

  @found[@size] = division
  @size += 1
}

fn Best.of(divisions: [Division], primes: Primes) -> Best {
  claim every division in result.divisions() { divisions.has(division) }

  var best = Best {}
  for division in ranking.best_first(divisions, primes).first_items(best_count) {
    best.add(division)
  }

  best
}

// Returns one for each comma.
pub fn Divisions.best_erasing(self, primes: Primes, found: [Comma]) -> List<Best> {
  claim result.size == found.size
  claim every i, comma in found { @all_erase(result[i], primes, comma.ratio) }

  var best = List.filled(found.size, Best {})
  var waiting = List.filled_by(found.size, i => Size(i))
  var low_steps = List.filled(primes.values.size, [u16(0); batch_size])
  is_short = found.map(comma => step_bounds.has_few_steps(primes, comma.ratio))
  for start in 0..@shortlist.size by batch_size {
    invariant every i, comma in found { @all_erase(best[i], primes, comma.ratio) }

    batch = @shortlist[start..].first_items(batch_size)
    if waiting.is_empty() { break }
    fill_low_steps(edit low_steps, primes, batch)
    waiting.retain(i => {
      @add_from_batch(edit best[i], primes, found[i].ratio, is_short[i], batch, low_steps)
      not best[i].is_full()
    })
  }

  if @shortlist.size < @tried.count() { @search_all(primes, found, waiting, edit best) }
  best
}

// Returns true if each of these was tried, and erases the comma.
pub spec fn Divisions.all_erase(self, best: Best, primes: Primes, comma: Ratio) -> Bool {
  every division in best.divisions() {
    @tried.has(division) and vanishes(primes.values, division, comma.exponents)
  }
}

inline fn Divisions.add_from_batch(
  self,
  edit best: Best,
  primes: Primes,
  comma: Ratio,
  is_short: Bool,
  batch: [Division],
  low_steps: [LowSteps],
) {
  proved require every division in batch { @tried.has(division) }
  proved require are_low_steps(low_steps, primes.values, batch)
  proved require if is_short { step_bounds.is_under_16_bits(primes.values, comma.exponents) }
  proved require @all_erase(best, primes, comma)
  claim @all_erase(best, primes, comma)

  var lanes = may_erase(low_steps, comma.exponents)
  while lanes != 0 and not best.is_full() {
    invariant @all_erase(best, primes, comma)
    invariant every lane in 0..batch_size {
      if has_bit(lanes, lane) {
        low_total(low_steps, comma.exponents, lane, low_steps.size) == 0
      }
    }

    lane = masks.first_set_bit(lanes)
    division = batch.get(lane) else break
    proof low_total_is_steps(low_steps, primes.values, batch, comma.exponents, lane, low_steps.size)
    if is_short or erases(primes, division, comma) { best.add(division) }
    lanes = masks.clear_first_set_bit(lanes)
  }
}

// Finds the best for the commas that the shortlist doesn't have enough for.
fn Divisions.search_all(self, primes: Primes, found: [Comma], waiting: [Size], edit best: [Best]) {
  proved require best.size == found.size
  proved require every i, comma in found { @all_erase(best[i], primes, comma.ratio) }
  claim every i, comma in found { @all_erase(best[i], primes, comma.ratio) }

  if waiting.is_empty() { return }

  path = Walk(primes, @tried.last() else panic("some were left off the shortlist"))
  for group in waiting.chunks(walk.group_size) {
    invariant every i, comma in found { @all_erase(best[i], primes, comma.ratio) }

    var erasing = List.filled(group.size, List<Division>())
    path.each_candidate(primes, group.map(i => found[i].ratio.exponents[..]), (lane, division) => {
      invariant erasing.size == group.size
      invariant every k, divisions in erasing {
        every each in divisions {
          @tried.has(each) and vanishes(primes.values, each, found[group[k]].ratio.exponents)
        }
      }

      if @tried.has(division) and erases(primes, division, found[group[lane]].ratio) {
        erasing[lane].push(division)
      }
    })

    for lane, i in group {
      invariant every k, comma in found { @all_erase(best[k], primes, comma.ratio) }

      best[i] = Best.of(erasing[lane], primes)
    }
  }
}

const batch_size = 64

// The low 16 bits of one prime's steps, in each division of a batch.
type LowSteps = [u16; batch_size]

fn fill_low_steps(edit low_steps: [LowSteps], primes: Primes, batch: [Division]) {
  require low_steps.size == primes.values.size, batch.size <= batch_size
  claim are_low_steps(low_steps, primes.values, batch)

  for i, edit row in low_steps {
    for lane, division in batch { row[lane] = u16.wrap(nearest_step(primes, i, division)) }
  }
}

// Has a bit for each division of a batch in which the low 16 bits of the comma's steps are zero.
simd fn may_erase(low_steps: [LowSteps], exponents: [Int]) -> u64 {
  require low_steps.size == exponents.size
  claim every lane in 0..batch_size {
    has_bit(result, lane) == (low_total(low_steps, exponents, lane, exponents.size) == 0)
  }

  var totals = [u16(0); batch_size]
  for i, row in low_steps {
    invariant every lane in 0..batch_size {
      totals[lane] == low_total(low_steps, exponents, lane, i)
    }

    exponent = u16.wrap(exponents[i])
    for lane in 0..batch_size { totals[lane] = totals[lane] +% row[lane] *% exponent }
  }

  masks.bitmask_x64(lane => totals[lane] == 0)
}
