// The table of commas. It's most of the output, so it's measured first and then written in place.
import ./commas { Comma }
import ./divisions { Best }
import ./gap { Gap }
import ./page { Page, digit_count, piece_size, write_number }
import ./primes { Primes }
import ./tuning { vanishes }

// Adds the table to the page. It calls `print` along the way, which has to empty the page.
pub fn write(edit page: Page, primes: Primes, commas: [Comma], best: [Best], print: fn(edit Page)) {
  proved require best.size == commas.size
  proved require every i, comma in commas {
    every division in best[i].divisions() {
      vanishes(primes.values, division, comma.ratio.exponents)
    }
  }

  gaps = commas.map(comma => Gap(comma.cents))
  var fractions = List<(i128, i128)>()  // The commas are simplest first, so these lead.
  for comma in commas { fractions.push(comma.ratio.terms(primes) else break) }

  number_width = digit_count(u64(commas.size))
  var gap_width = "cents".size, best_width = "vanishes in".size, ratio_width = "ratio".size
  for gap in gaps { gap_width = max(gap_width, gap.width()) }
  for each in best { best_width = max(best_width, width_of(each)) }
  for (top, bottom) in fractions {
    ratio_width = max(ratio_width, term_width(top) + 1 + term_width(bottom))
  }

  page.reserve(min(100 * commas.size, piece_size) + 1000)
  page.add("Commas of")
  for prime in primes.values { page.add(" {prime}") }
  page.add(", simplest first\n\n{"#".pad_start(number_width)}  {"cents".pad_start(gap_width)}")
  page.add("  weighting  {"vanishes in".pad_end(best_width)}  {"ratio".pad_end(ratio_width)}")
  page.add("  factors\n")

  labels = primes.values.map(prime => Label(prime))
  for i, comma in commas {
    page.add_spaces(number_width - digit_count(u64(i + 1)))
    page.add_number(u64(i + 1))
    page.add_spaces(2 + gap_width - gaps[i].width())
    gaps[i].add_to(edit page)
    page.add_spaces(2 + "weighting".size - digit_count(u64(comma.weighting)))
    page.add_number(u64(comma.weighting))

    // Each division and each factor brings a space in front of it.
    page.add_byte(' ')
    ratio_start = page.size + 1 + best_width + 2
    add_divisions(edit page, best[i])
    if fractions.get(i) is some((top, bottom)) {
      page.add_spaces(ratio_start - page.size)
      add_term(edit page, top)
      page.add_byte('/')
      add_term(edit page, bottom)
    }

    page.add_spaces(ratio_start + ratio_width + 1 - page.size)
    add_factors(edit page, labels, comma.ratio.exponents)
    page.add_byte('\n')
    if page.size >= piece_size { print(edit page) }
  }
}

fn width_of(best: Best) -> Int { best.divisions().sum(each => 1 + digit_count(u64(each))) - 1 }

inline fn add_divisions(edit page: Page, best: Best) {
  if best.is_empty() { return page.add(" -") }

  for division in best.smallest_first()[..best.divisions().size] {
    page.add_byte(' ')
    page.add_number(u64(division))
  }
}

fn term_width(term: i128) -> Size {
  if u64.of(term) is some(short) { digit_count(short) } else { "{term}".size }
}

fn add_term(edit page: Page, term: i128) {
  if u64.of(term) is some(short) { page.add_number(short) } else { page.add("{term}") }
}

// What comes before an exponent, such as " 5^-".
const label_room = 24
type Label { bytes: [u8; label_room], size: Int where 4 <= it <= label_room }

fn Label.new(prime: Int) -> Label {
  text = " {prime}^-"
  var bytes = [u8(0); label_room]
  bytes[..text.size].copy_from(text.bytes)
  Label { bytes, size: text.size }
}

// With this much more, there's room for any exponent.
const factor_room = label_room + 24

// Exponents are too varied to branch on. So all of each factor is written, and what isn't wanted is
// written over.
fn add_factors(edit page: Page, labels: [Label], exponents: [Int]) {
  require labels.size == exponents.size

  page.add_with(factor_room * labels.size, (edit line) => {
    var end: Size = 0
    for k, exponent in exponents {
      edit room = line[end..end + factor_room]
      label = labels[k]
      room[..label_room].copy_from(label.bytes)
      start = label.size - Int(exponent >= 0)
      size = start + write_number(edit room[start..], u64(exponent.abs()))
      end += (size - Int(exponent == 1) * "^1".size) * Int(exponent != 0)
    }

    end
  })
}
