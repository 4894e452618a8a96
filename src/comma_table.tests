import unicode
import ./divisions { Divisions }
import ./lattice { Weighting }
import ./plain_gap { plain_gap }
import ./samples { draw_primes }
import ./tuning { Division }

fn plain_table(primes: Primes, commas: [Comma], best: [Best]) -> Text {
  var rows: List<List<Text>> = [["#", "cents", "weighting", "vanishes in", "ratio", "factors"]]
  for i, comma in commas {
    rows.push([
      "{i + 1}",
      plain_gap(comma.cents),
      "{comma.weighting}",
      if best[i].is_empty() {
        "-"
      } else {
        numbers(best[i].divisions().map(each => Int(each)).sorted())
      },
      comma.ratio.fraction(primes) else "",
      comma.ratio.factors(primes),
    ])
  }

  "Commas of {numbers(primes.values)}, simplest first\n\n"
    + unicode.format_table(rows, [:right, :right, :right])
}

fn numbers(list: [Int]) -> Text { list.map(n => "{n}").join(" ") }

fn expect_plain_table(odd_primes: [Int], from: Weighting, to: Weighting, most: Division) {
  primes = Primes(odd_primes)
  found = commas.sweep(primes, from, to)
  best = Divisions.up_to(primes, most).best_erasing(primes, found)
  var page = Page(), printed = List<u8>()
  write(edit page, primes, found, best, (edit full) => {
    printed.extend(full.bytes())
    full.clear()
  })

  printed.extend(page.bytes())
  expect printed.utf8() == plain_table(primes, found, best)
}

test "a long table is the plain one" {
  expect_plain_table([3, 5, 7, 11, 13, 17, 37], 0, 60, 1200)
  expect_plain_table([3, 5], 0, 170, 20_000)
}

// They have from one digit to as many as a prime can.
const short_and_long_primes = [3, 5, 7, 11, 101, 65537, 9_223_372_036_854_775_783]
type Light = Int where 0 <= it <= 25

test "any table is the plain one" (from: Light, more: Light) {
  expect_plain_table(draw_primes(short_and_long_primes, 3), from, from + more, 50)
}
