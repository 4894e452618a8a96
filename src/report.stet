// Everything that the command prints.
import unicode
import ./commas { Comma }
import ./primes { Primes }
import ./tuning { Tuning }

pub fn comma_table(primes: Primes, commas: [Comma], tunings: [Tuning]) -> Text {
  var rows: List<List<Text>> = [["#", "cents", "weighting", "vanishes in", "ratio", "factors"]]
  for i, comma in commas {
    best = divisions(tuning.erasing(tunings, comma.ratio).first_items(3))
    rows.push([
      "{i + 1}",
      gap(comma.cents),
      "{comma.weighting}",
      if best.is_empty() { "-" } else { best },
      comma.ratio.fraction(primes) else "",
      comma.ratio.factors(primes),
    ])
  }

  "Commas of {numbers(primes.values)}, simplest first\n\n"
    + unicode.format_table(rows, [:right, :right, :right])
}

fn divisions(tunings: [Tuning]) -> Text {
  numbers(tunings.map(each => Int(each.division)).sorted())
}

fn numbers(list: [Int]) -> Text { list.map(n => "{n}").join(" ") }

// Writes a positive number of cents, with an exponent if three places would hide it.
fn gap(cents: F64) -> Text {
  var scaled = cents, exponent = 0
  if cents < 0.01 {
    while 0.0 < scaled < 0.9995 {
      scaled *= 10.0
      exponent -= 1
    }
  }

  if exponent == 0 { cents.to_fixed(3) } else { "{scaled.to_fixed(2)}e{exponent}" }
}

expect gap(21.50629) == "21.506"
expect gap(0.0099999) == "1.00e-2"
expect gap(1.4285e-49) == "1.43e-49"
