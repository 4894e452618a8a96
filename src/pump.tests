import ./ratio_parser

fn root_names(odd_primes: [Int], comma: Str) -> Text {
  primes = Primes(odd_primes)
  Pump(ratio_parser.parse(comma, primes), primes).roots.map(root => root.name(primes)).join(" ")
}

test "the syntonic comma takes three fifths and a minor third, in either direction" {
  expect root_names([3, 5], "81/80") == "1/1 3/2 9/8 27/20 81/80"
  expect root_names([3, 5], "80/81") == "1/1 4/3 16/9 40/27 80/81"
}

test "the diesis takes three major thirds" {
  expect root_names([3, 5], "128/125") == "1/1 8/5 32/25 128/125"
}

test "a comma of one move is a loop of one chord" {
  expect root_names([31], "32/31") == "1/1 32/31"
}

type Exponent = Int where -40 <= it <= 40

test "any comma gets a pump, and none is shorter" (powers: [Exponent; 5]) {
  primes = Primes([3, 5, 7, 11])
  above = powers[1..].sum(power => max(power, 0))
  below = powers[1..].sum(power => max(-power, 0))
  if above + below == 0 { return }

  pump = Pump(Ratio { exponents: powers.map(power => Int(power)) }, primes)
  expect pump.moves.size == max(above, below)
  expect Pump.length_for(pump.comma()) == pump.moves.size
  expect every root in pump.roots[..pump.moves.size] { 0.0 <= root.cents(primes) < 1200.0 }
}
