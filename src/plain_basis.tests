// The textbook definitions, in exact fractions, for tests to compare with.
import big { Integer }
import ./matrix { Vector }

// The bottom is positive.
type Fraction { top: Integer, bottom: Integer }

fn Fraction.new(top: Integer, bottom: Integer) -> Fraction {
  common = top.magnitude.gcd(bottom.magnitude).to_integer().mul_int(bottom.sign())
  lowest_top = top.div_rounded(common, :down) else panic("division by zero")
  lowest_bottom = bottom.div_rounded(common, :down) else panic("division by zero")
  Fraction { top: lowest_top, bottom: lowest_bottom }
}

fn fraction(top: Int, bottom: Int) -> Fraction {
  Fraction(Integer.from_int(top), Integer.from_int(bottom))
}

fn Fraction.times(self, other: Fraction) -> Fraction {
  Fraction(@top.mul(other.top), @bottom.mul(other.bottom))
}

fn Fraction.over(self, other: Fraction) -> Fraction {
  Fraction(@top.mul(other.bottom), @bottom.mul(other.top))
}

fn Fraction.plus(self, other: Fraction) -> Fraction {
  Fraction(@top.mul(other.bottom).add(other.top.mul(@bottom)), @bottom.mul(other.bottom))
}

fn Fraction.minus(self, other: Fraction) -> Fraction { @plus(other.times(fraction(-1, 1))) }
fn Fraction.is_below(self, other: Fraction) -> Bool { @minus(other).top.sign() < 0 }

fn dot(a: [Fraction], b: [Fraction]) -> Fraction {
  var sum = fraction(0, 1)
  for i, entry in a { sum = sum.plus(entry.times(b[i])) }
  sum
}

fn fractions(row: Vector) -> List<Fraction> {
  row.map(entry => Fraction(entry, Integer.from_int(1)))
}

// How many times `star` fits in the row's shadow on it.
fn mu(row: Vector, star: [Fraction]) -> Fraction { dot(fractions(row), star).over(dot(star, star)) }

// Returns the part of each row that's at right angles to the rows before it, or none if the rows
// are linearly dependent.
fn gram_schmidt(basis: [Vector]) -> List<List<Fraction>>? {
  var stars = List<List<Fraction>>()
  for row in basis {
    var rest = fractions(row)
    for star in stars {
      shadow = mu(row, star)
      for k in 0..rest.size { rest[k] = rest[k].minus(shadow.times(star[k])) }
    }

    if dot(rest, rest).top.is_zero() { return none }
    stars.push(rest)
  }

  stars
}

pub fn is_independent(basis: [Vector]) -> Bool { gram_schmidt(basis) is not none }

pub fn is_lll_reduced(basis: [Vector]) -> Bool {
  stars = gram_schmidt(basis) else return false
  for i in 1..basis.size {
    squares = stars[..i].map(star => mu(basis[i], star).times(mu(basis[i], star)))
    if squares.any(square => fraction(1, 4).is_below(square)) { return false }
    least = fraction(99, 100).minus(squares[i - 1]).times(dot(stars[i - 1], stars[i - 1]))
    if dot(stars[i], stars[i]).is_below(least) { return false }
  }

  true
}

// Returns true if every point is a whole-number combination of the basis's rows.
fn are_in_lattice(points: [Vector], basis: [Vector]) -> Bool {
  stars = gram_schmidt(basis) else return false
  for point in points {
    var rest = copy point
    for i, row in reverse basis {
      coefficient = mu(rest, stars[i])
      if coefficient.bottom != Integer.from_int(1) { return false }
      for k in 0..rest.size { rest[k] = rest[k].sub(row[k].mul(coefficient.top)) }
    }

    if rest.any(entry => not entry.is_zero()) { return false }
  }

  true
}

pub fn is_same_lattice(a: [Vector], b: [Vector]) -> Bool {
  are_in_lattice(a, b) and are_in_lattice(b, a)
}
