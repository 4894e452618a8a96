part of harmony

// Returns true if chord k shares a note with the next, which after the last is the first.
spec fn holds_a_note(triads: [Triad], pump: Pump, k: Int) -> Bool {
  require 0 <= k < triads.size, triads.size == pump.moves.size

  share_a_note(pump.roots[k], triads[k], pump.roots[k + 1], triads[after(k, triads.size)])
}

// Returns true if the chord has the prime at this position above its root, octaves aside.
spec fn has_harmonic(triad: Triad, position: Int, prime_count: Int) -> Bool {
  any i in 0..3 {
    triad[i].exponents.size == prime_count
      and every prime in 1..prime_count { triad[i].exponents[prime] == Int(prime == position) }
  }
}

proof fn harmonic_is_held(move: Move, root: Ratio, triad: Triad, next_root: Ratio, next: Triad) {
  require leads(move, root.exponents, next_root.exponents)
  require has_harmonic(triad, move.up, root.exponents.size)
  require has_harmonic(next, move.down, root.exponents.size)
  claim share_a_note(root, triad, next_root, next)
}

pub proof fn steps_add(prime_steps: [Int], a: [Int], b: [Int], product: [Int], count: Int) {
  require 0 <= count <= min(min(prime_steps.size, product.size), min(a.size, b.size))
  require every i in 0..count { product[i] == a[i] + b[i] }
  claim tempered_by_first(prime_steps, product, count)
    == tempered_by_first(prime_steps, a, count) + tempered_by_first(prime_steps, b, count)

  if count > 0 { steps_add(prime_steps, a, b, product, count - 1) }
}
