// The algebra behind series/reeds_sloane.stet: what a correction does to a rule's discrepancies,
// and why it leaves none.
import ../arithmetic/congruence {
  add_congruences, congruent, differ_by_multiple, quotient, residue, scale_congruence,
}
import ../arithmetic/products { coefficient, is_combination, product_at }
import ../series/series { annihilates }

pub proof fn scaling_scales_discrepancy(
  after: [Int],
  before: [Int],
  scale: Int,
  terms: [Int],
  at: Int,
  m: Int,
) {
  require m > 0, annihilates(before, terms, at, m), after.size == before.size
  require every k in 0..before.size { after[k] == residue(scale * before[k], m) }
  claim annihilates(after, terms, at, m)
  claim congruent(coefficient(after, 0), scale * coefficient(before, 0), m)
  claim congruent(
    product_at(after, terms, at),
    scale * residue(product_at(before, terms, at), m),
    m,
  )

  prove every n in min(after.size - 1, at)..at + 1 {
    congruent(product_at(after, terms, n), scale * residue(product_at(before, terms, n), m), m)
  } by {
    products.distributes(after, [], before, -scale, 0, terms, n, m)
    scale_congruence(
      scale,
      product_at(before, terms, n),
      residue(product_at(before, terms, n), m),
      m,
    )
  }
}

// The wrong denominator is shifted, so that its mistake falls on the term at `at`.
pub proof fn subtracting_leaves_remainder(
  after: [Int],
  before: [Int],
  wrong: [Int],
  times: Int,
  failed_at: Int,
  terms: [Int],
  at: Int,
  m: Int,
) {
  require m > 0, failed_at < at, is_combination(after, before, wrong, times, at - failed_at, m)
  require annihilates(before, terms, at, m), annihilates(wrong, terms, failed_at, m)

  spec discrepancy = residue(product_at(before, terms, at), m)
  spec mistake = residue(product_at(wrong, terms, failed_at), m)
  claim annihilates(after, terms, at, m),
    congruent(coefficient(after, 0), coefficient(before, 0), m)
  claim if mistake > 0 and times == discrepancy / mistake {
    residue(product_at(after, terms, at), m) == discrepancy % mistake
  }

  shift = at - failed_at
  prove every n in after.size - 1..at { congruent(product_at(after, terms, n), 0, m) } by {
    residues_combine(after, before, wrong, times, shift, terms, n, m)
  }

  residues_combine(after, before, wrong, times, shift, terms, at, m)
}

proof fn residues_combine(
  c: [Int],
  a: [Int],
  b: [Int],
  times: Int,
  shift: Int,
  terms: [Int],
  n: Int,
  m: Int,
) {
  require m > 0, is_combination(c, a, b, times, shift, m)

  spec (x, y) = (product_at(a, terms, n), product_at(b, terms, n - shift))
  claim congruent(product_at(c, terms, n), residue(x, m) - times * residue(y, m), m)

  products.distributes(c, a, b, times, shift, terms, n, m)
  scale_congruence(times, y, residue(y, m), m)
  add_congruences(x, residue(x, m), times * y, times * residue(y, m), m)
}

pub proof fn quotients_multiply(divisor: Int, d: Int, m: Int) {
  require divisor > 0, d > 0, m > 0, d % divisor == 0, m % d == 0
  claim m % divisor == 0 and m / divisor == d / divisor * (m / d)
}

pub proof fn remainder_is_divisor(x: Int, divisor: Int, d: Int, m: Int) {
  require divisor > 0, divisor != d, m > 0, congruent(x, divisor, d), d % divisor == 0, m % d == 0
  claim divisor < d, m % divisor == 0, residue(x, m) % d == divisor
}

// Two rules have the multipliers m / d and m / e, and the discrepancies x and y.
pub proof fn scaled_discrepancy_is_divisible(x: Int, y: Int, d: Int, e: Int, divisor: Int, m: Int) {
  require d > 0, e > 0, divisor > 0, y >= 0, congruent(m / d * y, m / e * x, m)
  require m % d == 0, m % e == 0, d % divisor == 0, y % divisor == 0
  claim residue(d / divisor * x, m) % e == 0

  scale = d / divisor

  // Once scaled, the left side is a multiple of m. So the right one is too.
  differ_by_multiple(scale * (m / d * y), 0, y / divisor, m)
  scale_congruence(scale, m / d * y, m / e * x, m)

  laps = quotient(scale * (m / e * x), m)
  prove m / e > 0 and m / e * (scale * x) == m / e * (laps * e)
  prove scale * x == laps * e
}
