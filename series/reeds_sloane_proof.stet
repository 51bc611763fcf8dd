// What stays true of the bands, and why a step keeps it so.
part of reeds_sloane

// Whether these bands serve every order, once `seen` terms have been brought in.
spec fn are_bands(bands: [Band], terms: [Int], seen: Int, m: Int) -> Bool {
  are_first_bands(bands, terms, seen, m)
    and bands.size > 0
    and bands[bands.size - 1].mistake.discrepancy == m
}

spec fn are_first_bands(bands: [Band], terms: [Int], seen: Int, m: Int) -> Bool {
  (bands.size == 0 or bands[0].denominator.size == 0)
    and (every i in 0..bands.size { bands[i].is_true_of(terms, seen, m) })
    and every i in 1..bands.size { bands[i].follows(bands[i - 1]) }
}

spec fn Band.follows(self, lower: Band) -> Bool {
  @denominator.size - 1 <= lower.mistake.streak() + 1
    and @mistake.discrepancy != lower.mistake.discrepancy
}

spec fn Band.is_true_of(self, terms: [Int], seen: Int, m: Int) -> Bool {
  @mistake.is_true_of(terms, seen, m)
    and is_reduced(@denominator, m)
    and @denominator.size - 1 <= seen
    and annihilates(@denominator, terms, seen, m)
    and congruent(coefficient(@denominator, 0), m / @mistake.discrepancy, m)
}

spec fn Mistake.is_true_of(self, terms: [Int], seen: Int, m: Int) -> Bool {
  if @discrepancy == 0 or @discrepancy > m or m % @discrepancy != 0 { return false }
  if @discrepancy == m { return @streak() > terms.size }

  is_before_terms = @failed_at == -1 and @denominator.size == 1 and @discrepancy == 1
  @failed_at < seen
    and @streak() < seen
    and is_reduced(@denominator, m)
    and annihilates(@denominator, terms, @failed_at, m)
    and (is_before_terms or residue(product_at(@denominator, terms, @failed_at), m) == @discrepancy)
}

spec fn Step.is_off_by(self, denominator: [Int], discrepancy: Int) -> Bool {
  is_reduced(denominator, @modulus)
    and annihilates(denominator, @terms, @at, @modulus)
    and discrepancy == residue(product_at(denominator, @terms, @at), @modulus)
}

// What `corrected` does. The mistake before the terms takes nothing from a discrepancy, and instead
// makes the rule too long to apply to this term.
spec fn is_correction(
  after: [Int],
  before: [Int],
  scale: Int,
  mistake: Mistake,
  terms: [Int],
  at: Int,
  m: Int,
) -> Bool {
  require m > 0, mistake.discrepancy > 0

  left = residue(scale * residue(product_at(before, terms, at), m), m) % mistake.discrepancy
  annihilates(after, terms, at, m)
    and congruent(coefficient(after, 0), scale * coefficient(before, 0), m)
    and (residue(product_at(after, terms, at), m) == left
      or (mistake.discrepancy == 1 and after.size - 1 > at))
}

proof fn correction_holds(
  after: [Int],
  divisor: Int,
  own: Band,
  partner: Band,
  terms: [Int],
  at: Int,
  m: Int,
) {
  require m > 0, divisor > 0, own.is_true_of(terms, at, m), partner.is_true_of(terms, at, m)
  require (own.denominator.size - 1) + (partner.denominator.size - 1) <= at
  require own.mistake.discrepancy % divisor == 0,
    residue(product_at(partner.denominator, terms, at), m) % divisor == 0

  spec scale = own.mistake.discrepancy / divisor

  require is_correction(after, own.denominator, scale, partner.mistake, terms, at, m)

  claim annihilates(after, terms, at + 1, m), congruent(coefficient(after, 0), m / divisor, m)

  (a, b) = (own.denominator, partner.denominator)
  (d, e) = (own.mistake.discrepancy, partner.mistake.discrepancy)
  (x, y) = (residue(product_at(a, terms, at), m), residue(product_at(b, terms, at), m))
  massey.discrepancies_are_in_proportion(a, b, terms, at, m)
  congruence.multiply_congruences(coefficient(a, 0), m / d, product_at(b, terms, at), y, m)
  congruence.multiply_congruences(coefficient(b, 0), m / e, product_at(a, terms, at), x, m)
  corrections.scaled_discrepancy_is_divisible(x, y, d, e, divisor, m)
  scale_congruence(scale, coefficient(a, 0), m / d, m)
  corrections.quotients_multiply(divisor, d, m)
}
