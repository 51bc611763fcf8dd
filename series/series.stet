// A sequence that follows a linear rule, held as a fraction of two polynomials.
import ../arithmetic/congruence { congruent, residue }
import ../arithmetic/modular { Modulus }
import ../arithmetic/polynomials { product_coefficient }
import ../arithmetic/products { coefficient, is_combination, is_reduced, product_at }

// Term n is the coefficient of x^n in the power series of numerator / denominator. The rule
// a(n) = c1 a(n-1) + c2 a(n-2) + ... has the denominator 1 - c1 x - c2 x^2 - ..., and the numerator
// settles the first terms. Zeros at the top are kept, so that the sizes give the rule's order.
pub data Series {
  numerator: List<u64>,
  denominator: List<u64>,
  modulus: Modulus,
  is_prime: Bool,  // Whether the modulus is known to be prime, which makes a long jump faster
}
  where denominator.size == numerator.size + 1
    and denominator[0] == 1
    and numerator.all(value => value < modulus)
    and denominator.all(value => value < modulus)

pub fn Series.order(self) -> Size { @numerator.size }

// Returns [c1, c2, ...].
pub spec fn Series.rule(self) -> [Int] {
  @denominator[1..].map(value => residue(-Int(value), @modulus))
}

// Returns the numerator's coefficients from 8 * number on, with zeros after its end.
pub fn Series.numerator_row(self, number: Size) -> [u64; 8] {
  eight_coefficients(@numerator, number)
}

pub fn Series.denominator_row(self, number: Size) -> [u64; 8] {
  eight_coefficients(@denominator, number)
}

fn eight_coefficients(polynomial: [u64], number: Size) -> [u64; 8] {
  var row = [u64(0); 8]
  for at in 8 * number..min(8 * number + 8, polynomial.size) { row[at % 8] = polynomial[at] }
  row
}

// Returns terms 0 to count - 1, by long division.
pub fn Series.first_terms(self, count: Size) -> List<u64> {
  claim result == expansion(@numerator, @denominator, count, @modulus)

  var terms = List<u64>()
  for n in 0..count {
    // Each pass is one step of `expansion`.
    invariant terms == expansion(@numerator, @denominator, n, @modulus)

    // Term n isn't in the list yet, so this is what the earlier ones account for.
    earlier = product_coefficient(@denominator, terms, n, @modulus)
    whole = if n < @order() { @numerator[n] } else { 0 }
    proof congruence.subtracting_residue(whole, product_at(@denominator, terms, n), @modulus)
    terms.push(modular.subtract(whole, earlier, @modulus))
  }

  terms
}

// Returns the series whose term n is the sum of this one's terms 0 to n. That's this one divided by
// 1 - x, which needs no division of residues, and so works for every rule.
pub fn Series.running_sums(self) -> Series {
  claim result.accumulates(self)

  var numerator = copy @numerator, denominator = copy @denominator
  numerator.push(0)
  denominator.push(0)
  for degree, value in @denominator {
    invariant denominator[0] == 1
    invariant every k in 1..degree + 1 {
      denominator[k] == residue(coefficient(@denominator, k) - @denominator[k - 1], @modulus)
    }

    invariant every k in degree + 1..denominator.size {
      denominator[k] == coefficient(@denominator, k)
    }

    proof congruence.subtracting_residue(denominator[degree + 1], value, @modulus)
    denominator[degree + 1] = modular.subtract(denominator[degree + 1], value, @modulus)
  }

  Series { numerator, denominator, modulus: @modulus, is_prime: @is_prime }
}

// Whether this series is the other one divided by 1 - x.
pub spec fn Series.accumulates(self, other: Series) -> Bool {
  @modulus == other.modulus
    and @numerator == other.numerator + [0]
    and is_combination(@denominator, other.denominator, other.denominator, 1, 1, @modulus)
}

// What every jump has to return.
pub spec fn Series.term(self, n: Int) -> Int {
  require n >= 0

  term_of(@numerator, @denominator, n, @modulus)
}

pub spec fn term_of(p: [Int], q: [Int], n: Int, m: Int) -> Int {
  opaque

  require n >= 0, m > 0
  claim 0 <= result < m

  expansion(p, q, n + 1, m)[n]
}

// Returns the first terms of p / q modulo m, by long division. The constant of q has to be 1.
pub spec fn expansion(p: [Int], q: [Int], count: Int, m: Int) -> [Int] {
  require m > 0
  claim result.size == max(count, 0) and is_reduced(result, m)

  if count <= 0 { return [] }
  earlier = expansion(p, q, count - 1, m)
  earlier + [residue(coefficient(p, count - 1) - product_at(q, earlier, count - 1), m)]
}

// Whether the power series of p / q begins with these terms, modulo m.
pub spec fn expands(p: [Int], q: [Int], terms: [Int], m: Int) -> Bool {
  every n in 0..terms.size { congruent(product_at(q, terms, n), coefficient(p, n), m) }
}

// Whether the rule that has this denominator gives the first `count` terms, modulo m.
pub spec fn fits(q: [Int], terms: [Int], count: Int, m: Int) -> Bool {
  q.size > 0 and q[0] == 1 and annihilates(q, terms, count, m)
}

// The same, for a rule that may have any multiplier on a(n).
pub spec fn annihilates(q: [Int], terms: [Int], count: Int, m: Int) -> Bool {
  every n in q.size - 1..count { congruent(product_at(q, terms, n), 0, m) }
}
