// Finds the shortest linear rule for a sequence, by the Berlekamp-Massey method.
import ../arithmetic/congruence { add_congruences, congruent, scale_congruence }
import ../arithmetic/modular { Modulus }
import ../arithmetic/polynomials { product_coefficient, subtract_multiple }
import ../arithmetic/products { is_combination, is_reduced, product_at }
import ../proofs/massey
import ./series { Series, expands, fits }

// The denominator as it was before the order last grew, and the term that it then got wrong.
type Outgrown { denominator: List<u64>, failed_at: Int, inverse_discrepancy: u64 }

// Returns a series of the lowest order that begins with these residues.
pub fn shortest_series(terms: [u64], prime: Modulus) -> Series {
  proved require is_reduced(terms, prime)
  claim result.modulus == prime and result.order() <= terms.size
  claim expands(result.numerator, result.denominator, terms, prime)
  claim every other: List<u64> {
    if fits(other, terms, terms.size, prime) { other.size >= result.denominator.size }
  }

  var denominator: List<u64> = [1], previous = List<u64>()
  var outgrown = Outgrown { denominator: [1], failed_at: -1, inverse_discrepancy: 1 }
  for at in 0..terms.size {
    invariant is_reduced(denominator, prime) and is_reduced(outgrown.denominator, prime)
    invariant fits(denominator, terms, at, prime) and outgrown.is_true_of(terms, prime)

    // The two orders add up to the number of terms that had been seen when the order last grew.
    invariant denominator.size + outgrown.denominator.size == outgrown.failed_at + 3
    invariant outgrown.failed_at < at

    // This is how far the term is from what the rule so far predicts.
    discrepancy = product_coefficient(denominator, terms, at, prime)
    if discrepancy == 0 { continue }

    // It's canceled by subtracting a multiple of the outgrown denominator, shifted so that its own
    // mistake falls on this term. The earlier terms stay right.
    spec before = denominator
    start = at - outgrown.failed_at
    end = start + outgrown.denominator.size
    grows = end > denominator.size
    if grows {
      previous.clear()
      previous.extend(denominator)
      denominator.grow_to(end, 0)
    }

    scale = modular.multiply(discrepancy, outgrown.inverse_discrepancy, prime)
    subtract_multiple(edit denominator[start..end], outgrown.denominator, scale, prime)
    proof correction_fits(denominator, before, outgrown, scale, terms, at, prime)
    if grows {
      swap(edit outgrown.denominator, edit previous)
      outgrown.failed_at = at
      outgrown.inverse_discrepancy =
        modular.inverse(discrepancy, prime) else composite_got_through(prime)
      proof scale_congruence(
        outgrown.inverse_discrepancy,
        discrepancy,
        product_at(before, terms, at),
        prime,
      )
    }
  }

  prove every other: List<u64> {
    if fits(other, terms, terms.size, prime) { other.size >= denominator.size }
  } by {
    mistake_needs_longer_rule(other, outgrown, terms, prime)
  }

  order = denominator.size - 1
  numerator = List.filled_by(order, at => product_coefficient(denominator, terms, at, prime))
  Series { numerator, denominator, modulus: prime, is_prime: true }
}

// Only a modulus that isn't prime leaves a residue without an inverse.
pub fn composite_got_through(modulus: Modulus) -> never {
  proved require not congruence.is_prime(modulus)

  panic("{modulus} passed for a prime")
}

spec fn Outgrown.is_true_of(self, terms: [Int], m: Int) -> Bool {
  mistake = product_at(@denominator, terms, @failed_at)
  fits(@denominator, terms, @failed_at, m)
    and (@failed_at == -1 or congruent(mistake * @inverse_discrepancy, 1, m))
}

proof fn correction_fits(
  after: [Int],
  before: [Int],
  outgrown: Outgrown,
  scale: Int,
  terms: [Int],
  at: Int,
  m: Int,
) {
  spec shift = at - outgrown.failed_at

  require m >= 2,
    fits(before, terms, at, m),
    outgrown.is_true_of(terms, m),
    after.size > 0,
    after[0] == 1
  require is_combination(after, before, outgrown.denominator, scale, shift, m)
  require congruent(
    scale,
    congruence.residue(product_at(before, terms, at), m) * outgrown.inverse_discrepancy,
    m,
  )

  claim fits(after, terms, at + 1, m)

  prove every n in after.size - 1..at + 1 { congruent(product_at(after, terms, n), 0, m) } by {
    (discrepancy, mistake) =
      (product_at(before, terms, n), product_at(outgrown.denominator, terms, n - shift))
    if n < at {
      scale_congruence(scale, mistake, 0, m)
    } else {
      reduced = congruence.residue(discrepancy, m)
      scale_congruence(mistake, scale, reduced * outgrown.inverse_discrepancy, m)
      scale_congruence(reduced, mistake * outgrown.inverse_discrepancy, 1, m)
    }

    add_congruences(discrepancy, discrepancy, scale * mistake, discrepancy, m)
    products.distributes(after, before, outgrown.denominator, scale, shift, terms, n, m)
  }
}

proof fn mistake_needs_longer_rule(right: [Int], outgrown: Outgrown, terms: [Int], m: Int) {
  require m >= 2,
    fits(right, terms, terms.size, m),
    outgrown.is_true_of(terms, m),
    outgrown.failed_at < terms.size
  claim right.size + outgrown.denominator.size >= outgrown.failed_at + 3

  (wrong, n) = (outgrown.denominator, outgrown.failed_at)
  if right.size + wrong.size >= n + 3 { return }

  massey.rules_keep_agreeing(right, wrong, terms, n, m)
  scale_congruence(outgrown.inverse_discrepancy, product_at(wrong, terms, n), 0, m)
}
