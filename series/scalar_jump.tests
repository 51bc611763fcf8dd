// The jump that jump.stet describes, a coefficient at a time, to compare the fast ones with.
import big { Nat }
import ../arithmetic/polynomials
import ./series { Series }

pub fn term(series: Series, index: Nat) -> u64 {
  require series.order() > 0

  prime = series.prime
  var numerator = copy series.numerator, next_numerator = copy series.numerator
  var denominator = copy series.denominator, next_denominator = copy series.denominator
  var mirrored = copy series.denominator
  for bit in 0..index.bit_length() {
    parity = Int(index.has_bit(bit))
    polynomials.mirror(denominator, edit mirrored, prime)
    for k in 0..series.order() {
      next_numerator[k] =
        polynomials.product_coefficient(numerator, mirrored, 2 * k + parity, prime)
      next_denominator[k + 1] =
        polynomials.mirror_product_coefficient(denominator, mirrored, k + 1, prime)
    }

    swap(edit numerator, edit next_numerator)
    swap(edit denominator, edit next_denominator)
  }

  // The index is now 0, and the denominator's constant is still 1.
  numerator[0]
}
