// The jump that jump.stet describes, in integers, for any modulus and order. It's proved to be
// right, and the jumps that use floats are tested against it.
import big { Nat }
import ../arithmetic/karatsuba { half_product }
import ../arithmetic/modular
import ../arithmetic/products { is_reduced }
import ../proofs/bostan_mori { halved }
import ./series { Series, term_of }

pub fn term(series: Series, index: Nat) -> u64 {
  require series.order() > 0
  claim result == series.term(index.value())

  modulus = series.modulus
  var p = copy series.numerator, q = copy series.denominator
  for bit in 0..index.bit_length() {
    invariant p.size > 0 and q.size == p.size + 1 and q[0] == 1
    invariant is_reduced(p, modulus) and is_reduced(q, modulus)
    invariant term_of(p, q, halved(index, bit), modulus) == series.term(index.value())

    spec (last_p, last_q) = (p, q)
    parity = Int(index.has_bit(bit))
    mirrored =
      List.filled_by(q.size, k => if k % 2 == 0 { q[k] } else { modular.negate(q[k], modulus) })
    p = half_product(p, mirrored, parity, modulus)
    q = half_product(q, mirrored, 0, modulus)
    proof products.zeros_add_nothing(last_q, mirrored, 0, 1, q.size)
    proof bostan_mori.halving_drops_bit(index, bit)
    proof bostan_mori.step_keeps_term(last_p, last_q, mirrored, p, q, halved(index, bit), modulus)
  }

  // The index is now 0, and the denominator's constant is still 1.
  proof bostan_mori.first_term_is_constant(p, q, modulus)
  p[0]
}
