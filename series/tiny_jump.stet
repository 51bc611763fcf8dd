// The jump that jump.stet describes, a coefficient at a time, for a rule of very low order.
//
// With so few products, wide_jump.stet would spend most of each step waiting for its reduction.
import big { Nat }
import ../arithmetic/congruence { residue }
import ../arithmetic/modular { Modulus, ProductSum }
import ../arithmetic/products { is_reduced, partial_product, product_at }
import ../proofs/bostan_mori { halved, mirrors }
import ./series { Series, term_of }

pub fn term<order>(series: Series, index: Nat) -> u64 {
  require series.order() == order, order > 0
  claim result == series.term(index.value())
  claim never panics

  modulus = series.modulus
  var p = [u64(0); order], q = [u64(0); order + 1]
  p.copy_from(series.numerator)
  q.copy_from(series.denominator)
  for bit in 0..index.bit_length() {
    invariant q[0] == 1 and is_reduced(p, modulus)
    invariant term_of(p, q, halved(index, bit), modulus) == series.term(index.value())

    spec (last_p, last_q) = (p, q)
    var mirrored = [u64(0); order + 1]
    for k in 0..=order {
      mirrored[k] = if k % 2 == 0 { q[k] } else { modular.negate(q[k], modulus) }
    }

    prove mirrors(mirrored, q, modulus)

    // Both halves of the product are summed, since a branch on the bit would be mispredicted.
    top = product(p, mirrored)
    bottom = product(q, mirrored)
    for k in 0..order { p[k] = top[2 * k + Int(index.has_bit(bit))].reduce(modulus) }
    for k in 1..=order { q[k] = bottom[2 * k].reduce(modulus) }
    prove bostan_mori.is_half(p, last_p, mirrored, halved(index, bit) % 2, modulus)
    prove bostan_mori.is_half(q, last_q, mirrored, 0, modulus) by {
      products.zeros_add_nothing(last_q, mirrored, 0, 1, order + 1)
    }

    proof bostan_mori.halving_drops_bit(index, bit)
    proof bostan_mori.step_keeps_term(last_p, last_q, mirrored, p, q, halved(index, bit), modulus)
  }

  // The index is now 0, and the denominator's constant is still 1.
  proof bostan_mori.first_term_is_constant(p, q, modulus)
  p[0]
}

inline fn product<m, n>(a: [u64; m], b: [u64; n]) -> [ProductSum; m + n - 1] {
  claim every k in 0..m + n - 1 { result[k].value() == product_at(a, b, k) }

  var sums = [ProductSum(); m + n - 1]
  for i in 0..m {
    invariant every k in 0..m + n - 1 { has_added(sums[k], a, b, k, i) }

    for j in 0..n {
      invariant every k in 0..m + n - 1 {
        has_added(sums[k], a, b, k, if i <= k < i + j { i + 1 } else { i })
      }

      sums[i + j].add(a[i], b[j])
    }
  }

  sums
}

spec fn has_added(sum: ProductSum, a: [Int], b: [Int], degree: Int, count: Int) -> Bool {
  sum.overflows() <= count and sum.value() == partial_product(a, b, degree, count)
}
