// The jump that jump.stet describes, a coefficient at a time, for a rule of very low order.
//
// With so few products, wide_jump.stet would spend most of each step waiting for its reduction.
import big { Nat }
import ../arithmetic/modular { Modulus, ProductSum }
import ./series { Series }

pub fn term<order>(series: Series, index: Nat) -> u64 {
  require series.order() == order, order > 0

  prime = series.prime
  var p = [u64(0); order], q = [u64(0); order + 1]
  p.copy_from(series.numerator)
  q.copy_from(series.denominator)
  for bit in 0..index.bit_length() {
    var mirrored = [u64(0); order + 1]
    for k in 0..=order {
      mirrored[k] = if k % 2 == 0 { q[k] } else { modular.negate(q[k], prime) }
    }

    // Both halves of the product are summed, since a branch on the bit would be mispredicted.
    top = product(p, mirrored)
    bottom = product(q, mirrored)
    for k in 0..order { p[k] = top[2 * k + Int(index.has_bit(bit))].reduce(prime) }
    for k in 1..=order { q[k] = bottom[2 * k].reduce(prime) }
  }

  // The index is now 0, and the denominator's constant is still 1.
  p[0]
}

inline fn product<m, n>(a: [u64; m], b: [u64; n]) -> [ProductSum; m + n - 1] {
  var sums = [ProductSum(); m + n - 1]
  for i in 0..m {
    for j in 0..n { sums[i + j].add(a[i], b[j]) }
  }

  sums
}
