// Finding a rule a coefficient at a time, to compare the fast code with.
import ../arithmetic/modular { Modulus, ProductSum }
import ./series { Series }

fn product_coefficient(a: [u64], b: [u64], degree: Size, modulus: Modulus) -> u64 {
  var sum = ProductSum()
  for i in max(0, degree + 1 - b.size)..min(a.size, degree + 1) { sum.add(a[i], b[degree - i]) }
  sum.reduce(modulus)
}

// The denominator as it was before the order last grew, and the term that it then got wrong.
type Outgrown { denominator: List<u64>, failed_at: Int, inverse_discrepancy: u64 }

// Returns a series of the lowest order that begins with these residues.
pub fn shortest_series(terms: [u64], prime: Modulus) -> Series {
  var denominator: List<u64> = [1]
  var outgrown = Outgrown { denominator: [1], failed_at: -1, inverse_discrepancy: 1 }
  for at in 0..terms.size {
    // This is how far the term is from what the rule so far predicts.
    discrepancy = product_coefficient(denominator, terms, at, prime)
    if discrepancy == 0 { continue }

    next = corrected(denominator, outgrown, at, discrepancy, prime)
    previous = replace(edit denominator, next)
    if denominator.size > previous.size {
      inverse_discrepancy = modular.power(discrepancy, prime - 2, prime)
      outgrown = Outgrown { denominator: previous, failed_at: at, inverse_discrepancy }
    }
  }

  order = denominator.size - 1
  numerator = List.filled_by(order, at => product_coefficient(denominator, terms, at, prime))
  Series { numerator, denominator, modulus: prime, is_prime: true }
}

// Cancels the discrepancy at one term by subtracting a multiple of the outgrown denominator,
// shifted so that its own mistake falls on that term. The earlier terms stay right.
fn corrected(
  denominator: [u64],
  outgrown: Outgrown,
  at: Size,
  discrepancy: u64,
  prime: Modulus,
) -> List<u64> {
  shift = at - outgrown.failed_at
  scale = modular.multiply(discrepancy, outgrown.inverse_discrepancy, prime)
  var next = copy denominator
  next.grow_to(shift + outgrown.denominator.size, 0)
  for i, coefficient in outgrown.denominator {
    correction = modular.multiply(scale, coefficient, prime)
    next[shift + i] = u64((i128(next[shift + i]) - correction).floor_mod(prime))
  }

  next
}
