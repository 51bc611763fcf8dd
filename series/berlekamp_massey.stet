// Finds the shortest linear rule for a sequence, by the Berlekamp-Massey method.
import ../arithmetic/modular { Modulus }
import ../arithmetic/polynomials { product_coefficient, subtract_multiple }
import ../arithmetic/products { is_reduced }
import ./series { Series }

// The denominator as it was before the order last grew, and the term that it then got wrong.
type Outgrown { denominator: List<u64>, failed_at: Int, inverse_discrepancy: u64 }

// Returns a series of the lowest order that begins with these residues.
pub fn shortest_series(terms: [u64], prime: Modulus) -> Series {
  proved require is_reduced(terms, prime), prime == 2 or prime % 2 == 1

  var denominator: List<u64> = [1], previous = List<u64>()
  var outgrown = Outgrown { denominator: [1], failed_at: -1, inverse_discrepancy: 1 }
  for at in 0..terms.size {
    invariant is_reduced(denominator, prime) and is_reduced(outgrown.denominator, prime)

    // This is how far the term is from what the rule so far predicts.
    discrepancy = product_coefficient(denominator, terms, at, prime)
    if discrepancy == 0 { continue }

    // It's canceled by subtracting a multiple of the outgrown denominator, shifted so that its own
    // mistake falls on this term. The earlier terms stay right.
    start = at - outgrown.failed_at
    end = start + outgrown.denominator.size
    grows = end > denominator.size
    if grows {
      previous.clear()
      previous.extend(denominator)
      denominator.grow_to(end, 0)
    }

    scale = modular.multiply(discrepancy, outgrown.inverse_discrepancy, prime)
    subtract_multiple(edit denominator[start..end], outgrown.denominator, scale, prime)
    if grows {
      swap(edit outgrown.denominator, edit previous)
      outgrown.failed_at = at
      outgrown.inverse_discrepancy =
        modular.inverse(discrepancy, prime) else panic("the modulus is prime")
    }
  }

  order = denominator.size - 1
  numerator = List.filled_by(order, at => product_coefficient(denominator, terms, at, prime))
  Series { numerator, denominator, prime }
}
