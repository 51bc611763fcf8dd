// Jumps to a distant term by the Bostan-Mori method.
//
// Multiplying the top and bottom of P(x) / Q(x) by Q(-x) leaves only even powers at the bottom. So
// the terms at even indexes depend only on the top's even powers, and those at odd indexes on its
// odd powers. Keeping the half that's wanted gives a fraction of the same size, and half the index.
import big { Nat }
import ../arithmetic/rows { SmallModulus }
import ./long_jump
import ./scalar_jump
import ./series { Series }
import ./vector_jump

pub fn term(series: Series, index: Nat) -> u64 {
  if series.order() == 0 { return 0 }
  if series.order() >= 56 and series.prime > 2 { return long_jump.term(series, index) }
  if SmallModulus.of(series.prime) is some(prime) { return vector_jump.term(series, index, prime) }

  scalar_jump.term(series, index)
}
