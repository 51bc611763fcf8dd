// Jumps to a distant term by the Bostan-Mori method.
//
// Multiplying the top and bottom of P(x) / Q(x) by Q(-x) leaves only even powers at the bottom. So
// the terms at even indexes depend only on the top's even powers, and those at odd indexes on its
// odd powers. Keeping the half that's wanted gives a fraction of the same size, and half the index.
import big { Nat }
import ../arithmetic/halving { most_pairs }
import ./binary_jump
import ./long_jump
import ./narrow_jump
import ./series { Series }
import ./wide_jump

pub fn term(series: Series, index: Nat) -> u64 {
  if series.order() == 0 { return 0 }
  if series.prime == 2 { return binary_jump.term(series, index) }
  if series.order() < 2 * most_pairs { return short_term<most_pairs>(series, index) }

  long_jump.term(series, index)
}

// Picks the smallest of the unrolled jumps that has room for the rule.
fn short_term<pairs>(series: Series, index: Nat) -> u64 {
  if pairs > 2 {
    if series.order() < 2 * (pairs - 2) { return short_term<pairs - 2>(series, index) }
  }

  if series.prime < 1 << 32 {
    narrow_jump.term<pairs>(series, index)
  } else {
    wide_jump.term<pairs>(series, index)
  }
}
