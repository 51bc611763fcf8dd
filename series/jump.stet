// Jumps to a distant term by the Bostan-Mori method.
//
// Multiplying the top and bottom of P(x) / Q(x) by Q(-x) leaves only even powers at the bottom. So
// the terms at even indexes depend only on the top's even powers, and those at odd indexes on its
// odd powers. Keeping the half that's wanted gives a fraction of the same size, and half the index.
import big { Nat }
import ../arithmetic/halving { most_pairs }
import ./binary_jump
import ./integer_jump
import ./long_jump
import ./narrow_jump
import ./series { Series }
import ./tiny_jump
import ./wide_jump

pub fn term(series: Series, index: Nat) -> u64 {
  claim result < series.modulus
  claim if avoids_floats(series.order(), series.modulus) { result == series.term(index.value()) }

  is_wide = series.modulus > narrow_jump.largest_modulus
  match series.order() {
    0 => 0
    _ if series.modulus == 2 => binary_jump.term(series, index)
    1 if is_wide => tiny_jump.term<1>(series, index)
    2 if is_wide => tiny_jump.term<2>(series, index)
    3 if is_wide => tiny_jump.term<3>(series, index)
    4 if is_wide => tiny_jump.term<4>(series, index)
    order if order < 2 * most_pairs => short_term(series, index)
    else => long_jump.term(series, index)
  }
}

// The other jumps are only tested, since the prover can't tell when a product of floats is exact.
// The numbers are written out here, so that the claims don't share a slip with the code above.
pub spec fn avoids_floats(order: Int, modulus: Int) -> Bool {
  order == 0 or modulus == 2 or (order <= 4 and modulus > 1 << 32)
}

// What's proved of a jump that avoids floats, and is taken as given of the others.
pub spec fn is_exact(series: Series, index: Nat) -> Bool {
  term(series, index) == series.term(index.value())
}

pub fn term_without_floats(series: Series, index: Nat) -> u64 {
  claim result == series.term(index.value())

  match series.order() {
    0 => 0
    _ if series.modulus == 2 => binary_jump.term(series, index)
    else => integer_jump.term(series, index)
  }
}

// Picks the smallest of the unrolled jumps that has room for the rule's denominator. The last sizes
// are further apart, since their code is large.
fn short_term(series: Series, index: Nat) -> u64 {
  claim result < series.modulus

  pairs_needed = series.order() / 2 + 1
  match pairs_needed {
    1..=2 => unrolled_term<2>(series, index)
    3..=4 => unrolled_term<4>(series, index)
    5..=6 => unrolled_term<6>(series, index)
    7..=8 => unrolled_term<8>(series, index)
    9..=10 => unrolled_term<10>(series, index)
    11..=12 => unrolled_term<12>(series, index)
    13..=14 => unrolled_term<14>(series, index)
    15..=16 => unrolled_term<16>(series, index)
    17..=18 => unrolled_term<18>(series, index)
    19..=20 => unrolled_term<20>(series, index)
    21..=22 => unrolled_term<22>(series, index)
    23..=24 => unrolled_term<24>(series, index)
    25..=26 => unrolled_term<26>(series, index)
    27..=28 => unrolled_term<28>(series, index)
    29..=32 => unrolled_term<32>(series, index)
    else => unrolled_term<most_pairs>(series, index)
  }
}

fn unrolled_term<pairs>(series: Series, index: Nat) -> u64 {
  claim result < series.modulus

  if series.modulus <= narrow_jump.largest_modulus {
    narrow_jump.term<pairs>(series, index)
  } else {
    wide_jump.term<pairs>(series, index)
  }
}
