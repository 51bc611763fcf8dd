import random
import ./extremes { series_of }
import ./integer_jump { expect_same_in_integers }

// The primes from 2^32 up have digits of 11, 14, 16, 20 and 21 bits.
const moduli: List<u64> = [
  2,
  3,
  65_537,
  998_244_353,
  1_000_000_007,
  1_073_741_827,
  1_431_655_777,
  2_147_483_647,
  4_294_967_291,
  4_294_967_311,
  8_796_093_022_151,
  140_737_488_355_333,
  (1 << 61) - 1,
  2_305_843_009_213_693_967,
  18_446_744_073_709_551_557,
  4,
  1_000_000_000,
  1 << 32,
  (1 << 32) + 1,
  1 << 63,
  u64.max_value(),
]

test "it agrees with the jump in integers" (seed: u64, index: u64) {
  var rng = random.new(seed)
  for modulus in moduli {
    order = rng.between(1, 70)
    numerator = List.filled_by(order, _ => rng.next() % modulus)
    denominator = List.filled_by(order + 1, at => if at == 0 { 1 } else { rng.next() % modulus })
    expect_same_in_integers(term, series_of(numerator, denominator, modulus), index)
  }
}

// Returns a residue near half the modulus, whose lower digits are just under half their base.
fn with_largest_digits(modulus: u64) -> u64 {
  if modulus <= 1 << 32 {
    return ((modulus / 2).saturating_sub(1 << 15) | 0x7fff) % modulus
  }

  base = u64(1) << (modulus.bit_width() - 1).ceil_div(3)
  (modulus / 2 / (base * base) - 1) * base * base + (base / 2 - 1) * (base + 1)
}

// Random products mostly cancel, so they would hide a sum that's too large to be exact.
test "no sum is rounded when every product is as large as it can be" {
  modulus = each(moduli)
  large = each(modulus - 1, modulus / 2, with_largest_digits(modulus))
  odd_coefficient = each(0, (modulus - large) % modulus)
  for order in 1..=130 {
    var denominator = List.filled(order + 1, large)
    for degree in 1..order + 1 by 2 { denominator[degree] = odd_coefficient }
    denominator[0] = 1

    series = series_of(List.filled(order, large), denominator, modulus)
    expect_same_in_integers(term, series, 1000)
    expect_same_in_integers(term, series, 1001)
  }
}

// A residue just under the modulus is only small once it's been made negative. An odd one is used,
// so that its sums need every bit.
test "no sum is rounded when the numerator and the denominator are large in different ways" {
  modulus = each(moduli)
  (near_modulus, near_half) = (modulus - 2, with_largest_digits(modulus))
  order = 2 * most_pairs - 1
  for (top, bottom) in [(near_modulus, near_half), (near_half, near_modulus)] {
    for odd_coefficient in [bottom, (modulus - bottom) % modulus] {
      var denominator = List.filled(order + 1, bottom)
      for degree in 1..order + 1 by 2 { denominator[degree] = odd_coefficient }
      denominator[0] = 1

      series = series_of(List.filled(order, top), denominator, modulus)
      expect_same_in_integers(term, series, 1000)
      expect_same_in_integers(term, series, 1001)
    }
  }
}

test "modulo 2, it agrees at each end of a piece and of a vector" {
  order = each(15, 16, 17, 255, 256, 257, 497, 512, 513, 1100)
  var rng = random.new(u64(order))
  numerator = List.filled_by(order, _ => rng.next() % 2)
  denominator = List.filled_by(order + 1, at => if at % order == 0 { 1 } else { rng.next() % 2 })
  expect_same_in_integers(term, series_of(numerator, denominator, 2), 0xa6f3)
}
