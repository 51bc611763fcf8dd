import random
import ./extremes { series_of }
import ./plain_jump

// Those from 2^32 up have digits of 11, 14, 16, 20 and 21 bits.
const primes: List<u64> = [
  2,
  3,
  65_537,
  998_244_353,
  1_000_000_007,
  1_073_741_827,
  1_431_655_777,
  2_147_483_647,
  4_294_967_291,
  4_294_967_311,
  8_796_093_022_151,
  140_737_488_355_333,
  (1 << 61) - 1,
  2_305_843_009_213_693_967,
  18_446_744_073_709_551_557,
]

fn expect_same_as_plain(series: Series, index: u64) {
  at = Nat.from_u64(index)
  expect term(series, at) == plain_jump.term(series, at)
}

test "it agrees with the plain jump" (seed: u64, index: u64) {
  var rng = random.new(seed)
  for prime in primes {
    order = rng.between(1, 70)
    numerator = List.filled_by(order, _ => rng.next() % prime)
    denominator = List.filled_by(order + 1, at => if at == 0 { 1 } else { rng.next() % prime })
    expect_same_as_plain(series_of(numerator, denominator, prime), index)
  }
}

// Returns a residue near half the prime, whose lower digits are just under half their base.
fn with_largest_digits(prime: u64) -> u64 {
  if prime < 1 << 32 {
    return ((prime / 2).saturating_sub(1 << 15) | 0x7fff) % prime
  }

  base = u64(1) << (prime.bit_width() - 1).ceil_div(3)
  (prime / 2 / (base * base) - 1) * base * base + (base / 2 - 1) * (base + 1)
}

// Random products mostly cancel, so they would hide a sum that's too large to be exact.
test "no sum is rounded when every product is as large as it can be" {
  prime = each(primes)
  large = each(prime - 1, prime / 2, with_largest_digits(prime))
  odd_coefficient = each(0, (prime - large) % prime)
  for order in 1..=130 {
    var denominator = List.filled(order + 1, large)
    for degree in 1..order + 1 by 2 { denominator[degree] = odd_coefficient }
    denominator[0] = 1

    series = series_of(List.filled(order, large), denominator, prime)
    expect_same_as_plain(series, 1000)
    expect_same_as_plain(series, 1001)
  }
}

// A residue just under the prime is only small once it's been made negative. An odd one is used, so
// that its sums need every bit.
test "no sum is rounded when the numerator and the denominator are large in different ways" {
  prime = each(primes)
  (near_prime, near_half) = (prime - 2, with_largest_digits(prime))
  order = 2 * most_pairs - 1
  for (top, bottom) in [(near_prime, near_half), (near_half, near_prime)] {
    for odd_coefficient in [bottom, (prime - bottom) % prime] {
      var denominator = List.filled(order + 1, bottom)
      for degree in 1..order + 1 by 2 { denominator[degree] = odd_coefficient }
      denominator[0] = 1

      series = series_of(List.filled(order, top), denominator, prime)
      expect_same_as_plain(series, 1000)
      expect_same_as_plain(series, 1001)
    }
  }
}

test "modulo 2, it agrees at each end of a piece and of a vector" {
  order = each(15, 16, 17, 255, 256, 257, 497, 512, 513, 1100)
  var rng = random.new(u64(order))
  numerator = List.filled_by(order, _ => rng.next() % 2)
  denominator = List.filled_by(order + 1, at => if at % order == 0 { 1 } else { rng.next() % 2 })
  expect_same_as_plain(series_of(numerator, denominator, 2), 0xa6f3)
}
