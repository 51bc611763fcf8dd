import random

const primes: [u64; 9] = [
  2, 3, 65_537, 998_244_353, 1_000_000_007, 1_073_741_827, 1_431_655_777, 2_147_483_647,
  4_294_967_291,
]

fn expect_same_as_scalar(series: Series, index: u64) {
  at = Nat.from_u64(index)
  expect term(series, at) == scalar_jump.term(series, at)
}

test "it agrees with the scalar jump" (seed: u64, index: u64) {
  var rng = random.new(seed)
  for prime in primes {
    order = rng.between(1, 70)
    numerator = List.filled_by(order, _ => rng.next() % prime)
    denominator = List.filled_by(order + 1, at => if at == 0 { 1 } else { rng.next() % prime })
    expect_same_as_scalar(Series { numerator, denominator, prime }, index)
  }
}

// Random products mostly cancel, so they would hide a sum that's too large to be exact.
test "no sum is rounded when every product is as large as it can be" {
  prime = each(primes)
  large = each(prime - 1, prime / 2, (prime / 2).saturating_sub(1 << 15) | 0x7fff) % prime
  odd_coefficient = each(0, (prime - large) % prime)
  for order in 1..=130 {
    var denominator = List.filled(order + 1, large)
    for degree in 1..order + 1 by 2 { denominator[degree] = odd_coefficient }
    denominator[0] = 1

    series = Series { numerator: List.filled(order, large), denominator, prime }
    expect_same_as_scalar(series, 1000)
    expect_same_as_scalar(series, 1001)
  }
}
