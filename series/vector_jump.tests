import random
import ./scalar_jump

// 2^32 leaves nearly the largest residue modulo 1,431,655,777, so folding shrinks its sums least.
const primes: [u32; 6] = [
  3, 998_244_353, 1_000_000_007, 1_073_741_827, 1_431_655_777, 2_147_483_647,
]

fn expect_same_as_scalar(series: Series, index: u64) {
  at = Nat.from_u64(index)
  expect term(series, at, u32(series.prime)) == scalar_jump.term(series, at)
}

test "it agrees with the scalar jump" (seed: u64, index: u64) {
  var rng = random.new(seed)
  for prime in primes {
    order = rng.between(1, 70)
    numerator = List.filled_by(order, _ => rng.next() % prime)
    denominator = List.filled_by(order + 1, at => if at == 0 { 1 } else { rng.next() % prime })
    expect_same_as_scalar(Series { numerator, denominator, prime }, index)
  }
}

// Random products average a quarter of the largest, so they would hide a fold that came too late.
test "no sum wraps when every product is as large as it can be" {
  prime = u64(each(primes))
  odd_coefficient = each(0, prime - 1)
  for order in 1..=130 {
    var denominator = List.filled(order + 1, prime - 1)
    for degree in 1..order + 1 by 2 { denominator[degree] = odd_coefficient }
    denominator[0] = 1

    series = Series { numerator: List.filled(order, prime - 1), denominator, prime }
    expect_same_as_scalar(series, 1000)
    expect_same_as_scalar(series, 1001)
  }
}
