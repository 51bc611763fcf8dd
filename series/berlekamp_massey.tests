import random
import ./scalar

const primes: List<u64> = [
  2,
  3,
  10_007,
  1_000_000_007,
  4_294_967_291,
  4_294_967_311,
  (1 << 61) - 1,
  18_446_744_073_709_551_557,
]

// Too few terms can fit several shortest rules, and this checks that the same one is chosen.
test "it finds the same series as the scalar version" (seed: u64) {
  var rng = random.new(seed)
  for prime in primes {
    // Runs of zeros make the order grow by leaps.
    zeros_in_ten = rng.below(10)
    terms = List.filled_by(rng.below(120), _ => if rng.below(10) < zeros_in_ten {
      0
    } else {
      rng.next() % prime
    })

    expect shortest_series(terms, prime) == scalar.shortest_series(terms, prime)
  }
}

test "it finds the same series from a thousand terms" {
  prime = each(primes)
  var rng = random.new(prime)
  terms = List.filled_by(1000, _ => rng.next() % prime)
  expect shortest_series(terms, prime) == scalar.shortest_series(terms, prime)
}
