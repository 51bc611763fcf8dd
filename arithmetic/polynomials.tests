test "(1 + 2x + 3x^2)(4 + 5x) is 4 + 13x + 22x^2 + 15x^3" {
  product = List.filled_by(6, degree => product_coefficient([1, 2, 3], [4, 5], degree, 17))
  expect product == [4, 13, 5, 15, 0, 0]
}

expect product_coefficient([], [4, 5], 0, 17) == 0

const primes: List<u64> = [
  2, 3, 1_000_000_007, 4_294_967_291, 4_294_967_311, 18_446_744_073_709_551_557,
]

test "a sum of the largest products doesn't wrap" {
  prime = each(primes)
  largest = List.filled(1000, prime - 1)
  expect product_coefficient(largest, largest, 999, prime) == 1000 % prime
}

test "a multiple is subtracted as division would" (pairs: List<(u64, u64)>, factor: u64) {
  for prime in primes {
    // Generated numbers are often small, so their negatives are tried too.
    all = pairs + pairs.map(((x, y)) => (x, prime - 1 - y % prime))
    (a, b) = (all.map(pair => pair.0 % prime), all.map(pair => pair.1 % prime))
    for scale in [factor % prime, prime - 1 - factor % prime] {
      var result = copy a
      subtract_multiple(edit result, b, scale, prime)
      for i, left in result {
        expect left == modular.subtract(a[i], modular.multiply(b[i], scale, prime), prime)
      }
    }
  }
}
