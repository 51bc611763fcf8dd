test "(1 + 2x + 3x^2)(4 + 5x) is 4 + 13x + 22x^2 + 15x^3" {
  product = List.filled_by(6, degree => product_coefficient([1, 2, 3], [4, 5], degree, 17))
  expect product == [4, 13, 5, 15, 0, 0]
}

expect product_coefficient([], [4, 5], 0, 17) == 0

const moduli: List<u64> = [
  2,
  3,
  1_000_000_007,
  4_294_967_291,
  4_294_967_311,
  18_446_744_073_709_551_557,
  4,
  1000,
  1 << 31,
  (1 << 32) - 1,
  1 << 32,
  1 << 63,
  u64.max_value() - 1,
  u64.max_value(),
]

test "a sum of the largest products doesn't wrap" {
  modulus = each(moduli)
  largest = List.filled(1000, modulus - 1)
  expect product_coefficient(largest, largest, 999, modulus) == 1000 % modulus
}

test "a multiple is subtracted as division would" (pairs: List<(u64, u64)>, factor: u64) {
  for modulus in moduli {
    // Generated numbers are often small, so their negatives are tried too.
    all = pairs + pairs.map(((x, y)) => (x, modulus - 1 - y % modulus))
    (a, b) = (all.map(pair => pair.0 % modulus), all.map(pair => pair.1 % modulus))
    for scale in [factor % modulus, modulus - 1 - factor % modulus] {
      var result = copy a
      subtract_multiple(edit result, b, scale, modulus)
      for i, left in result {
        expect left == (i128(a[i]) - modular.multiply(b[i], scale, modulus)).floor_mod(modulus)
      }
    }
  }
}
