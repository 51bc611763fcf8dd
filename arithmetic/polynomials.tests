test "(1 + 2x + 3x^2)(4 + 5x) is 4 + 13x + 22x^2 + 15x^3" {
  product = List.filled_by(6, degree => product_coefficient([1, 2, 3], [4, 5], degree, 17))
  expect product == [4, 13, 5, 15, 0, 0]
}

expect product_coefficient([], [4, 5], 0, 17) == 0

test "the shortcut for a(x) a(-x) gives the full product" (numbers: List<u64>, modulus: Modulus) {
  a = numbers.map(number => number % modulus)
  var mirrored = List.filled(a.size, u64(0))
  mirror(a, edit mirrored, modulus)
  for k in 0..a.size {
    in_full = product_coefficient(a, mirrored, 2 * k, modulus)
    expect mirror_product_coefficient(a, mirrored, k, modulus) == in_full
    expect product_coefficient(a, mirrored, 2 * k + 1, modulus) == 0
  }
}
