test "(1 + 2x + 3x^2)(4 + 5x) is 4 + 13x + 22x^2 + 15x^3" {
  product = List.filled_by(6, degree => product_coefficient([1, 2, 3], [4, 5], degree, 17))
  expect product == [4, 13, 5, 15, 0, 0]
}

expect product_coefficient([], [4, 5], 0, 17) == 0
