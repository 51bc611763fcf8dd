// What the claims say about products of polynomials, and the algebra that their proofs need.

// A polynomial's coefficients are 0 beyond both of its ends.
pub spec fn coefficient(a: [Int], degree: Int) -> Int {
  if 0 <= degree < a.size { a[degree] } else { 0 }
}

// The coefficient of x^degree in the product of a and b, before it's reduced.
pub spec fn product_at(a: [Int], b: [Int], degree: Int) -> Int {
  partial_product(a, b, degree, a.size)
}

// What the first `count` of a's coefficients add to that.
pub spec fn partial_product(a: [Int], b: [Int], degree: Int, count: Int) -> Int {
  if count <= 0 { return 0 }
  last = count - 1
  partial_product(a, b, degree, last) + coefficient(a, last) * coefficient(b, degree - last)
}

pub spec fn is_reduced(a: [Int], modulus: Int) -> Bool {
  every at in 0..a.size { 0 <= a[at] < modulus }
}

pub proof fn zeros_add_nothing(a: [Int], b: [Int], degree: Int, from: Int, to: Int) {
  require 0 <= from <= to
  require every i in from..to { coefficient(a, i) == 0 or coefficient(b, degree - i) == 0 }
  claim partial_product(a, b, degree, to) == partial_product(a, b, degree, from)

  if from < to { zeros_add_nothing(a, b, degree, from, to - 1) }
}
