// Products of polynomials, a coefficient at a time. A polynomial is a list of residues, with the
// constant first.
import ./modular { Modulus, ProductSum }

// Returns the coefficient of x^degree in the product of a and b.
pub inline fn product_coefficient(a: [u64], b: [u64], degree: Size, modulus: Modulus) -> u64 {
  claim result < modulus

  unreduced_coefficient(a, b, degree).reduce(modulus)
}

inline fn unreduced_coefficient(a: [u64], b: [u64], degree: Size) -> ProductSum {
  var sum = ProductSum()
  for i in max(0, degree + 1 - b.size)..min(a.size, degree + 1) { sum.add(a[i], b[degree - i]) }
  sum
}
