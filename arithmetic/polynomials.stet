// Products of polynomials, a coefficient at a time. A polynomial is a list of residues, with the
// constant first.
import ./modular { Modulus, ProductSum, negate }

// Returns the coefficient of x^degree in the product of a and b.
pub inline fn product_coefficient(a: [u64], b: [u64], degree: Size, modulus: Modulus) -> u64 {
  claim result < modulus

  unreduced_coefficient(a, b, degree).reduce(modulus)
}

// Sets `mirrored` to a(-x).
pub fn mirror(a: [u64], edit mirrored: [u64], modulus: Modulus) {
  require mirrored.size == a.size

  for degree, coefficient in a {
    mirrored[degree] = if degree % 2 == 0 { coefficient } else { negate(coefficient, modulus) }
  }
}

// Returns the coefficient of x^(2k) in a(x) a(-x). Each product but the middle one occurs twice, so
// this takes half the work of `product_coefficient`.
pub inline fn mirror_product_coefficient(
  a: [u64],
  mirrored: [u64],
  k: Size,
  modulus: Modulus,
) -> u64 {
  var sum = unreduced_coefficient(a[..k], mirrored, 2 * k)
  sum.double()
  sum.add(a[k], mirrored[k])
  sum.reduce(modulus)
}

inline fn unreduced_coefficient(a: [u64], b: [u64], degree: Size) -> ProductSum {
  var sum = ProductSum()
  for i in max(0, degree + 1 - b.size)..min(a.size, degree + 1) { sum.add(a[i], b[degree - i]) }
  sum
}
