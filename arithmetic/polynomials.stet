// The inner loops of finding a rule. A polynomial is a list of residues, with the constant first.
//
// Modulo a number below 2^32, a product of residues fits in one word, and the loops are vectorized.
import ./modular { Modulus, ProductSum }

// Returns the coefficient of x^degree in the product of a and b.
pub simd fn product_coefficient(a: [u64], b: [u64], degree: Size, modulus: Modulus) -> u64 {
  claim result < modulus

  (start, end) = (max(0, degree + 1 - b.size), min(a.size, degree + 1))
  var sum = ProductSum()
  if modulus < 1 << 32 and end < 1 << 32 {
    // The products' halves are summed apart, so neither sum can wrap.
    var low: u64 = 0, high: u64 = 0
    for i in start..end {
      product = low_half(a[i]) * low_half(b[degree - i])
      low = low +% low_half(product)
      high = high +% (product >> 32)
    }

    sum.add(low, 1)
    sum.add(high, 1 << 32)
  } else {
    for i in start..end { sum.add(a[i], b[degree - i]) }
  }

  sum.reduce(modulus)
}

// Subtracts `scale` times b from a, with no division for each coefficient.
pub simd fn subtract_multiple(edit a: [u64], b: [u64], scale: u64, prime: Modulus) {
  require a.size == b.size, scale < prime

  if prime < 1 << 32 {
    // Shoup's method finds each product's quotient, or one less, from this ratio.
    ratio = low_half((scale << 32) / prime)
    for i in 0..a.size {
      quotient = (low_half(b[i]) * ratio) >> 32
      product = low_half(b[i]) * low_half(scale) -% quotient * low_half(prime)
      a[i] = difference(a[i], if product < prime { product } else { product - prime }, prime)
    }
  } else {
    // Montgomery's method divides each product by 2^64, so the scale is first multiplied by that.
    shifted = scale.div_wide(0, prime).1
    ratio = shifted *% word_inverse(prime)
    for i in 0..a.size {
      product = difference(b[i].mul_high(shifted), (b[i] *% ratio).mul_high(prime), prime)
      a[i] = difference(a[i], product, prime)
    }
  }
}

inline fn low_half(word: u64) -> u64 { word & 0xffff_ffff }

// This is `modular.subtract` without a branch, which would be mispredicted half of the time.
inline fn difference(a: u64, b: u64, modulus: u64) -> u64 {
  claim if a < modulus and b < modulus { result == (a + modulus - b) % modulus }

  a -% b +% (modulus & (0 -% u64(a < b)))
}

// Returns 1 / odd, modulo 2^64. An odd number is its own inverse in its low 3 bits, and each of
// Newton's steps doubles that.
fn word_inverse(odd: u64) -> u64 {
  var inverse: u64 = odd
  for _ in 0..5 { inverse = inverse *% (2 -% odd *% inverse) }
  inverse
}
