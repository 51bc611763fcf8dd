// The inner loops on polynomials, for finding a rule and for the products in karatsuba.stet. A
// polynomial is a list of residues, with the constant first.
//
// If the modulus fits in half a word, a product of residues fits in one, and the loops are
// vectorized.
import cpu/simd512
import ./congruence { residue }
import ./modular {
  Modulus, ProductSum, fits_half_word, low_half, shoup_product, subtract, wide_shoup_product,
}
import ./products { is_reduced, partial_product, product_at }

// Returns the coefficient of x^degree in the product of a and b.
pub simd fn product_coefficient(a: [u64], b: [u64], degree: Size, modulus: Modulus) -> u64 {
  proved require is_reduced(a, modulus), is_reduced(b, modulus)
  claim result < modulus
  claim result == residue(product_at(a, b, degree), modulus)

  (start, end) = (max(0, degree + 1 - b.size), min(a.size, degree + 1))
  proof products.zeros_add_nothing(a, b, degree, 0, min(start, end))
  proof products.zeros_add_nothing(a, b, degree, end, a.size)

  var sum = ProductSum()
  if fits_half_word(modulus) and end < 1 << 32 {
    // The products' halves are summed apart, so neither sum can wrap.
    var low: u64 = 0, high: u64 = 0
    for i in start..end {
      invariant low <= (i - start) * (1 << 32) and high <= (i - start) * (1 << 32)
      invariant low + high * (1 << 32) == partial_product(a, b, degree, min(i, end))

      product = low_half(a[i]) * low_half(b[degree - i])
      low = low +% low_half(product)
      high = high +% (product >> 32)
    }

    sum.add(low, 1)
    sum.add(high, 1 << 32)
  } else {
    for i in start..end {
      invariant sum.overflows() <= i - start
      invariant sum.value() == partial_product(a, b, degree, min(i, end))

      sum.add(a[i], b[degree - i])
    }
  }

  sum.reduce(modulus)
}

pub fn scaled(a: [u64], scale: u64, modulus: Modulus) -> List<u64> {
  proved require is_reduced(a, modulus)
  claim result.size == a.size
    and every k in 0..a.size { result[k] == residue(scale * a[k], modulus) }

  if scale == 1 { return a }

  var multiple = List.filled(a.size, u64(0))
  negated = modular.negate(scale % modulus, modulus)
  subtract_multiple(edit multiple, a, negated, modulus)
  prove every k in 0..a.size { multiple[k] == residue(scale * a[k], modulus) } by {
    congruence.scale_congruence(-Int(a[k]), negated, -Int(scale), modulus)
  }

  multiple
}

// Subtracts `scale` times b from a, with no division for each coefficient.
pub fn subtract_multiple(edit a: [u64], b: [u64], scale: u64, modulus: Modulus) {
  require a.size == b.size, scale < modulus
  proved require is_reduced(a, modulus), is_reduced(b, modulus)
  claim every k in 0..b.size { a[k] == residue((old a)[k] - scale * b[k], modulus) }

  if fits_half_word(modulus) {
    subtract_half_word_multiple(edit a, b, scale, modulus)
    return
  }

  // This loop is slower in a `simd fn`, since no vector instruction gives a product's high word.
  ratio = scale.div_wide(0, modulus).0
  for i in 0..a.size {
    proof congruence.subtracting_residue(a[i], scale * b[i], modulus)
    a[i] = subtract(a[i], wide_shoup_product(b[i], scale, ratio, modulus), modulus)
  }
}

simd fn subtract_half_word_multiple(edit a: [u64], b: [u64], scale: u64, modulus: Modulus) {
  require a.size == b.size, scale < modulus, fits_half_word(modulus)
  proved require is_reduced(a, modulus), is_reduced(b, modulus)
  claim every k in 0..b.size { a[k] == residue((old a)[k] - scale * b[k], modulus) }

  simd512.enable()
  ratio = low_half((scale << 32) / modulus)
  for i in 0..a.size {
    proof congruence.subtracting_residue(a[i], scale * b[i], modulus)
    a[i] = subtract(a[i], shoup_product(b[i], scale, ratio, modulus), modulus)
  }
}
