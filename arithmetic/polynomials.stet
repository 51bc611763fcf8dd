// The inner loops of finding a rule. A polynomial is a list of residues, with the constant first.
//
// Modulo a number below 2^32, a product of residues fits in one word, and the loops are vectorized.
import cpu/simd512
import ./congruence { congruent, residue }
import ./modular { Modulus, ProductSum }
import ./products { is_reduced, partial_product, product_at }

// Returns the coefficient of x^degree in the product of a and b.
pub simd fn product_coefficient(a: [u64], b: [u64], degree: Size, modulus: Modulus) -> u64 {
  proved require is_reduced(a, modulus), is_reduced(b, modulus)
  claim result < modulus
  claim result == residue(product_at(a, b, degree), modulus)

  (start, end) = (max(0, degree + 1 - b.size), min(a.size, degree + 1))
  proof products.zeros_add_nothing(a, b, degree, 0, min(start, end))
  proof products.zeros_add_nothing(a, b, degree, end, a.size)

  var sum = ProductSum()
  if modulus < 1 << 32 and end < 1 << 32 {
    // The products' halves are summed apart, so neither sum can wrap.
    var low: u64 = 0, high: u64 = 0
    for i in start..end {
      invariant low <= (i - start) * (1 << 32) and high <= (i - start) * (1 << 32)
      invariant low + high * (1 << 32) == partial_product(a, b, degree, min(i, end))

      product = low_half(a[i]) * low_half(b[degree - i])
      low = low +% low_half(product)
      high = high +% (product >> 32)
    }

    sum.add(low, 1)
    sum.add(high, 1 << 32)
  } else {
    for i in start..end {
      invariant sum.overflows() <= i - start
      invariant sum.value() == partial_product(a, b, degree, min(i, end))

      sum.add(a[i], b[degree - i])
    }
  }

  sum.reduce(modulus)
}

pub fn scaled(a: [u64], scale: u64, modulus: Modulus) -> List<u64> {
  proved require is_reduced(a, modulus)
  claim result.size == a.size
    and every k in 0..a.size { result[k] == residue(scale * a[k], modulus) }

  if scale == 1 { return a }

  var multiple = List.filled(a.size, u64(0))
  negated = modular.negate(scale % modulus, modulus)
  subtract_multiple(edit multiple, a, negated, modulus)
  prove every k in 0..a.size { multiple[k] == residue(scale * a[k], modulus) } by {
    congruence.scale_congruence(-Int(a[k]), negated, -Int(scale), modulus)
  }

  multiple
}

// Subtracts `scale` times b from a, with no division for each coefficient.
pub fn subtract_multiple(edit a: [u64], b: [u64], scale: u64, modulus: Modulus) {
  require a.size == b.size, scale < modulus
  proved require is_reduced(a, modulus), is_reduced(b, modulus)
  claim every k in 0..b.size { a[k] == residue((old a)[k] - scale * b[k], modulus) }

  if modulus < 1 << 32 {
    subtract_narrow_multiple(edit a, b, scale, modulus)
    return
  }

  // This loop is slower in a `simd fn`, since no vector instruction gives a product's high word.
  ratio = scale.div_wide(0, modulus).0
  for i in 0..a.size {
    proof congruence.subtracting_residue(a[i], scale * b[i], modulus)
    a[i] = difference(a[i], wide_shoup_product(b[i], scale, ratio, modulus), modulus)
  }
}

simd fn subtract_narrow_multiple(edit a: [u64], b: [u64], scale: u64, modulus: Modulus) {
  require a.size == b.size, scale < modulus < 1 << 32
  proved require is_reduced(a, modulus), is_reduced(b, modulus)
  claim every k in 0..b.size { a[k] == residue((old a)[k] - scale * b[k], modulus) }

  simd512.enable()
  ratio = low_half((scale << 32) / modulus)
  for i in 0..a.size {
    proof congruence.subtracting_residue(a[i], scale * b[i], modulus)
    a[i] = difference(a[i], shoup_product(b[i], scale, ratio, modulus), modulus)
  }
}

// Shoup's method finds the product's quotient, or one less, from the ratio.
inline fn shoup_product(x: u64, scale: u64, ratio: u64, modulus: u64) -> u64 {
  proved require x < modulus < 1 << 32, scale < modulus, ratio == scale * (1 << 32) / modulus
  claim result == residue(scale * x, modulus)

  quotient = (low_half(x) * ratio) >> 32
  proof shoup_estimate(x, scale, ratio, quotient, modulus, 1 << 32)
  product = low_half(x) * low_half(scale) -% quotient * low_half(modulus)
  if product < modulus { product } else { product - modulus }
}

// The same for a whole word, where twice the modulus may not fit. So this takes the larger of the
// two quotients, and the estimate's fraction tells whether the remainder then wrapped below 0.
inline fn wide_shoup_product(x: u64, scale: u64, ratio: u64, modulus: u64) -> u64 {
  proved require scale < modulus, ratio == scale * (1 << 64) / modulus
  claim result == residue(scale * x, modulus)

  (quotient, fraction) = (x.mul_high(ratio), x *% ratio)
  spec product = scale * x - quotient * modulus
  proof shoup_estimate(x, scale, ratio, quotient, modulus, 1 << 64)
  proof congruence.differ_by_multiple(scale * x, product, quotient, modulus)
  excess = x *% scale -% quotient *% modulus -% modulus
  prove excess == product - modulus + if product < modulus { 1 << 64 } else { 0 }
  excess +% if fraction < excess { modulus } else { 0 }
}

pub inline fn low_half(word: u64) -> u64 { word & 0xffff_ffff }

// This is `modular.subtract` without a branch, which would be mispredicted half of the time.
pub inline fn difference(a: u64, b: u64, modulus: u64) -> u64 {
  claim if a < modulus and b < modulus { result == (a + modulus - b) % modulus }

  a -% b +% (modulus & (0 -% u64(a < b)))
}

proof fn shoup_estimate(x: Int, scale: Int, ratio: Int, quotient: Int, m: Int, unit: Int) {
  require 0 <= x < unit, 0 <= scale < m < unit
  require ratio == scale * unit / m, quotient == x * ratio / unit

  spec (product, fraction) = (scale * x - quotient * m, x * ratio % unit)
  claim 0 <= product < 2 * m
  claim product - m < fraction < product - m + unit

  prove product * unit == x * (scale * unit % m) + fraction * m
  prove fraction * m <= product * unit < (fraction + unit) * m
}
