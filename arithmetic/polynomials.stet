// The inner loops of finding a rule. A polynomial is a list of residues, with the constant first.
//
// Modulo a number below 2^32, a product of residues fits in one word, and the loops are vectorized.
import ./congruence { congruent, residue }
import ./modular { Modulus, ProductSum }
import ./products { is_reduced, partial_product, product_at }

// Returns the coefficient of x^degree in the product of a and b.
pub simd fn product_coefficient(a: [u64], b: [u64], degree: Size, modulus: Modulus) -> u64 {
  proved require is_reduced(a, modulus), is_reduced(b, modulus)
  claim result < modulus
  claim result == residue(product_at(a, b, degree), modulus)

  (start, end) = (max(0, degree + 1 - b.size), min(a.size, degree + 1))
  proof products.zeros_add_nothing(a, b, degree, 0, min(start, end))
  proof products.zeros_add_nothing(a, b, degree, end, a.size)

  var sum = ProductSum()
  if modulus < 1 << 32 and end < 1 << 32 {
    // The products' halves are summed apart, so neither sum can wrap.
    var low: u64 = 0, high: u64 = 0
    for i in start..end {
      invariant low <= (i - start) * (1 << 32) and high <= (i - start) * (1 << 32)
      invariant low + high * (1 << 32) == partial_product(a, b, degree, min(i, end))

      product = low_half(a[i]) * low_half(b[degree - i])
      low = low +% low_half(product)
      high = high +% (product >> 32)
    }

    sum.add(low, 1)
    sum.add(high, 1 << 32)
  } else {
    for i in start..end {
      invariant sum.overflows() <= i - start
      invariant sum.value() == partial_product(a, b, degree, min(i, end))

      sum.add(a[i], b[degree - i])
    }
  }

  sum.reduce(modulus)
}

// Subtracts `scale` times b from a, with no division for each coefficient.
pub simd fn subtract_multiple(edit a: [u64], b: [u64], scale: u64, prime: Modulus) {
  require a.size == b.size, scale < prime
  proved require is_reduced(a, prime), is_reduced(b, prime), prime == 2 or prime % 2 == 1
  claim every k in 0..b.size { a[k] == residue((old a)[k] - scale * b[k], prime) }

  if prime < 1 << 32 {
    ratio = low_half((scale << 32) / prime)
    for i in 0..a.size {
      proof congruence.subtracting_residue(a[i], scale * b[i], prime)
      a[i] = difference(a[i], shoup_product(b[i], scale, ratio, prime), prime)
    }
  } else {
    // Montgomery's method divides each product by 2^64, so the scale is first multiplied by that.
    shifted = scale.div_wide(0, prime).1
    ratio = shifted *% word_inverse(prime)
    proof congruence.differ_by_multiple(
      scale * (1 << 64),
      shifted,
      scale.div_wide(0, prime).0,
      prime,
    )
    proof wrapping_keeps_ratio(shifted, word_inverse(prime), 1, prime)
    for i in 0..a.size {
      product = montgomery_product(b[i], shifted, ratio, prime)
      proof {
        congruence.scale_congruence(b[i], shifted, scale * (1 << 64), prime)
        cancel_shift(product, scale * b[i], word_inverse(prime), prime)
        congruence.subtracting_residue(a[i], scale * b[i], prime)
      }

      a[i] = difference(a[i], product, prime)
    }
  }
}

// Shoup's method finds the product's quotient, or one less, from the ratio.
inline fn shoup_product(x: u64, scale: u64, ratio: u64, prime: u64) -> u64 {
  proved require x < prime < 1 << 32, scale < prime, ratio == scale * (1 << 32) / prime
  claim result == residue(scale * x, prime)

  quotient = (low_half(x) * ratio) >> 32
  proof shoup_estimate(x, scale, ratio, quotient, prime)
  product = low_half(x) * low_half(scale) -% quotient * low_half(prime)
  proof congruence.differ_by_multiple(scale * x, product, quotient, prime)
  proof congruence.differ_by_multiple(product, product - prime, 1, prime)
  if product < prime { product } else { product - prime }
}

// Returns x y / 2^64 modulo the prime. The ratio is y / prime, modulo 2^64.
inline fn montgomery_product(x: u64, y: u64, ratio: u64, prime: u64) -> u64 {
  proved require y < prime, congruent(ratio * prime, y, 1 << 64)
  claim result < prime and congruent(result * (1 << 64), x * y, prime)

  // The two products have the same low word, so only their high words are subtracted.
  times = x *% ratio
  spec gap = x.mul_high(y) - times.mul_high(prime)
  prove x.mul_high(y) < prime and times.mul_high(prime) < prime
  proof congruence.differ_by_multiple(x * y, gap * (1 << 64), times, prime)
  proof congruence.differ_by_multiple((gap + prime) * (1 << 64), gap * (1 << 64), 1 << 64, prime)
  difference(x.mul_high(y), times.mul_high(prime), prime)
}

inline fn low_half(word: u64) -> u64 { word & 0xffff_ffff }

// This is `modular.subtract` without a branch, which would be mispredicted half of the time.
inline fn difference(a: u64, b: u64, modulus: u64) -> u64 {
  claim if a < modulus and b < modulus { result == (a + modulus - b) % modulus }

  a -% b +% (modulus & (0 -% u64(a < b)))
}

// Returns 1 / odd, modulo 2^64. An odd number is its own inverse in its low 3 bits, and each of
// Newton's steps doubles that.
fn word_inverse(odd: u64) -> u64 {
  proved require odd % 2 == 1
  claim congruent(result * odd, 1, 1 << 64)

  var inverse: u64 = odd
  for step in 0..5 {
    // This many of the low bits are right.
    invariant congruent(inverse * odd, 1, 1 << min(3 << step, 64))

    proof newton_step(odd, inverse, step)
    inverse = inverse *% (2 -% odd *% inverse)
  }

  inverse
}

proof fn newton_step(odd: u64, inverse: u64, step: Int) {
  require 0 <= step < 5, congruent(inverse * odd, 1, 1 << (3 << step))
  claim congruent(inverse *% (2 -% odd *% inverse) * odd, 1, 1 << min(6 << step, 64))

  factor = 2 -% odd *% inverse
  wrapping_keeps_ratio(inverse, factor, odd * (2 - odd * inverse), odd)
  error_is_squared(
    inverse * odd,
    (inverse *% factor) * odd,
    1 << (3 << step),
    1 << min(6 << step, 64),
    1 << 64,
  )
}

proof fn error_is_squared(before: Int, after: Int, known: Int, wanted: Int, word: Int) {
  require congruent(before, 1, known), congruent(after, before * (2 - before), word)
  require known > 1, wanted > 0, known * known % wanted == 0, word % wanted == 0
  claim congruent(after, 1, wanted)

  error = congruence.quotient(before, known)
  wraps = congruence.quotient(after, word) - congruence.quotient(before * (2 - before), word)
  times = wraps * (word / wanted) - error * error * (known * known / wanted)
  congruence.differ_by_multiple(after, 1, times, wanted)
}

proof fn shoup_estimate(x: Int, scale: Int, ratio: Int, quotient: Int, prime: Int) {
  require 0 <= x < 1 << 32, 0 <= scale < prime
  require ratio == scale * (1 << 32) / prime, quotient == x * ratio / (1 << 32)
  claim 0 <= scale * x - quotient * prime < 2 * prime

  (first, second) = (scale * (1 << 32) % prime, x * ratio % (1 << 32))
  prove (scale * x - quotient * prime) * (1 << 32) == x * first + second * prime
}

proof fn wrapping_keeps_ratio(x: u64, ratio: u64, y: Int, prime: Int) {
  require congruent(ratio * prime, y, 1 << 64)
  claim congruent((x *% ratio) * prime, x * y, 1 << 64)
}

// If the prime has an inverse modulo 2^64, then 2^64 has one modulo the prime.
proof fn cancel_shift(x: Int, y: Int, inverse: Int, prime: Int) {
  require congruent(inverse * prime, 1, 1 << 64), congruent(x * (1 << 64), y * (1 << 64), prime)
  claim congruent(x, y, prime)

  undo = -congruence.quotient(inverse * prime, 1 << 64)
  congruence.scale_congruence(undo, x * (1 << 64), y * (1 << 64), prime)
  congruence.differ_by_multiple(x, undo * (x * (1 << 64)), x * inverse, prime)
  congruence.differ_by_multiple(y, undo * (y * (1 << 64)), y * inverse, prime)
}
