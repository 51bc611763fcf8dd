// Why arithmetic/karatsuba.stet gets the product of two polynomials from those of their parts.
import ../arithmetic/congruence { add_congruences, congruent, residue }
import ../arithmetic/karatsuba { Parts, is_every_other, is_product }
import ../arithmetic/products { coefficient, partial_product, product_at, zeros_add_nothing }

pub proof fn three_products_are_enough(
  a: [Int],
  left: Parts,
  b: [Int],
  right: Parts,
  parts: Parts,
  m: Int,
) {
  require left.are_of(a, m), right.are_of(b, m)
  require is_product(parts.even, left.even, right.even, m)
  require is_product(parts.odd, left.odd, right.odd, m)
  require is_product(parts.gap, left.gap, right.gap, m)
  claim every n in 0..a.size + b.size {
    parts.joined_at(n, m) == residue(product_at(a, b, n), m)
  } by {
    (k, j) = (n / 2, n / 2 + n % 2 - 1)
    (even, odd) = (product_at(left.even, right.even, k), product_at(left.odd, right.odd, j))

    // Each of these degrees may be outside its list.
    holds_at_any_degree(parts.gap, left.gap, right.gap, k, m)
    holds_at_any_degree(parts.even, left.even, right.even, k, m)
    holds_at_any_degree(parts.odd, left.odd, right.odd, j, m)

    add_congruences(residue(even, m), even, residue(odd, m), odd, m)
    if n % 2 == 0 {
      halves_add_up(a, left.even, left.odd, b, right.even, right.odd, 0, k)
    } else {
      gap = product_at(left.gap, right.gap, k)
      halves_add_up(a, left.even, left.odd, b, right.odd, right.even, 1, k)
      gaps_multiply_out(a, left, b, right, k, left.gap.size, m)
      zeros_add_nothing(left.odd, right.even, k, left.odd.size, left.gap.size)
      add_congruences(
        residue(even + odd, m),
        even + odd,
        residue(gap, m),
        even + odd - product_at(a, b, n),
        m,
      )
    }
  }
}

// A power of this parity comes from an even power of a and one of b's with the same parity, or from
// an odd power of a and one of b's with the other.
pub proof fn halves_add_up(
  a: [Int],
  even: [Int],
  odd: [Int],
  b: [Int],
  same: [Int],
  other: [Int],
  parity: Int,
  k: Int,
) {
  require 0 <= parity <= 1, is_every_other(even, a, 0), is_every_other(odd, a, 1)
  require is_every_other(same, b, parity), is_every_other(other, b, 1 - parity)

  spec (n, j) = (2 * k + parity, k + parity - 1)
  claim product_at(a, b, n) == product_at(even, same, k) + product_at(odd, other, j)

  prove every count in 0..even.size + 1 {
    partial_product(a, b, n, 2 * count)
      == partial_product(even, same, k, count) + partial_product(odd, other, j, count)
  }
}

pub proof fn holds_at_any_degree(c: [Int], a: [Int], b: [Int], n: Int, m: Int) {
  require is_product(c, a, b, m)
  claim coefficient(c, n) == residue(product_at(a, b, n), m)
}

// (e - o)(e' - o') is e e' + o o' - e o' - o e'.
proof fn gaps_multiply_out(
  a: [Int],
  left: Parts,
  b: [Int],
  right: Parts,
  n: Int,
  count: Int,
  m: Int,
) {
  require left.are_of(a, m), right.are_of(b, m)
  claim congruent(
    partial_product(left.gap, right.gap, n, count),
    four_products(left, right, n, count),
    m,
  )

  if count <= 0 { return }
  i = count - 1
  gaps_multiply_out(a, left, b, right, n, i, m)
  (x, y) = (coefficient(left.gap, i), coefficient(right.gap, n - i))
  exact_x = coefficient(left.even, i) - coefficient(left.odd, i)
  exact_y = coefficient(right.even, n - i) - coefficient(right.odd, n - i)
  congruence.multiply_congruences(x, exact_x, y, exact_y, m)
  add_congruences(
    partial_product(left.gap, right.gap, n, i),
    four_products(left, right, n, i),
    x * y,
    exact_x * exact_y,
    m,
  )
}

spec fn four_products(left: Parts, right: Parts, n: Int, count: Int) -> Int {
  partial_product(left.even, right.even, n, count)
    + partial_product(left.odd, right.odd, n, count)
    - partial_product(left.even, right.odd, n, count)
    - partial_product(left.odd, right.even, n, count)
}
