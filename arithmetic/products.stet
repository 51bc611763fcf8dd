// What the claims say about products of polynomials, and the algebra that their proofs need.
import ./congruence { add_congruences, congruent, scale_congruence }

// A polynomial's coefficients are 0 beyond both of its ends.
pub spec fn coefficient(a: [Int], degree: Int) -> Int {
  if 0 <= degree < a.size { a[degree] } else { 0 }
}

// The coefficient of x^degree in the product of a and b, before it's reduced.
pub spec fn product_at(a: [Int], b: [Int], degree: Int) -> Int {
  partial_product(a, b, degree, a.size)
}

// What the first `count` of a's coefficients add to that.
pub spec fn partial_product(a: [Int], b: [Int], degree: Int, count: Int) -> Int {
  if count <= 0 { return 0 }
  last = count - 1
  partial_product(a, b, degree, last) + coefficient(a, last) * coefficient(b, degree - last)
}

pub spec fn is_reduced(a: [Int], modulus: Int) -> Bool {
  every at in 0..a.size { 0 <= a[at] < modulus }
}

pub proof fn zeros_add_nothing(a: [Int], b: [Int], degree: Int, from: Int, to: Int) {
  require 0 <= from <= to
  require every i in from..to { coefficient(a, i) == 0 or coefficient(b, degree - i) == 0 }
  claim partial_product(a, b, degree, to) == partial_product(a, b, degree, from)

  if from < to { zeros_add_nothing(a, b, degree, from, to - 1) }
}

pub proof fn multiples_add_nothing(a: [Int], b: [Int], degree: Int, from: Int, to: Int, m: Int) {
  require 0 <= from <= to, m > 0
  require every i in from..to { congruent(coefficient(b, degree - i), 0, m) }
  claim congruent(partial_product(a, b, degree, to), partial_product(a, b, degree, from), m)

  if from == to { return }
  last = to - 1
  multiples_add_nothing(a, b, degree, from, last, m)
  (x, y) = (coefficient(a, last), coefficient(b, degree - last))
  scale_congruence(x, y, 0, m)
  add_congruences(
    partial_product(a, b, degree, last),
    partial_product(a, b, degree, from),
    x * y,
    0,
    m,
  )
}

pub proof fn congruent_factors(a: [Int], b: [Int], c: [Int], n: Int, count: Int, m: Int) {
  require m > 0, every i in 0..n + 1 { congruent(coefficient(b, i), coefficient(c, i), m) }
  claim congruent(partial_product(a, b, n, count), partial_product(a, c, n, count), m)

  if count <= 0 { return }
  i = count - 1
  congruent_factors(a, b, c, n, i, m)
  (x, y, z) = (coefficient(a, i), coefficient(b, n - i), coefficient(c, n - i))
  scale_congruence(x, y, z, m)
  add_congruences(partial_product(a, b, n, i), partial_product(a, c, n, i), x * y, x * z, m)
}

// Whether c is a - scale x^shift b, modulo m.
pub spec fn is_combination(c: [Int], a: [Int], b: [Int], scale: Int, shift: Int, m: Int) -> Bool {
  shift >= 0 and c.size >= max(a.size, shift + b.size) and every i in 0..c.size {
    congruent(c[i], coefficient(a, i) - scale * coefficient(b, i - shift), m)
  }
}

pub proof fn distributes(
  c: [Int],
  a: [Int],
  b: [Int],
  scale: Int,
  shift: Int,
  s: [Int],
  n: Int,
  m: Int,
) {
  require m > 0, is_combination(c, a, b, scale, shift, m)
  claim congruent(product_at(c, s, n), product_at(a, s, n) - scale * product_at(b, s, n - shift), m)

  prove every count in 0..c.size + 1 {
    congruent(
      partial_product(c, s, n, count),
      partial_product(a, s, n, count) - scale * partial_product(b, s, n - shift, count - shift),
      m,
    )
  } by {
    if count > 0 {
      i = count - 1
      before = partial_product(a, s, n, i) - scale * partial_product(b, s, n - shift, i - shift)
      (factor, combined) =
        (coefficient(s, n - i), coefficient(a, i) - scale * coefficient(b, i - shift))
      scale_congruence(factor, c[i], combined, m)
      add_congruences(partial_product(c, s, n, i), before, factor * c[i], factor * combined, m)
    }
  }

  zeros_add_nothing(a, s, n, a.size, c.size)
  zeros_add_nothing(b, s, n - shift, b.size, c.size - shift)
}

pub spec fn product(a: [Int], b: [Int]) -> [Int] {
  range_list(0, a.size + b.size).map(degree => product_at(a, b, degree))
}

pub proof fn coefficient_of_product(a: [Int], b: [Int], degree: Int) {
  claim coefficient(product(a, b), degree) == product_at(a, b, degree)
}

// a (b c) is b (a c). Each is the sum of a table of products, by rows or by columns.
pub proof fn factors_swap(a: [Int], b: [Int], c: [Int], n: Int) {
  claim product_at(a, product(b, c), n) == product_at(b, product(a, c), n)

  table_is_product(a, b, c, n, a.size)
  table_transposes(a, b, c, n, a.size, b.size)
}

// This is `factors_swap` with 1 as the third factor.
pub proof fn commutes(a: [Int], b: [Int], n: Int) {
  claim product_at(a, b, n) == product_at(b, a, n)

  factors_swap(a, b, [1], n)
  one_changes_nothing(a, b, n, a.size)
}

proof fn one_changes_nothing(a: [Int], b: [Int], n: Int, count: Int) {
  claim partial_product(a, product(b, [1]), n, count) == partial_product(a, b, n, count)

  if count <= 0 { return }
  one_changes_nothing(a, b, n, count - 1)
  degree = n - (count - 1)
  coefficient_of_product(b, [1], degree)
  if 0 <= degree < b.size {
    zeros_add_nothing(b, [1], degree, 0, degree)
    zeros_add_nothing(b, [1], degree, degree + 1, b.size)
  }
}

// The sum of a[i] b[j] c[n - i - j], for each row i and column j.
spec fn table_sum(a: [Int], b: [Int], c: [Int], n: Int, rows: Int, columns: Int) -> Int {
  if rows <= 0 { return 0 }
  i = rows - 1
  table_sum(a, b, c, n, i, columns) + coefficient(a, i) * partial_product(b, c, n - i, columns)
}

proof fn table_is_product(a: [Int], b: [Int], c: [Int], n: Int, rows: Int) {
  claim partial_product(a, product(b, c), n, rows) == table_sum(a, b, c, n, rows, b.size)

  if rows <= 0 { return }
  table_is_product(a, b, c, n, rows - 1)
  coefficient_of_product(b, c, n - (rows - 1))
}

proof fn table_transposes(a: [Int], b: [Int], c: [Int], n: Int, rows: Int, columns: Int) {
  require rows >= 0, columns >= 0
  claim table_sum(a, b, c, n, rows, columns) == table_sum(b, a, c, n, columns, rows)

  last_column(b, a, c, n, columns, rows - 1)
  if rows > 0 { table_transposes(a, b, c, n, rows - 1, columns) }
}

proof fn last_column(a: [Int], b: [Int], c: [Int], n: Int, rows: Int, j: Int) {
  claim table_sum(a, b, c, n, rows, j + 1)
    == if j < 0 {
      0
    } else {
      table_sum(a, b, c, n, rows, j) + coefficient(b, j) * partial_product(a, c, n - j, rows)
    }

  if rows > 0 { last_column(a, b, c, n, rows - 1, j) }
}
