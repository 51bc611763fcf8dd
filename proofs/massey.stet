// Massey's theorem, which is why the rule that's found is the shortest, and why 2L terms settle it.
import ../arithmetic/congruence { congruent }
import ../arithmetic/products { coefficient, product, product_at }
import ../series/series { annihilates, fits }

// If two rules agree on as many terms as their orders add up to, they agree on the next.
pub proof fn rules_keep_agreeing(right: [Int], other: [Int], terms: [Int], n: Int, m: Int) {
  require m > 0, fits(right, terms, n + 1, m), fits(other, terms, n, m)
  require (right.size - 1) + (other.size - 1) <= n
  claim congruent(product_at(other, terms, n), 0, m)

  discrepancies_are_in_proportion(right, other, terms, n, m)
}

// The same, for rules with multipliers. Each side is a coefficient of the terms times both
// denominators, which are multiplied in one order or the other.
pub proof fn discrepancies_are_in_proportion(a: [Int], b: [Int], terms: [Int], n: Int, m: Int) {
  require m > 0, annihilates(a, terms, n, m), annihilates(b, terms, n, m)
  require (a.size - 1) + (b.size - 1) <= n
  claim congruent(
    coefficient(a, 0) * product_at(b, terms, n),
    coefficient(b, 0) * product_at(a, terms, n),
    m,
  )

  only_constant_counts(a, b, terms, n, m)
  only_constant_counts(b, a, terms, n, m)
  products.factors_swap(a, b, terms, n)
}

proof fn only_constant_counts(a: [Int], b: [Int], terms: [Int], n: Int, m: Int) {
  require m > 0, annihilates(b, terms, n, m), (a.size - 1) + (b.size - 1) <= n
  claim congruent(
    product_at(a, product(b, terms), n),
    coefficient(a, 0) * product_at(b, terms, n),
    m,
  )

  if a.size == 0 { return }

  // The second rule makes no mistake before term n.
  prove every i in 1..a.size { congruent(coefficient(product(b, terms), n - i), 0, m) } by {
    products.coefficient_of_product(b, terms, n - i)
  }

  products.multiples_add_nothing(a, product(b, terms), n, 1, a.size, m)
}
