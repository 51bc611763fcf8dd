// Massey's theorem, which is why the rule that's found is the shortest, and why 2L terms settle it.
import ../arithmetic/congruence { congruent }
import ../arithmetic/products { coefficient, product, product_at }
import ../series/series { fits }

// If two rules agree on as many terms as their orders add up to, they agree on the next. The terms
// times both denominators have a coefficient that's 0 if they're multiplied in one order, and the
// other rule's mistake if they're multiplied in the opposite one.
pub proof fn rules_keep_agreeing(right: [Int], other: [Int], terms: [Int], n: Int, m: Int) {
  require m > 0, fits(right, terms, n + 1, m), fits(other, terms, n, m)
  require (right.size - 1) + (other.size - 1) <= n
  claim congruent(product_at(other, terms, n), 0, m)

  // The right rule makes no mistake in the terms that the other reads.
  prove every i in 0..other.size { congruent(coefficient(product(right, terms), n - i), 0, m) } by {
    products.coefficient_of_product(right, terms, n - i)
  }

  products.multiples_add_nothing(other, product(right, terms), n, 0, other.size, m)

  // The other makes none before term n.
  prove every i in 1..right.size { congruent(coefficient(product(other, terms), n - i), 0, m) } by {
    products.coefficient_of_product(other, terms, n - i)
  }

  products.multiples_add_nothing(right, product(other, terms), n, 1, right.size, m)

  products.factors_swap(right, other, terms, n)
}
