// Why dividing a series by 1 - x gives its running sums.
import ../arithmetic/congruence { add_congruences, congruent, residue }
import ../arithmetic/products { coefficient, partial_product, product_at }
import ../series/series { Series, expands }
import ./expansions

pub proof fn terms_are_sums(sums: Series, series: Series, terms: [Int]) {
  spec (q, m) = (series.denominator, series.modulus)

  require sums.accumulates(series), expands(series.numerator, q, terms, m), terms.size > 0

  claim sums.term(terms.size - 1) == residue(terms.sum(), m)

  totals = range_list(0, terms.size).map(n => residue(terms[..n + 1].sum(), m))
  prove every n in 0..terms.size {
    congruent(totals[n] - coefficient(totals, n - 1), terms[n], m)
  } by {
    add_congruences(
      totals[n],
      terms[..n + 1].sum(),
      coefficient(totals, n - 1),
      terms[..n].sum(),
      m,
    )
  }

  prove every n in 0..terms.size {
    congruent(product_at(sums.denominator, totals, n), product_at(q, terms, n), m)
  } by {
    products.distributes(sums.denominator, q, q, 1, 1, totals, n, m)
    differences_are_terms(q, totals, terms, n, q.size, m)
  }

  expansions.expansion_is_unique(sums.numerator, sums.denominator, totals, terms.size - 1, m)
}

proof fn differences_are_terms(q: [Int], totals: [Int], terms: [Int], n: Int, count: Int, m: Int) {
  require m > 0, n < terms.size, totals.size == terms.size
  require every k in 0..terms.size {
    congruent(totals[k] - coefficient(totals, k - 1), terms[k], m)
  }

  spec difference = partial_product(q, totals, n, count) - partial_product(q, totals, n - 1, count)
  claim congruent(difference, partial_product(q, terms, n, count), m)

  if count <= 0 { return }
  i = count - 1
  differences_are_terms(q, totals, terms, n, i, m)
  (factor, term) = (coefficient(q, i), coefficient(terms, n - i))
  step = coefficient(totals, n - i) - coefficient(totals, n - 1 - i)
  congruence.scale_congruence(factor, step, term, m)
  add_congruences(
    difference - factor * step,
    partial_product(q, terms, n, i),
    factor * step,
    factor * term,
    m,
  )
}
