// A fraction has exactly one power series. So to show that some numbers are a series' terms, it's
// enough to multiply them by its denominator.
import ../arithmetic/congruence { add_congruences, congruent, residue }
import ../arithmetic/products { coefficient, is_reduced, partial_product, product_at }
import ../series/series { Series, expands, expansion, term_of }

pub proof fn expansion_expands(p: [Int], q: [Int], count: Int, m: Int) {
  require m > 0, coefficient(q, 0) == 1
  claim expands(p, q, expansion(p, q, count, m), m)

  terms = expansion(p, q, count, m)
  prove every n in 0..count { congruent(product_at(q, terms, n), coefficient(p, n), m) } by {
    earlier_terms_stay(p, q, n + 1, count, m)
    latest_term_splits_off(q, terms, n, q.size)
    rest = product_at(q, terms[..n], n)
    add_congruences(terms[n], coefficient(p, n) - rest, rest, rest, m)
  }
}

pub proof fn expansion_is_unique(p: [Int], q: [Int], terms: [Int], n: Int, m: Int) {
  require coefficient(q, 0) == 1, expands(p, q, terms, m), is_reduced(terms, m), 0 <= n < terms.size
  claim terms[..n + 1] == expansion(p, q, n + 1, m), terms[n] == term_of(p, q, n, m)

  if n > 0 { expansion_is_unique(p, q, terms, n - 1, m) }
  latest_term_splits_off(q, terms, n, q.size)
  rest = product_at(q, terms[..n], n)
  add_congruences(terms[n] + rest, coefficient(p, n), rest, rest, m)
}

// A series' own terms begin with the residues of any terms that it's known to expand to.
pub proof fn expansions_agree(series: Series, terms: [Int], sequence: [Int]) {
  spec (p, q, m) = (series.numerator, series.denominator, series.modulus)

  require expands(p, q, terms, m), expands(p, q, sequence, m), is_reduced(sequence, m)
  require 0 < terms.size <= sequence.size

  claim every n in 0..terms.size { sequence[n] == residue(terms[n], m) }

  residues = terms.map(term => residue(term, m))
  prove every n in 0..terms.size {
    congruent(product_at(q, terms, n), product_at(q, residues, n), m)
  } by {
    products.congruent_factors(q, terms, residues, n, q.size, m)
  }

  expansion_is_unique(p, q, residues, terms.size - 1, m)
  expansion_is_unique(p, q, sequence, terms.size - 1, m)
}

pub proof fn latest_term_splits_off(q: [Int], terms: [Int], n: Int, count: Int) {
  require coefficient(q, 0) == 1, 0 <= n < terms.size, count >= 1
  claim partial_product(q, terms, n, count) == terms[n] + partial_product(q, terms[..n], n, count)

  if count > 1 { latest_term_splits_off(q, terms, n, count - 1) }
}

proof fn earlier_terms_stay(p: [Int], q: [Int], fewer: Int, more: Int, m: Int) {
  require m > 0, 0 <= fewer <= more
  claim expansion(p, q, more, m)[..fewer] == expansion(p, q, fewer, m)

  if fewer < more { earlier_terms_stay(p, q, fewer, more - 1, m) }
}
