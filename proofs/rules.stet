// Carries what's proved about a series over to rules and terms, as stepping.stet defines them.
import ../arithmetic/congruence { add_congruences, congruent, multiply_congruences, residue }
import ../arithmetic/products { partial_product, product_at }
import ../series/series { Series, expands, fits }
import ../stepping { is_shortest, predicted, reproduces, stepped }
import ./expansions
import ./massey

pub spec fn are_residues_of(residues: [Int], terms: [Int], m: Int) -> Bool {
  m > 0
    and residues.size == terms.size
    and every n in 0..terms.size { residues[n] == residue(terms[n], m) }
}

pub proof fn shortest_series_has_shortest_rule(series: Series, terms: [Int], residues: [Int]) {
  spec (q, modulus) = (series.denominator, series.modulus)

  require are_residues_of(residues, terms, modulus), fits(q, residues, residues.size, modulus)
  require every other: List<u64> {
    if fits(other, residues, residues.size, modulus) { other.size >= q.size }
  }

  claim reproduces(series.rule(), terms, modulus), is_shortest(series.rule(), terms, modulus)

  reproduces_if_fits(series.rule(), q, terms, residues, modulus)
  prove every other: List<u64> {
    if other.size < series.order() { not reproduces(other, terms, modulus) }
  } by {
    shorter = denominator_for(other, modulus)
    prove not fits(shorter, residues, residues.size, modulus)
    reproduces_if_fits(other, shorter, terms, residues, modulus)
  }
}

pub proof fn spare_terms_are_predicted(series: Series, terms: [Int], residues: [Int]) {
  spec (order, modulus) = (series.order(), series.modulus)
  spec seen = min(2 * order, terms.size)

  require are_residues_of(residues, terms, modulus),
    fits(series.denominator, residues, terms.size, modulus)

  claim stepping.are_predicted_from(terms, seen, order, modulus)

  prove every rule: List<u64> {
    if rule.size <= order and reproduces(rule, terms[..seen], modulus) {
      reproduces(rule, terms, modulus)
    }
  } by {
    q = denominator_for(rule, modulus)
    prove every n in rule.size..seen {
      predicted(rule, terms[..seen], n) == predicted(rule, terms, n)
    }

    reproduces_if_fits(rule, q, terms, residues, modulus)
    prove every count in seen..terms.size + 1 { fits(q, residues, count, modulus) } by {
      if count > seen {
        massey.rules_keep_agreeing(series.denominator, q, residues, count - 1, modulus)
      }
    }
  }
}

pub spec fn starts_with(series: Series, terms: [Int]) -> Bool {
  series.order() <= terms.size
    and expands(series.numerator, series.denominator, terms, series.modulus)
}

pub proof fn starts_with_unreduced(series: Series, terms: [Int], residues: [Int]) {
  require are_residues_of(residues, terms, series.modulus), starts_with(series, residues)
  claim starts_with(series, terms)

  (q, modulus) = (series.denominator, series.modulus)
  prove every n in 0..terms.size {
    congruent(product_at(q, terms, n), product_at(q, residues, n), modulus)
  } by {
    products.congruent_factors(q, terms, residues, n, q.size, modulus)
  }
}

pub proof fn stepping_expands_series(series: Series, start: [Int], last: Int) {
  require starts_with(series, start), last >= 0

  spec (p, q, modulus) = (series.numerator, series.denominator, series.modulus)
  spec terms = stepped(series.rule(), start, last + 1, modulus)
  claim expands(p, q, terms, modulus), terms[last] == series.term(last)

  stepping_follows_rule(series.rule(), start, last + 1, modulus)
  reproduces_if_fits(series.rule(), q, terms, terms, modulus)
  prove every n in 0..min(p.size, terms.size) {
    congruent(product_at(q, terms, n), product_at(q, start, n), modulus)
  } by {
    products.congruent_factors(q, terms, start, n, q.size, modulus)
  }

  expansions.expansion_is_unique(p, q, terms, last, modulus)
}

pub proof fn stepping_follows_rule(rule: [Int], start: [Int], count: Int, m: Int) {
  require m > 0, rule.size <= start.size

  spec terms = stepped(rule, start, count, m)
  claim every n in 0..min(rule.size, count) { terms[n] == residue(start[n], m) }
  claim reproduces(rule, terms, m)

  if count <= 0 { return }
  stepping_follows_rule(rule, start, count - 1, m)
  earlier = stepped(rule, start, count - 1, m)
  prove every n in rule.size..count { predicted(rule, terms, n) == predicted(rule, earlier, n) }
}

spec fn is_denominator_of(q: [Int], rule: [Int], m: Int) -> Bool {
  q.size == rule.size + 1
    and q[0] == 1
    and every i in 0..rule.size { congruent(q[i + 1], -rule[i], m) }
}

spec fn denominator_for(rule: [u64], m: u64) -> [u64] {
  require m > 0
  claim is_denominator_of(result, rule, m)

  [u64(1)] + rule.map(weight => u64(residue(-Int(weight), m)))
}

proof fn reproduces_if_fits(rule: [Int], q: [Int], terms: [Int], residues: [Int], m: Int) {
  require is_denominator_of(q, rule, m), are_residues_of(residues, terms, m)
  claim every n in rule.size..terms.size {
    congruent(terms[n], predicted(rule, terms, n), m) == congruent(product_at(q, residues, n), 0, m)
  } by {
    prediction = predicted(rule, terms, n)
    product_is_discrepancy(rule, q, terms, residues, n, rule.size, m)
    if congruent(terms[n], prediction, m) {
      add_congruences(terms[n], prediction, prediction, prediction, m)
    }

    if congruent(terms[n] - prediction, 0, m) {
      add_congruences(terms[n] - prediction, 0, prediction, prediction, m)
    }
  }
}

proof fn product_is_discrepancy(
  rule: [Int],
  q: [Int],
  terms: [Int],
  residues: [Int],
  n: Int,
  count: Int,
  m: Int,
) {
  require is_denominator_of(q, rule, m), are_residues_of(residues, terms, m)
  require 0 <= count <= rule.size <= n < terms.size
  claim congruent(
    partial_product(q, residues, n, count + 1),
    terms[n] - predicted(rule[..count], terms, n),
    m,
  )

  if count == 0 { return }
  product_is_discrepancy(rule, q, terms, residues, n, count - 1, m)
  multiply_congruences(q[count], -rule[count - 1], residues[n - count], terms[n - count], m)
  add_congruences(
    partial_product(q, residues, n, count),
    terms[n] - predicted(rule[..count - 1], terms, n),
    q[count] * residues[n - count],
    -rule[count - 1] * terms[n - count],
    m,
  )
}
