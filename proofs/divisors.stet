// Why a rule can be taken down to a divisor of its modulus, without the terms that it came from.
import ../arithmetic/congruence { add_congruences, congruent, congruent_modulo_divisor, residue }
import ../arithmetic/products { coefficient, product_at }
import ../series/series { Series, expands, expansion, fits }
import ../stepping { predicted, reproduces, stepped }
import ./expansions
import ./massey
import ./rules

pub proof fn first_terms_give_residues(series: Series, terms: [Int], divisor: Int) {
  spec (p, q, m) = (series.numerator, series.denominator, series.modulus)
  spec sequence = expansion(p, q, terms.size, m)

  require rules.starts_with(series, terms), divisor > 0, m % divisor == 0

  claim every n in 0..terms.size { sequence[n] % divisor == residue(terms[n], divisor) } by {
    expansions.expansion_expands(p, q, terms.size, m)
    expansions.expansions_agree(series, terms, sequence)
    congruent_modulo_divisor(sequence[n], terms[n], m, divisor)
  }
}

pub proof fn rule_fits_modulo_divisor(rule: [Int], terms: [Int], m: Int, divisor: Int) {
  require reproduces(rule, terms, m), divisor > 0, m % divisor == 0
  claim every n in rule.size..terms.size {
    congruent(terms[n], predicted(rule, terms, n), divisor)
  } by {
    congruent_modulo_divisor(terms[n], predicted(rule, terms, n), m, divisor)
  }
}

// Modulo the divisor, both rules fit the supplied terms. Those are as many as their orders add up
// to, so by Massey's theorem the lower rule predicts all the rest of the upper one's terms.
pub proof fn stepping_keeps_remainders(lower: Series, upper: Series, start: [Int], last: Int) {
  spec (m, divisor) = (upper.modulus, lower.modulus)

  require rules.starts_with(lower, start), rules.starts_with(upper, start), m % divisor == 0
  require lower.order() + upper.order() < start.size, last >= 0

  spec remainders = stepped(lower.rule(), start, last + 1, divisor)
  spec terms = stepped(upper.rule(), start, last + 1, m)
  claim remainders[last] == terms[last] % divisor
  claim residue(remainders.sum(), divisor) == residue(terms.sum(), m) % divisor

  length = max(last + 1, start.size)
  sequence = expansion(upper.numerator, upper.denominator, length, m)
  reduced = sequence.map(term => residue(term, divisor))
  expansions.expansion_expands(upper.numerator, upper.denominator, length, m)
  expansions.expansions_agree(upper, start, sequence)
  prove every n in 0..start.size { congruent(reduced[n], start[n], divisor) } by {
    congruent_modulo_divisor(sequence[n], start[n], m, divisor)
  }

  prove every n in upper.order()..length {
    congruent(product_at(upper.denominator, reduced, n), 0, divisor)
  } by {
    congruent_modulo_divisor(product_at(upper.denominator, sequence, n), 0, m, divisor)
    products.congruent_factors(upper.denominator, sequence, reduced, n, upper.order() + 1, divisor)
  }

  series_goes_on(lower, start, reduced, upper.denominator)
  stepping_gives_prefix(lower, start, reduced, last)
  stepping_gives_prefix(upper, start, sequence, last)
  sums_are_congruent(remainders, terms, divisor)
}

proof fn series_goes_on(series: Series, start: [Int], sequence: [Int], other: [Int]) {
  spec (p, q, m) = (series.numerator, series.denominator, series.modulus)

  require rules.starts_with(series, start), fits(other, sequence, sequence.size, m)
  require series.order() + (other.size - 1) <= start.size <= sequence.size
  require every n in 0..start.size { congruent(sequence[n], start[n], m) }

  claim expands(p, q, sequence, m)

  prove every n in 0..start.size {
    congruent(product_at(q, sequence, n), coefficient(p, n), m)
  } by {
    products.congruent_factors(q, sequence, start, n, q.size, m)
  }

  prove every count in start.size..sequence.size + 1 { fits(q, sequence, count, m) } by {
    if count > start.size { massey.rules_keep_agreeing(other, q, sequence, count - 1, m) }
  }
}

proof fn stepping_gives_prefix(series: Series, start: [Int], sequence: [Int], last: Int) {
  spec (p, q, m) = (series.numerator, series.denominator, series.modulus)

  require rules.starts_with(series, start), 0 <= last < sequence.size
  require expands(p, q, sequence, m), products.is_reduced(sequence, m)

  claim stepped(series.rule(), start, last + 1, m) == sequence[..last + 1]

  rules.stepping_expands_series(series, start, last)
  expansions.expansion_is_unique(p, q, stepped(series.rule(), start, last + 1, m), last, m)
  expansions.expansion_is_unique(p, q, sequence, last, m)
}

proof fn sums_are_congruent(a: [Int], b: [Int], m: Int) {
  require m > 0, a.size == b.size, every n in 0..a.size { congruent(a[n], b[n], m) }
  claim congruent(a.sum(), b.sum(), m)

  if a.size == 0 { return }
  last = a.size - 1
  sums_are_congruent(a[..last], b[..last], m)
  add_congruences(a[..last].sum(), b[..last].sum(), a[last], b[last], m)
}
