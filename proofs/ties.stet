// Why a confirmed answer doesn't depend on which of the shortest rules was found.
import ../arithmetic/congruence { add_congruences, congruent, residue, scale_congruence }
import ../arithmetic/products { is_reduced }
import ../series/series { Series }
import ../stepping { predicted, reproduces, stepped }
import ./expansions
import ./rules

// The series' own terms go on from the supplied ones. A rule that ties fits the first 2L of them,
// and so by Massey's theorem it predicts all the rest.
pub proof fn settled_rules_agree(series: Series, terms: [Int], count: Int) {
  require rules.starts_with(series, terms), 2 * series.order() < terms.size
  claim stepping.ties_agree(series.rule(), terms, count, series.modulus)

  (rule, m, length) = (series.rule(), series.modulus, max(count, terms.size))
  sequence = stepped(rule, terms, length, m)
  rules.stepping_expands_series(series, terms, length - 1)
  expansions.expansions_agree(series, terms, sequence)
  rules.spare_terms_are_predicted(series, sequence, sequence)
  rules.stepping_follows_rule(rule, terms, length, m)
  stepping_is_unique(rule, terms, sequence, count, m)
  prove every other: List<u64> {
    if other.size <= rule.size and reproduces(other, terms, m) {
      stepped(other, terms, count, m) == stepped(rule, terms, count, m)
    }
  } by {
    settling = sequence[..2 * rule.size]
    prove every n in other.size..settling.size {
      congruent(settling[n], predicted(other, settling, n), m)
    } by {
      same_prediction(other, terms, settling, n, m)
    }

    // It fits the first 2L terms, so it fits the whole sequence.
    prove reproduces(other, settling, m)

    // That sequence is then what it steps to.
    stepping_is_unique(other, terms, sequence, count, m)
  }
}

proof fn stepping_is_unique(rule: [Int], start: [Int], sequence: [Int], count: Int, m: Int) {
  require m > 0, reproduces(rule, sequence, m), is_reduced(sequence, m)
  require rule.size <= start.size <= sequence.size, count <= sequence.size
  require every n in 0..rule.size { sequence[n] == residue(start[n], m) }
  claim stepped(rule, start, count, m) == sequence[..max(count, 0)]

  if count <= 0 { return }
  n = count - 1
  stepping_is_unique(rule, start, sequence, n, m)
  if n >= rule.size {
    same_prediction(rule, sequence, stepped(rule, start, n, m), n, m)
  }
}

proof fn same_prediction(rule: [Int], a: [Int], b: [Int], n: Int, m: Int) {
  require m > 0, rule.size <= n <= min(a.size, b.size), every i in 0..n { congruent(a[i], b[i], m) }
  claim congruent(predicted(rule, a, n), predicted(rule, b, n), m)

  weight = rule.last() else return
  (rest, at) = (rule[..rule.size - 1], n - rule.size)
  same_prediction(rest, a, b, n, m)
  scale_congruence(weight, a[at], b[at], m)
  add_congruences(predicted(rest, a, n), predicted(rest, b, n), weight * a[at], weight * b[at], m)
}
