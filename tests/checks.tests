// What several of the test files expect of a rule or its answers.
import big { Nat }
import recurrence { Answer, Rule }
import ./plain { Sequence }

pub fn nat(number: Int) -> Nat { Nat.from_u64(u64(number)) }

pub fn value_of(answer: Answer) -> u64 {
  match answer {
    :confirmed(value, _) | :unconfirmed(value) => value
  }
}

// Returns the sequence that starts as these residues do, and goes on by the rule.
pub fn sequence_of(rule: Rule, terms: [u64]) -> Sequence {
  Sequence {
    first: terms[..rule.order()],
    coefficients: rule.coefficients(),
    modulus: rule.modulus(),
  }
}

pub fn expect_shortest_rule(rule: Rule, terms: [u64], modulus: u64) {
  (order, coefficients) = (rule.order(), rule.coefficients())
  expect rule.modulus() == modulus and rule.prime() == modulus and coefficients.size == order
  expect coefficients.all(coefficient => coefficient < modulus)
  expect sequence_of(rule, terms).terms(terms.size) == terms
  expect rule.spare_terms() == max(terms.size - 2 * order, 0)

  // A still shorter rule would be one of these too, with zeros added.
  expect order == 0 or not plain.has_rule_of_order(terms, order - 1, modulus)
  expect plain.has_rule_of_order(terms, order, modulus)
}

// Checks both ways of jumping. With no spare terms, the answers have to be unconfirmed.
pub fn expect_answers(rule: Rule, index: Nat, term: u64, sum: u64, spare_terms: Size) {
  expect rule.term(index) == marked(term, spare_terms)
  expect rule.term_without_floats(index) == marked(term, spare_terms)
  expect rule.sum_through(index) == marked(sum, spare_terms)
  expect rule.sum_through_without_floats(index) == marked(sum, spare_terms)
}

fn marked(value: u64, spare_terms: Size) -> Answer {
  if spare_terms > 0 { :confirmed(value, spare_terms) } else { :unconfirmed(value) }
}
