import random
import recurrence
import ./checks { expect_answers, expect_same_as_stepping, nat, sequence_of }
import ./samples { fibonacci }

test "both ways give the Fibonacci numbers and their sums" {
  rule = recurrence.find(fibonacci, 1_000_000_007)
  expect_answers(rule, nat(10).pow(300), term: 156_017_169, sum: 803_312_027, spare_terms: 4)
  expect_answers(rule, nat(0), term: 0, sum: 0, spare_terms: 4)
}

test "both ways follow a rule that's taken down, as far as order 0" {
  (rule, index) = (recurrence.find_modulo([2, 4, 8, 16, 32], 1000), nat(10).pow(100))
  expect_answers(rule, index, term: 752, sum: 502, spare_terms: 3)
  expect_answers(rule.modulo(10), index, term: 2, sum: 2, spare_terms: 3)

  parity = rule.modulo(10).modulo(2)
  expect parity.order() == 0
  expect_answers(parity, index, term: 0, sum: 0, spare_terms: 5)
}

test "both ways mark a guess as unconfirmed" {
  expect_answers(recurrence.find_modulo([4, 2, 1], 8), nat(2), term: 1, sum: 7, spare_terms: 0)
  expect_answers(recurrence.find([], 1_000_000_007), nat(5), term: 0, sum: 0, spare_terms: 0)
}

test "both ways give what stepping gives, with their rule's mark" (seed: u64) {
  var rng = random.new(seed)
  for modulus in samples.primes + samples.composites {
    supplied = samples.random_sequence(edit rng, rng.below(20), modulus).terms(rng.below(50))
    rule = recurrence.find_modulo_unsigned(supplied, modulus)
    expect_same_as_stepping(rule, supplied.size, sequence_of(rule, supplied), rng.below(200))
  }
}
