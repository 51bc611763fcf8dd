// Which rules and answers are marked as confirmed, and by how many spare terms.
import random
import recurrence
import ./checks { expect_answers, nat, sequence_of }
import ./samples

test "the factorials follow no linear rule, and aren't confirmed" {
  prime: u64 = 1_000_000_007
  var factorials: List<u64> = [1]
  for n in 1..=100 {
    factorials.push(factorials[n - 1] * u64(n) % prime)
    rule = recurrence.find_unsigned(factorials, prime)
    expect not rule.is_confirmed() and rule.spare_terms() == 0
  }
}

test "the spare terms are predicted by a rule that never saw them" (seed: u64) {
  var rng = random.new(seed)
  for prime in samples.primes {
    order = rng.below(16)
    terms = samples.random_sequence(edit rng, order, prime).terms(rng.below(40))
    rule = recurrence.find_unsigned(terms, prime)
    expect rule.spare_terms() >= terms.size - 2 * order

    blind = recurrence.find_unsigned(terms[..terms.size - rule.spare_terms()], prime)
    expect sequence_of(blind, terms).terms(terms.size) == terms
  }
}

test "a sum includes the term at its index, and is as confirmed as its rule" {
  expect recurrence.find([0, 1, 2, 3, 4], 10_007).sum_through(nat(100)) == :confirmed(5050, 1)
  expect recurrence.find([0, 1, 2, 3], 10_007).sum_through(nat(100)) == :unconfirmed(5050)
  expect recurrence.find([7, 7, 7], 10_007).sum_through(nat(0)) == :confirmed(7, 1)
  expect recurrence.find([], 10_007).sum_through(nat(100)) == :unconfirmed(0)
}

test "both ways mark a guess as unconfirmed" {
  expect_answers(recurrence.find_modulo([4, 2, 1], 8), nat(2), term: 1, sum: 7, spare_terms: 0)
  expect_answers(recurrence.find([], 1_000_000_007), nat(5), term: 0, sum: 0, spare_terms: 0)
}
