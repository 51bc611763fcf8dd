import random
import recurrence
import ./checks { sequence_of }
import ./samples

fn shown_rule(terms: [Int]) -> Text { "{recurrence.find(terms, 101)}" }

test shown_rule {
  []              => "a(n) = 0 mod 101 for n >= 0, unconfirmed"
  [0, 0, 0]       => "a(n) = 0 mod 101 for n >= 0, confirmed by 3 spare terms"
  [0, 0, 0, 1]    => "a(n) = a(n-4) mod 101 for n >= 4, unconfirmed"
  [0, 1, 1, 2]    => "a(n) = a(n-1) + a(n-2) mod 101 for n >= 2, unconfirmed"
  [0, 1, 1, 2, 3] => "a(n) = a(n-1) + a(n-2) mod 101 for n >= 2, confirmed by 1 spare term"
}

test "the factorials follow no linear rule, and aren't confirmed" {
  prime: u64 = 1_000_000_007
  var factorials: List<u64> = [1]
  for n in 1..=100 {
    factorials.push(factorials[n - 1] * u64(n) % prime)
    rule = recurrence.find_unsigned(factorials, prime)
    expect not rule.is_confirmed() and rule.spare_terms() == 0
  }
}

test "the spare terms are predicted by a rule that never saw them" (seed: u64) {
  var rng = random.new(seed)
  for prime in samples.primes {
    order = rng.below(16)
    terms = samples.random_sequence(edit rng, order, prime).terms(rng.below(40))
    rule = recurrence.find_unsigned(terms, prime)
    expect rule.spare_terms() >= terms.size - 2 * order

    blind = recurrence.find_unsigned(terms[..terms.size - rule.spare_terms()], prime)
    expect sequence_of(blind, terms).terms(terms.size) == terms
  }
}
