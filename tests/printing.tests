// How rules, answers and refusals are shown.
import recurrence { ModulusTooSmall, NotPrime, find_modulo }
import ./checks { nat }
import ./plain { Sequence }
import ./samples { fibonacci }

fn shown_rule_modulo_101(terms: [Int]) -> Text { "{recurrence.find(terms, 101)}" }

test shown_rule_modulo_101 {
  []              => "a(n) = 0 mod 101 for n >= 0, unconfirmed"
  [0, 0, 0]       => "a(n) = 0 mod 101 for n >= 0, confirmed by 3 spare terms"
  [0, 0, 0, 1]    => "a(n) = a(n-4) mod 101 for n >= 4, unconfirmed"
  [0, 1, 1, 2]    => "a(n) = a(n-1) + a(n-2) mod 101 for n >= 2, unconfirmed"
  [0, 1, 1, 2, 3] => "a(n) = a(n-1) + a(n-2) mod 101 for n >= 2, confirmed by 1 spare term"
  [7, 1, 2, 4, 8] => "a(n) = 2 a(n-1) mod 101 for n >= 2, confirmed by 1 spare term"
}

fn shown_rule(terms: [Int], modulus: u64) -> Text { "{find_modulo(terms, modulus)}" }

test shown_rule {
  fibonacci, 1000        => "a(n) = a(n-1) + a(n-2) mod 1000 for n >= 2, confirmed by 4 spare terms"
  [4, 2, 1], 15          => "a(n) = -7 a(n-1) mod 15 for n >= 1, confirmed by 1 spare term"
  [1, 3, 5, 7, 9, 11], 4 => "a(n) = -a(n-1) mod 4 for n >= 1, confirmed by 4 spare terms"
  [1, 5, 25, 125], 10    => "a(n) = 5 a(n-1) mod 10 for n >= 1, confirmed by 2 spare terms"
  [-12, 0, 24], 12       => "a(n) = 0 mod 12 for n >= 0, confirmed by 3 spare terms"
  [], 12                 => "a(n) = 0 mod 12 for n >= 0, unconfirmed"
}

test "an answer says how many terms confirmed its rule" {
  confirmed = recurrence.find([0, 1, 1, 2, 3, 5], 101).term(nat(10))
  expect confirmed == :confirmed(55, 2) and "{confirmed}" == "55 (confirmed by 2 spare terms)"

  guess = recurrence.find([0, 1, 1, 2], 101).term(nat(10))
  expect guess == :unconfirmed(55) and "{guess}" == "55 (unconfirmed)"
}

test "a count of spare terms has commas, and a modulus or a value has none" {
  terms = Sequence { first: [0, 1], coefficients: [1, 1], modulus: 1_000_000_007 }.terms(1230)
  (rule, index) = (recurrence.find_unsigned(terms, 1_000_000_007), nat(10).pow(300))
  expect "{rule}"
    == "a(n) = a(n-1) + a(n-2) mod 1000000007 for n >= 2, confirmed by 1,226 spare terms"
  expect "{rule.term(index)}" == "156017169 (confirmed by 1,226 spare terms)"
  expect "{rule.term_without_floats(index)}" == "156017169 (confirmed by 1,226 spare terms)"
}

expect "{NotPrime { modulus: 10 }}" == "the modulus 10 isn't prime"
expect "{ModulusTooSmall { modulus: 0 }}" == "the modulus 0 is below 2"
expect "{ModulusTooSmall { modulus: 1 }}" == "the modulus 1 is below 2"
