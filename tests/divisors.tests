// Taking a rule down to a divisor of its modulus.
import big { Nat }
import random
import recurrence { ModulusTooSmall, NotADivisor, Rule, find_modulo, find_modulo_unsigned }
import ./checks { expect_answers, expect_shortest_rule, nat, value_of }
import ./samples { fibonacci }

test "the last nine digits give the last three, and stay usable" {
  nine = find_modulo(fibonacci, 1_000_000_000)
  three = nine.modulo(1000)
  expect "{three}" == "a(n) = a(n-1) + a(n-2) mod 1000 for n >= 2, confirmed by 4 spare terms"
  expect_answers(three, nat(10).pow(300), term: 875, sum: 375, spare_terms: 4)
  expect_answers(nine, nat(10).pow(300), term: 560_546_875, sum: 21_484_375, spare_terms: 4)
}

test "a rule can be taken down again" {
  eight = find_modulo(fibonacci, 1_000_000_000).modulo(1000).modulo(8)
  two = eight.modulo(2)
  expect eight.coefficients() == [1, 1] and two.coefficients() == [1, 1]
  expect_answers(eight, nat(10).pow(300), term: 3, sum: 7, spare_terms: 4)
  expect_answers(two, nat(10).pow(300), term: 1, sum: 1, spare_terms: 4)
}

test "the largest moduli can be taken down" {
  prime = find_modulo(fibonacci, u64.max_value()).modulo(6_700_417)
  expect_answers(prime, nat(10).pow(300), term: 2_541_099, sum: 2_590_873, spare_terms: 4)

  power = find_modulo(fibonacci, 1 << 63).modulo(1 << 32)
  expect_answers(power, nat(10).pow(300), term: 2_154_426_939, sum: 1_084_156_759, spare_terms: 4)
}

test "the coefficients are reduced and printed for the divisor" {
  rule = find_modulo([0, 1, 4, 15, 56, 209], 1_000_000_000)
  expect rule.modulo(1000).coefficients() == [4, 999]
  expect_answers(rule.modulo(1000), nat(10).pow(100), term: 216, sum: 576, spare_terms: 2)
  expect "{rule.modulo(5)}"
    == "a(n) = -a(n-1) - a(n-2) mod 5 for n >= 2, confirmed by 2 spare terms"
}

test "an unconfirmed rule can be taken down" {
  rule = find_modulo([0, 1, 1, 2], 1000).modulo(10)
  expect "{rule}" == "a(n) = a(n-1) + a(n-2) mod 10 for n >= 2, unconfirmed"
  expect rule.term(nat(10)) == :unconfirmed(5)
  expect rule.sum_through(nat(10)) == :unconfirmed(3)
}

test "a prime's only divisor is itself" {
  rule = recurrence.find(fibonacci, 1_000_000_007)
  same = rule.modulo(1_000_000_007)
  expect "{same}" == "{rule}"
  expect same.term(nat(10).pow(300)) == :confirmed(156_017_169, 4)
  expect rule.modulo(1000) fails NotADivisor { divisor: 1000, modulus: 1_000_000_007 }
}

fn shown_modulo(terms: [Int], modulus: u64, divisor: u64) -> Text {
  rule = find_modulo(terms, modulus).modulo(divisor) catch e { return "{e}" }
  "{rule}"
}

test shown_modulo {
  fibonacci, 1000, 7             => "the modulus 7 doesn't divide 1000"
  fibonacci, 1000, 2000          => "the modulus 2000 doesn't divide 1000"
  fibonacci, 1_000_000_007, 1000 => "the modulus 1000 doesn't divide 1000000007"
  fibonacci, 1000, 1             => "the modulus 1 is below 2"
  fibonacci, 1000, 0             => "the modulus 0 is below 2"
  [], 1000, 10                   => "a(n) = 0 mod 10 for n >= 0, unconfirmed"
}

expect find_modulo(fibonacci, 1000).modulo(0) fails ModulusTooSmall { modulus: 0 }
expect find_modulo(fibonacci, 1000).modulo(1) fails ModulusTooSmall { modulus: 1 }

test "a rule that gets shorter has more spare terms" {
  odd = find_modulo([1, 3, 5, 7, 9, 11], 1000)
  expect odd.order() == 2 and odd.spare_terms() == 2
  expect "{odd.modulo(2)}" == "a(n) = a(n-1) mod 2 for n >= 1, confirmed by 4 spare terms"

  tens = find_modulo([10, 20, 40], 1000)
  expect "{tens.modulo(10)}" == "a(n) = 0 mod 10 for n >= 0, confirmed by 3 spare terms"
}

test "a power of 2 has a last digit, and is even" {
  last_digit = find_modulo([2, 4, 8, 16, 32], 1000).modulo(10)
  expect "{last_digit}" == "a(n) = 2 a(n-1) mod 10 for n >= 1, confirmed by 3 spare terms"
  expect last_digit.term(nat(10).pow(100)) == :confirmed(2, 3)
  expect "{last_digit.modulo(2)}" == "a(n) = 0 mod 2 for n >= 0, confirmed by 5 spare terms"
}

test "both ways follow a rule that's taken down, as far as order 0" {
  (rule, index) = (find_modulo([2, 4, 8, 16, 32], 1000), nat(10).pow(100))
  expect_answers(rule, index, term: 752, sum: 502, spare_terms: 3)
  expect_answers(rule.modulo(10), index, term: 2, sum: 2, spare_terms: 3)

  parity = rule.modulo(10).modulo(2)
  expect parity.order() == 0
  expect_answers(parity, index, term: 0, sum: 0, spare_terms: 5)
}

test "a guess that's taken down is found afresh, and may be confirmed" {
  guess = find_modulo([3, 9, 7], 1000)
  last_digit = guess.modulo(10)
  expect not guess.is_confirmed()
  expect "{last_digit}" == "a(n) = 3 a(n-1) mod 10 for n >= 1, confirmed by 1 spare term"
}

test "every divisor from 2 on gives a rule, and no other number does" {
  modulus = each(u64(2), 97, 360, 1024)
  rule = find_modulo(fibonacci, modulus)
  for number in 2..=2 * modulus {
    if modulus % number == 0 {
      expect rule.modulo(number).modulus() == number
    } else {
      expect rule.modulo(number) fails NotADivisor { .. }
    }
  }

  expect rule.modulo(u64.max_value()) fails NotADivisor { .. }
}

fn expect_rule_for(rule: Rule, terms: [u64], modulus: u64) {
  expected = find_modulo_unsigned(terms, modulus)
  expect "{rule}" == "{expected}"
  for at, term in terms { expect value_of(rule.term(nat(at))) == term % modulus }
}

test "it's the rule that the terms give, directly or by way of another divisor" (seed: u64) {
  var rng = random.new(seed)
  for modulus in samples.composites {
    terms = samples.awkward_sequence(edit rng, rng.below(10), modulus).terms(rng.below(16))
    rule = find_modulo_unsigned(terms, modulus)
    middle = samples.random_divisor(edit rng, modulus)
    last = samples.random_divisor(edit rng, middle)
    expect_rule_for(rule.modulo(modulus), terms, modulus)
    expect_rule_for(rule.modulo(middle), terms, middle)
    expect_rule_for(rule.modulo(middle).modulo(last), terms, last)
  }
}

test "every short sequence modulo 12 gets its shortest rule modulo each divisor" {
  (divisor, size) = (each(u64(2), 3, 4, 6), each(0..=4))
  for terms in samples.all_lists(size, 12) {
    rule = find_modulo_unsigned(terms, 12).modulo(divisor)
    expect_shortest_rule(rule, terms.map(term => term % divisor), divisor)
  }
}

test "a confirmed rule's distant terms and sums keep their remainders" (seed: u64) {
  var rng = random.new(seed)
  for modulus in samples.composites {
    order = rng.below(10)
    sequence = samples.awkward_sequence(edit rng, order, modulus)
    rule = find_modulo_unsigned(sequence.terms(2 * order + 1 + rng.below(3)), modulus)
    divisor = samples.random_divisor(edit rng, modulus)
    lower = rule.modulo(divisor)
    expect lower.spare_terms() >= rule.spare_terms() > 0

    index = Nat.from_bytes(rng.bytes(rng.below(12)))
    (term, sum) = (sequence.distant_term(index), value_of(rule.sum_through(index)))
    expect rule.term(index) == :confirmed(term, rule.spare_terms())
    expect lower.term(index) == :confirmed(term % divisor, lower.spare_terms())
    expect lower.sum_through(index) == :confirmed(sum % divisor, lower.spare_terms())
  }
}
