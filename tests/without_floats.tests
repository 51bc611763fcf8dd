import big { Nat }
import random
import recurrence { Answer, Rule }
import ./plain { Sequence }
import ./samples { fibonacci }

fn nat(number: Int) -> Nat { Nat.from_u64(u64(number)) }

fn expect_both_ways(rule: Rule, index: Nat, term: Answer, sum: Answer) {
  expect rule.term(index) == term and rule.term_without_floats(index) == term
  expect rule.sum_through(index) == sum and rule.sum_through_without_floats(index) == sum
}

test "both ways give the Fibonacci numbers and their sums" {
  rule = recurrence.find(fibonacci, 1_000_000_007)
  expect_both_ways(rule, nat(10).pow(300), :confirmed(156_017_169, 4), :confirmed(803_312_027, 4))
  expect_both_ways(rule, nat(0), :confirmed(0, 4), :confirmed(0, 4))
}

test "both ways follow a rule that's taken down, as far as order 0" {
  (rule, index) = (recurrence.find_modulo([2, 4, 8, 16, 32], 1000), nat(10).pow(100))
  expect_both_ways(rule, index, :confirmed(752, 3), :confirmed(502, 3))
  expect_both_ways(rule.modulo(10), index, :confirmed(2, 3), :confirmed(2, 3))

  parity = rule.modulo(10).modulo(2)
  expect parity.order() == 0
  expect_both_ways(parity, index, :confirmed(0, 5), :confirmed(0, 5))
}

test "both ways mark a guess as unconfirmed" {
  expect_both_ways(recurrence.find_modulo([4, 2, 1], 8), nat(2), :unconfirmed(1), :unconfirmed(7))
  expect_both_ways(recurrence.find([], 1_000_000_007), nat(5), :unconfirmed(0), :unconfirmed(0))
}

test "both ways give what stepping gives, with their rule's mark" (seed: u64) {
  var rng = random.new(seed)
  for modulus in samples.primes + samples.composites {
    supplied = samples.random_sequence(edit rng, rng.below(20), modulus).terms(rng.below(50))
    rule = recurrence.find_modulo_unsigned(supplied, modulus)
    found = Sequence { first: supplied[..rule.order()], coefficients: rule.coefficients(), modulus }

    last = rng.below(200)
    terms = found.terms(last + 1)
    (term, sum) = (terms[last], plain.sum(terms, modulus))
    spare_terms = supplied.size - 2 * rule.order()
    if spare_terms > 0 {
      expect_both_ways(rule, nat(last), :confirmed(term, spare_terms), :confirmed(sum, spare_terms))
    } else {
      expect_both_ways(rule, nat(last), :unconfirmed(term), :unconfirmed(sum))
    }
  }
}
