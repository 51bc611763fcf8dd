// Compares terms and sums with stepping, and with other methods where that would take too long.
import big { Nat }
import random
import recurrence { Rule }
import ./checks { expect_answers, nat, sequence_of, value_of }
import ./plain { Sequence }
import ./samples

// Checks the answers at the index `last`, from a rule that was given this many of the terms.
fn expect_same_as_stepping(rule: Rule, supplied_terms: Size, sequence: Sequence, last: Size) {
  spare_terms = max(supplied_terms - 2 * rule.order(), 0)
  expect rule.spare_terms() == spare_terms and rule.is_confirmed() == (spare_terms > 0)

  terms = sequence.terms(last + 1)
  expect_answers(rule, nat(last), terms[last], plain.sum(terms, sequence.modulus), spare_terms)
}

test "both ways give what stepping gives, with their rule's mark" (seed: u64) {
  var rng = random.new(seed)
  for modulus in samples.primes + samples.composites {
    supplied = samples.random_sequence(edit rng, rng.below(20), modulus).terms(rng.below(50))
    rule = recurrence.find_modulo_unsigned(supplied, modulus)
    expect_same_as_stepping(rule, supplied.size, sequence_of(rule, supplied), rng.below(200))
  }
}

test "terms and sums are what stepping gives, confirmed or not" (seed: u64) {
  var rng = random.new(seed)
  for modulus in samples.composites {
    terms = samples.awkward_sequence(edit rng, rng.below(20), modulus).terms(rng.below(50))
    rule = recurrence.find_modulo_unsigned(terms, modulus)
    expect_same_as_stepping(rule, terms.size, sequence_of(rule, terms), rng.below(200))
  }
}

test "a confirmed answer is the same by every rule that ties" {
  modulus: u64 = each(4, 6, 8)
  pairs = List.filled_by(Int(modulus * modulus), n => [u64(n) % modulus, u64(n) / modulus])

  // These are all the rules of order 2, so they include all that tie for any one list of terms.
  for first in pairs {
    for coefficients in pairs {
      sequence = Sequence { first: first[..], coefficients: coefficients[..], modulus }
      rule = recurrence.find_modulo_unsigned(sequence.terms(5), modulus)
      expect rule.is_confirmed()
      expect_same_as_stepping(rule, 5, sequence, 37)
    }
  }
}

test "a jump gives back each supplied term, whatever they were" (terms: List<Int>) {
  prime = each(u64(2), 1_000_000_007, u64.max_value() - 58)
  rule = recurrence.find(terms, prime)
  for at, term in terms {
    expect value_of(rule.term(nat(at))) == i128(term).floor_mod(prime)
  }
}

test "a jump gives what stepping gives" (seed: u64) {
  var rng = random.new(seed)
  for prime in samples.primes {
    order = rng.below(20)
    terms = samples.random_sequence(edit rng, order, prime).terms(300)
    rule = recurrence.find_unsigned(terms[..2 * order + rng.below(3)], prime)
    for at in [0, 1, 255, 256, rng.below(300), rng.below(300)] {
      expect value_of(rule.term(nat(at))) == terms[at]
    }
  }
}

test "a jump gives what stepping gives, at every order that a hundred terms can settle" {
  prime = each(samples.primes)
  var rng = random.new(prime)
  for order in 1..=50 {
    terms = samples.random_sequence(edit rng, order, prime).terms(200 + rng.below(200))
    rule = recurrence.find_unsigned(terms[..100], prime)
    expect value_of(rule.term(nat(terms.size - 1))) == terms.last()
  }
}

test "a running sum gives what adding the stepped terms gives" (seed: u64) {
  var rng = random.new(seed)
  for prime in samples.primes {
    order = rng.below(20)
    terms = samples.random_sequence(edit rng, order, prime).terms(60)
    rule = recurrence.find_unsigned(terms[..2 * order], prime)
    var sum: u64 = 0
    for at, term in terms {
      sum = plain.add(sum, term, prime)
      expect value_of(rule.sum_through(nat(at))) == sum
    }
  }
}

test "a jump of hundreds of digits agrees with another method" {
  prime = each(samples.primes)
  var rng = random.new(prime)
  for order in [1, 2, 5, 17] {
    sequence = samples.random_sequence(edit rng, order, prime)
    rule = recurrence.find_unsigned(sequence.terms(100), prime)
    for index in [Nat.from_u64(u64.max_value()), nat(1).shl(64), Nat.from_bytes(rng.bytes(125))] {
      expect value_of(rule.term(index)) == sequence.distant_term(index)
    }
  }
}

test "modulo 2, a jump of thousands of digits agrees with another method" {
  order = each(5, 17, 33)
  var rng = random.new(u64(order))
  sequence = samples.random_sequence(edit rng, order, 2)
  rule = recurrence.find_unsigned(sequence.terms(100), 2)

  // A wrong jump would get one bit right half of the time, so a run of terms is compared.
  start = Nat.from_bytes(rng.bytes(1000))
  for gap, term in sequence.starting_at(start).terms(64) {
    expect value_of(rule.term(start.add(nat(gap)))) == term
  }
}

test "a distant sum of cubes is the square of a triangular number" {
  prime = each(samples.primes)
  cubes = recurrence.find(List.filled_by(100, n => n.pow(3)), prime)
  index = nat(11).pow(500)
  exact = index.mul(index.add(nat(1))).shr(1).pow(2)
  sum = Nat.from_u64(value_of(cubes.sum_through(index)))
  expect exact.div_rem(Nat.from_u64(prime))?.remainder == sum
}
