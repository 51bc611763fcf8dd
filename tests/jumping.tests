import big { Nat }
import random
import recurrence
import ./checks { nat, value_of }
import ./plain
import ./samples

test "an answer says how many terms confirmed its rule" {
  confirmed = recurrence.find([0, 1, 1, 2, 3, 5], 101).term(nat(10))
  expect confirmed == :confirmed(55, 2) and "{confirmed}" == "55 (confirmed by 2 spare terms)"

  guess = recurrence.find([0, 1, 1, 2], 101).term(nat(10))
  expect guess == :unconfirmed(55) and "{guess}" == "55 (unconfirmed)"
}

test "a rule of order 0 gives only zeros" {
  expect recurrence.find([], 101).term(nat(0)) == :unconfirmed(0)
  expect recurrence.find([0, 0], 101).term(nat(10).pow(300)) == :confirmed(0, 2)
}

test "a jump gives back each supplied term, whatever they were" (terms: List<Int>) {
  prime = each(u64(2), 1_000_000_007, u64.max_value() - 58)
  rule = recurrence.find(terms, prime)
  for at, term in terms {
    expect value_of(rule.term(nat(at))) == i128(term).floor_mod(prime)
  }
}

test "a jump gives what stepping gives" (seed: u64) {
  var rng = random.new(seed)
  for prime in samples.primes {
    order = rng.below(20)
    terms = samples.random_sequence(edit rng, order, prime).terms(300)
    rule = recurrence.find_unsigned(terms[..2 * order + rng.below(3)], prime)
    for at in [0, 1, 255, 256, rng.below(300), rng.below(300)] {
      expect value_of(rule.term(nat(at))) == terms[at]
    }
  }
}

test "a jump gives what stepping gives, at every order that a hundred terms can settle" {
  prime = each(samples.primes)
  var rng = random.new(prime)
  for order in 1..=50 {
    terms = samples.random_sequence(edit rng, order, prime).terms(200 + rng.below(200))
    rule = recurrence.find_unsigned(terms[..100], prime)
    expect value_of(rule.term(nat(terms.size - 1))) == terms.last()
  }
}

test "a jump of hundreds of digits agrees with another method" {
  prime = each(samples.primes)
  var rng = random.new(prime)
  for order in [1, 2, 5, 17] {
    sequence = samples.random_sequence(edit rng, order, prime)
    rule = recurrence.find_unsigned(sequence.terms(100), prime)
    for index in [Nat.from_u64(u64.max_value()), nat(1).shl(64), Nat.from_bytes(rng.bytes(125))] {
      expect value_of(rule.term(index)) == sequence.distant_term(index)
    }
  }
}

test "modulo 2, a jump of thousands of digits agrees with another method" {
  order = each(5, 17, 33)
  var rng = random.new(u64(order))
  sequence = samples.random_sequence(edit rng, order, 2)
  rule = recurrence.find_unsigned(sequence.terms(100), 2)

  // A wrong jump would get one bit right half of the time, so a run of terms is compared.
  start = Nat.from_bytes(rng.bytes(1000))
  for gap, term in sequence.starting_at(start).terms(64) {
    expect value_of(rule.term(start.add(nat(gap)))) == term
  }
}

test "an index of more than 5,000 digits can be read by raising the limit" {
  digits = "1" + "0".repeat(5000)
  expect Nat.parse_decimal(digits[..5000]) is not none and Nat.parse_decimal(digits) is none

  // The rule is a(n) = n, and 10^4 is 1 modulo 101.
  index = Nat.parse_decimal(digits, max_digits: digits.size) else panic("these are digits")
  expect recurrence.find([0, 1, 2, 3, 4], 101).term(index) == :confirmed(1, 1)
}

test "a sum includes the term at its index, and is as confirmed as its rule" {
  expect recurrence.find([0, 1, 2, 3, 4], 10_007).sum_through(nat(100)) == :confirmed(5050, 1)
  expect recurrence.find([0, 1, 2, 3], 10_007).sum_through(nat(100)) == :unconfirmed(5050)
  expect recurrence.find([7, 7, 7], 10_007).sum_through(nat(0)) == :confirmed(7, 1)
  expect recurrence.find([], 10_007).sum_through(nat(100)) == :unconfirmed(0)
}

test "a running sum gives what adding the stepped terms gives" (seed: u64) {
  var rng = random.new(seed)
  for prime in samples.primes {
    order = rng.below(20)
    terms = samples.random_sequence(edit rng, order, prime).terms(60)
    rule = recurrence.find_unsigned(terms[..2 * order], prime)
    var sum: u64 = 0
    for at, term in terms {
      sum = plain.add(sum, term, prime)
      expect value_of(rule.sum_through(nat(at))) == sum
    }
  }
}

test "a distant sum of cubes is the square of a triangular number" {
  prime = each(samples.primes)
  cubes = recurrence.find(List.filled_by(100, n => n.pow(3)), prime)
  index = nat(11).pow(500)
  exact = index.mul(index.add(nat(1))).shr(1).pow(2)
  sum = Nat.from_u64(value_of(cubes.sum_through(index)))
  expect exact.div_rem(Nat.from_u64(prime))?.remainder == sum
}
