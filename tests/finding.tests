// Which rule the six calls find for some terms, and which moduli they refuse.
import big { Integer, Nat }
import random
import recurrence { ModulusTooSmall, NotPrime, find_modulo, find_modulo_unsigned, find_unsigned }
import ./checks { expect_shortest_rule }
import ./plain
import ./samples { fibonacci }

fn coefficients_modulo_101(terms: [Int]) -> List<u64> { recurrence.find(terms, 101).coefficients() }

test coefficients_modulo_101 {
  [0, 1, 1, 2, 3, 5]   => [1, 1]
  [0, 1, 4, 9, 16, 25] => [3, 98, 1]
  [1, -2, 4, -8]       => [99]
  [1, 1000, 1_000_000] => [91]
  [7, 1, 2, 4, 8, 16]  => [2, 0]
  [1, 0, 0, 0]         => [0]
  [0, 101, -202]       => []
  []                   => []
}

test "every short sequence modulo a small prime gets its shortest rule" {
  (prime, longest) = each((2, 10), (3, 6), (5, 4))
  for size in 0..=longest {
    for terms in samples.all_lists(size, prime) {
      expect_shortest_rule(find_unsigned(terms, u64(prime)), terms, u64(prime))
    }
  }
}

test "every short sequence gets its shortest rule for a small modulus" {
  (modulus, longest) = each((4, 7), (6, 5), (8, 5), (9, 4), (12, 4))
  for size in 0..=longest {
    for terms in samples.all_lists(size, modulus) {
      expect_shortest_rule(find_modulo_unsigned(terms, u64(modulus)), terms, u64(modulus))
    }
  }
}

test "a sequence gets its shortest rule, even with one term changed" (seed: u64) {
  var rng = random.new(seed)
  for prime in samples.primes {
    order = rng.below(16)
    var terms = samples.random_sequence(edit rng, order, prime).terms(1 + rng.below(40))
    expect_shortest_rule(find_unsigned(terms, prime), terms, prime)

    at = rng.below(terms.size)
    terms[at] = plain.add(terms[at], 1, prime)
    expect_shortest_rule(find_unsigned(terms, prime), terms, prime)
  }
}

test "terms that share factors with the modulus get their shortest rule" (seed: u64) {
  var rng = random.new(seed)
  for modulus in samples.composites {
    residues = samples.awkward_residues(edit rng, rng.below(24), modulus)
    expect_shortest_rule(find_modulo_unsigned(residues, modulus), residues, modulus)

    var terms = samples.awkward_sequence(edit rng, rng.below(12), modulus).terms(1 + rng.below(30))
    expect_shortest_rule(find_modulo_unsigned(terms, modulus), terms, modulus)

    at = rng.below(terms.size)
    terms[at] = plain.add(terms[at], samples.awkward_residues(edit rng, 1, modulus)[0], modulus)
    expect_shortest_rule(find_modulo_unsigned(terms, modulus), terms, modulus)
  }
}

test "a hundred terms with no pattern get their shortest rule" {
  var rng = random.new(1)
  prime = each(samples.primes)
  terms = samples.random_residues(edit rng, 100, prime)
  expect_shortest_rule(find_unsigned(terms, prime), terms, prime)
}

test "terms that each lose a factor need a rule as long as they are" {
  halves = List.filled_by(63, at => 1 << (62 - at))
  expect find_modulo(halves, 1 << 63).order() == 63
}

test "a prime gets the rule that `find` gives, confirmed or not" (seed: u64) {
  var rng = random.new(seed)
  for prime in samples.primes {
    terms = samples.random_sequence(edit rng, rng.below(16), prime).terms(rng.below(30))
    expected = find_unsigned(terms, prime)
    expect "{find_modulo_unsigned(terms, prime)}" == "{expected}"
  }
}

test "the same residues give the same rule, in any of the three forms" (terms: [Int; 9]) {
  modulus = each(samples.composites)
  residues = terms.map(term => u64(i128(term).floor_mod(modulus)))
  multiple = Integer.from_int(-11).pow(99).mul(big.Nat.from_u64(modulus).to_integer())
  exact = terms.map(term => Integer.from_int(term).add(multiple))
  largest = residues.map(residue => residue + (u64.max_value() - residue) / modulus * modulus)

  expected = find_modulo_unsigned(residues, modulus).coefficients()
  expect find_modulo(terms, modulus).coefficients() == expected
  expect find_modulo_unsigned(largest, modulus).coefficients() == expected
  expect recurrence.find_modulo_big(exact, modulus).coefficients() == expected
}

test "the largest and smallest terms are reduced" {
  largest_prime = u64.max_value() - 58
  expect recurrence.find([1, Int.min_value()], largest_prime).coefficients() == [(1 << 63) - 59]
  expect find_unsigned([1, u64.max_value()], largest_prime).coefficients() == [58]
}

test "exact terms can have any size and sign" {
  prime = each(samples.primes)
  ratio = Integer.from_int(-11).pow(99)
  rule = recurrence.find_big(List.filled_by(10, n => ratio.pow(n)), prime)
  expected = ratio.div_rem_floor(Nat.from_u64(prime).to_integer())?.remainder
  expect rule.order() == 1 and rule.spare_terms() == 8
  expect expected == Nat.from_u64(rule.coefficients()[0]).to_integer()
}

test "a modulus that isn't prime is refused" {
  modulus = each(u64(0), 1, 4, 561, 1_000_000_000, u64.max_value())
  expect recurrence.find([1, 1, 1], modulus) fails NotPrime { .. }
  expect find_unsigned([], modulus) fails NotPrime { .. }
  expect recurrence.find_big([], modulus) fails NotPrime { .. }
}

expect recurrence.find(fibonacci, 1000) fails NotPrime { modulus: 1000 }

test "the moduli 0 and 1 are refused" {
  expect find_modulo([-12, 0, 24], 0) fails ModulusTooSmall { modulus: 0 }
  expect find_modulo([-12, 0, 24], 1) fails ModulusTooSmall { modulus: 1 }
  for modulus in [u64(0), 1] {
    expect find_modulo([], modulus) fails ModulusTooSmall { .. }
    expect find_modulo_unsigned([], modulus) fails ModulusTooSmall { .. }
    expect recurrence.find_modulo_big([], modulus) fails ModulusTooSmall { .. }
  }
}
