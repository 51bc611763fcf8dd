import big { Integer }
import random
import recurrence { ModulusTooSmall, find_modulo_unsigned }
import ./checks { expect_shortest_rule }
import ./plain
import ./samples

test "every short sequence gets its shortest rule for a small modulus" {
  (modulus, longest) = each((4, 7), (6, 5), (8, 5), (9, 4), (12, 4))
  for size in 0..=longest {
    for terms in samples.all_lists(size, modulus) {
      expect_shortest_rule(find_modulo_unsigned(terms, u64(modulus)), terms, u64(modulus))
    }
  }
}

test "terms that share factors with the modulus get their shortest rule" (seed: u64) {
  var rng = random.new(seed)
  for modulus in samples.composites {
    residues = samples.awkward_residues(edit rng, rng.below(24), modulus)
    expect_shortest_rule(find_modulo_unsigned(residues, modulus), residues, modulus)

    var terms = samples.awkward_sequence(edit rng, rng.below(12), modulus).terms(1 + rng.below(30))
    expect_shortest_rule(find_modulo_unsigned(terms, modulus), terms, modulus)

    at = rng.below(terms.size)
    terms[at] = plain.add(terms[at], samples.awkward_residues(edit rng, 1, modulus)[0], modulus)
    expect_shortest_rule(find_modulo_unsigned(terms, modulus), terms, modulus)
  }
}

test "terms that each lose a factor need a rule as long as they are" {
  halves = List.filled_by(63, at => 1 << (62 - at))
  expect recurrence.find_modulo(halves, 1 << 63).order() == 63
}

test "a prime gets the rule that `find` gives, confirmed or not" (seed: u64) {
  var rng = random.new(seed)
  for prime in samples.primes {
    terms = samples.random_sequence(edit rng, rng.below(16), prime).terms(rng.below(30))
    expected = recurrence.find_unsigned(terms, prime)
    expect "{find_modulo_unsigned(terms, prime)}" == "{expected}"
  }
}

test "the same residues give the same rule, in any of the three forms" (terms: [Int; 9]) {
  modulus = each(samples.composites)
  residues = terms.map(term => u64(i128(term).floor_mod(modulus)))
  multiple = Integer.from_int(-11).pow(99).mul(big.Nat.from_u64(modulus).to_integer())
  exact = terms.map(term => Integer.from_int(term).add(multiple))
  largest = residues.map(residue => residue + (u64.max_value() - residue) / modulus * modulus)

  expected = find_modulo_unsigned(residues, modulus).coefficients()
  expect recurrence.find_modulo(terms, modulus).coefficients() == expected
  expect find_modulo_unsigned(largest, modulus).coefficients() == expected
  expect recurrence.find_modulo_big(exact, modulus).coefficients() == expected
}

test "the moduli 0 and 1 are refused" {
  expect recurrence.find_modulo([-12, 0, 24], 0) fails ModulusTooSmall { modulus: 0 }
  expect recurrence.find_modulo([-12, 0, 24], 1) fails ModulusTooSmall { modulus: 1 }
  for modulus in [u64(0), 1] {
    expect recurrence.find_modulo([], modulus) fails ModulusTooSmall { .. }
    expect find_modulo_unsigned([], modulus) fails ModulusTooSmall { .. }
    expect recurrence.find_modulo_big([], modulus) fails ModulusTooSmall { .. }
  }
}

expect "{ModulusTooSmall { modulus: 0 }}" == "the modulus 0 is below 2"
expect "{ModulusTooSmall { modulus: 1 }}" == "the modulus 1 is below 2"
