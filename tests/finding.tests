import big { Integer, Nat }
import random
import recurrence { NotPrime, find_unsigned }
import ./checks { expect_shortest_rule }
import ./plain
import ./samples

fn coefficients_modulo_101(terms: [Int]) -> List<u64> { recurrence.find(terms, 101).coefficients() }

test coefficients_modulo_101 {
  [0, 1, 1, 2, 3, 5]   => [1, 1]
  [0, 1, 4, 9, 16, 25] => [3, 98, 1]
  [1, -2, 4, -8]       => [99]
  [1, 1000, 1_000_000] => [91]
  [7, 1, 2, 4, 8, 16]  => [2, 0]
  [1, 0, 0, 0]         => [0]
  [0, 101, -202]       => []
  []                   => []
}

test "the largest and smallest terms are reduced" {
  largest_prime = u64.max_value() - 58
  expect recurrence.find([1, Int.min_value()], largest_prime).coefficients() == [(1 << 63) - 59]
  expect find_unsigned([1, u64.max_value()], largest_prime).coefficients() == [58]
}

test "exact terms can have any size and sign" {
  prime = each(samples.primes)
  ratio = Integer.from_int(-11).pow(99)
  rule = recurrence.find_big(List.filled_by(10, n => ratio.pow(n)), prime)
  expected = ratio.div_rem_floor(Nat.from_u64(prime).to_integer())?.remainder
  expect rule.order() == 1 and rule.spare_terms() == 8
  expect expected == Nat.from_u64(rule.coefficients()[0]).to_integer()
}

test "every short sequence modulo a small prime gets its shortest rule" {
  (prime, longest) = each((2, 10), (3, 6), (5, 4))
  for size in 0..=longest {
    for terms in samples.all_lists(size, prime) {
      expect_shortest_rule(find_unsigned(terms, u64(prime)), terms, u64(prime))
    }
  }
}

test "a sequence gets its shortest rule, even with one term changed" (seed: u64) {
  var rng = random.new(seed)
  for prime in samples.primes {
    order = rng.below(16)
    var terms = samples.random_sequence(edit rng, order, prime).terms(1 + rng.below(40))
    expect_shortest_rule(find_unsigned(terms, prime), terms, prime)

    at = rng.below(terms.size)
    terms[at] = plain.add(terms[at], 1, prime)
    expect_shortest_rule(find_unsigned(terms, prime), terms, prime)
  }
}

test "a hundred terms with no pattern get their shortest rule" {
  var rng = random.new(1)
  prime = each(samples.primes)
  terms = samples.random_residues(edit rng, 100, prime)
  expect_shortest_rule(find_unsigned(terms, prime), terms, prime)
}

test "a modulus that isn't prime is refused" {
  modulus = each(u64(0), 1, 4, 561, 1_000_000_000, u64.max_value())
  expect recurrence.find([1, 1, 1], modulus) fails NotPrime { .. }
  expect find_unsigned([], modulus) fails NotPrime { .. }
  expect recurrence.find_big([], modulus) fails NotPrime { .. }
}

expect "{NotPrime { modulus: 10 }}" == "the modulus 10 isn't prime"
