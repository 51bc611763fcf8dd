import random
import ./reeds_sloane

test "the first terms come by long division" {
  fibonacci = Series { numerator: [0, 1], denominator: [1, 9, 9], modulus: 10, is_prime: false }
  expect fibonacci.first_terms(0) == []
  expect fibonacci.first_terms(1) == [0]
  expect fibonacci.first_terms(10) == [0, 1, 1, 2, 3, 5, 8, 3, 1, 4]
}

test "a series gives back the terms that it was found from" (seed: u64) {
  var rng = random.new(seed)
  for modulus in [u64(2), 8, 1000, (1 << 32) - 1, 1 << 32, 1 << 63, u64.max_value()] {
    terms = List.filled_by(rng.below(40), _ => (rng.next() <<% rng.below(64)) % modulus)
    expect reeds_sloane.shortest_series(terms, modulus).first_terms(terms.size) == terms
  }
}
