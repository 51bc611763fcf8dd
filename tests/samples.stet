// Moduli and sequences to try the package on. They use none of its code.
import random
import ./plain { Sequence, multiply }

// The smallest primes, the usual ones, and those on each side of 2^31, 2^32 and 2^63.
pub const primes: List<u64> = [
  2, 3, 7, 998_244_353, 1_000_000_007, 2_147_483_647, 2_147_483_659, 4_294_967_291, 4_294_967_311,
  9_223_372_036_854_775_783, 9_223_372_036_854_775_837, 18_446_744_073_709_551_557,
]

// Small ones, the usual ones, and those with the most, the largest and the most repeated factors.
pub const composites: List<u64> = [
  4,
  12,
  561,
  1000,
  1_000_000_000,
  1 << 32,
  1 << 63,
  u64(3).pow(40),
  u64(6).pow(24),
  614_889_782_588_491_410,  // The first fifteen primes
  u64(4_294_967_291) * 4_294_967_291,
  u64(4_294_967_291) * 4_294_967_279,
  u64.max_value(),
]

// Each of `composites` has at least one of these.
const awkward_factors: List<u64> = [2, 3, 5, 7, 11, 17, 641, 4_294_967_279, 4_294_967_291]

pub const fibonacci: List<Int> = [0, 1, 1, 2, 3, 5, 8, 13]

// Returns every list of this many residues.
pub fn all_lists(size: Size, modulus: Int) -> List<List<u64>> {
  List.filled_by(modulus.pow(size), digits => {
    List.filled_by(size, place => u64(digits / modulus.pow(place) % modulus))
  })
}

// Returns one of the divisors from 2 on, of a number that's made of `composites`' factors.
pub fn random_divisor(edit rng: random.Rng, modulus: u64) -> u64 {
  var divisor = modulus
  for factor in awkward_factors {
    for _ in 0..rng.below(1 << rng.below(7)) {
      if divisor % factor == 0 and divisor > factor { divisor /= factor }
    }
  }

  divisor
}

// Zeros and the largest residue are favored, since they cause the odd cases.
pub fn random_residues(edit rng: random.Rng, count: Size, modulus: u64) -> List<u64> {
  List.filled_by(count, _ => match rng.below(6) {
    0 => 0
    1 => modulus - 1
    else => rng.next() % modulus
  })
}

pub fn random_sequence(edit rng: random.Rng, order: Size, modulus: u64) -> Sequence {
  first = random_residues(edit rng, order, modulus)
  Sequence { first, coefficients: random_residues(edit rng, order, modulus), modulus }
}

// Returns residues that share any number of factors with one of `composites`.
pub fn awkward_residues(edit rng: random.Rng, count: Size, modulus: u64) -> List<u64> {
  factors = awkward_factors.filter(factor => modulus % factor == 0)
  most_factors = 1 << rng.below(7)
  var residues = random_residues(edit rng, count, modulus)
  for edit residue in residues {
    for _ in 0..rng.between(0, min(most_factors, modulus.bit_width())) {
      residue = multiply(residue, factors[rng.below(factors.size)], modulus)
    }
  }

  residues
}

pub fn awkward_sequence(edit rng: random.Rng, order: Size, modulus: u64) -> Sequence {
  first = awkward_residues(edit rng, order, modulus)
  Sequence { first, coefficients: awkward_residues(edit rng, order, modulus), modulus }
}

// Every residue is as likely as any other, in the first terms and in the coefficients.
pub fn uniform_sequence(edit rng: random.Rng, order: Size, modulus: u64) -> Sequence {
  first = List.filled_by(order, _ => rng.next() % modulus)
  Sequence { first, coefficients: List.filled_by(order, _ => rng.next() % modulus), modulus }
}

// Returns 4,100 terms of a random rule of order 2,000. The first ones lose their small factors one
// at a time, which makes the rule slow to find.
pub fn long_awkward_terms(edit rng: random.Rng, modulus: u64) -> List<u64> {
  var sequence = uniform_sequence(edit rng, 2000, modulus)
  for at, edit term in sequence.first {
    for _ in 0..(1999 - at) / 31 { term = multiply(term, 30, modulus) }
  }

  sequence.terms(4100)
}

// Returns `order` ones, and then goes on by a(n) = a(n-1) + a(n-order) until 100 terms are spare.
pub fn lagged_terms(order: Size, modulus: u64) -> List<u64> {
  coefficients = List.filled_by(order, back => u64(back == 0) + u64(back == order - 1))
  Sequence { first: List.filled(order, u64(1)), coefficients, modulus }.terms(2 * order + 100)
}
