// Slow and obvious versions to compare the package with. They use none of its code.
import big { Nat }
import random
import u128

// The smallest primes, the usual ones, and those on each side of 2^31, 2^32 and 2^63.
pub const primes: List<u64> = [
  2, 3, 7, 998_244_353, 1_000_000_007, 2_147_483_647, 2_147_483_659, 4_294_967_291, 4_294_967_311,
  9_223_372_036_854_775_783, 9_223_372_036_854_775_837, 18_446_744_073_709_551_557,
]

// Small ones, the usual ones, and those with the most, the largest and the most repeated factors.
pub const composites: List<u64> = [
  4,
  12,
  561,
  1000,
  1_000_000_000,
  1 << 32,
  1 << 63,
  u64(3).pow(40),
  u64(6).pow(24),
  614_889_782_588_491_410,  // The first fifteen primes
  u64(4_294_967_291) * 4_294_967_291,
  u64(4_294_967_291) * 4_294_967_279,
  u64.max_value(),
]

pub fn add(a: u64, b: u64, modulus: u64) -> u64 { u64((i128(a) + b) % modulus) }

pub fn multiply(a: u64, b: u64, modulus: u64) -> u64 {
  product = u128.mul_wide(a, b)
  product.high.div_wide(product.low, modulus).1
}

fn add_product(edit sum: u64, a: u64, b: u64, modulus: u64) {
  sum = add(sum, multiply(a, b, modulus), modulus)
}

// After its first terms, a(n) = coefficients[0] a(n-1) + coefficients[1] a(n-2) + ...
pub data Sequence { first: List<u64>, coefficients: List<u64>, modulus: u64 }

// Returns the first terms, by stepping.
pub fn Sequence.terms(self, count: Size) -> List<u64> {
  var terms = copy @first.first_items(count)
  while terms.size < count {
    var next: u64 = 0
    for back, coefficient in @coefficients {
      add_product(edit next, coefficient, terms[terms.size - 1 - back], @modulus)
    }

    terms.push(next)
  }

  terms
}

pub fn Sequence.distant_term(self, index: Nat) -> u64 { @starting_at(index).terms(1)[0] }

// Skips terms that are too many to step over, by another method than the package's. Every term is a
// weighted sum of the first few, and its weights are x^index modulo the rule's polynomial.
pub fn Sequence.starting_at(self, index: Nat) -> Sequence {
  order = @coefficients.size
  var weights = List.filled_by(order, at => u64(at == 0))
  for bit in reverse 0..index.bit_length() {
    shift = Int(index.has_bit(bit))
    var square = List.filled(2 * order, u64(0))
    for i, a in weights {
      for j, b in weights { add_product(edit square[i + j + shift], a, b, @modulus) }
    }

    for at in reverse order..2 * order {
      weight = square[at]
      for back, coefficient in @coefficients {
        add_product(edit square[at - 1 - back], weight, coefficient, @modulus)
      }
    }

    weights = copy square[..order]
  }

  early = @terms(2 * order)
  var first = List.filled(order, u64(0))
  for gap in 0..order {
    for at, weight in weights {
      add_product(edit first[gap], weight, early[gap + at], @modulus)
    }
  }

  Sequence { ..self, first }
}

// Whether any rule of this order gives the terms. Each term after the first few is a linear
// equation in the coefficients, and elimination shows whether those have a solution.
pub fn has_rule_of_order(terms: [u64], order: Size, modulus: u64) -> Bool {
  var equations = List<List<u64>>()
  for at in order..terms.size { equations.push(copy terms[at - order..at + 1]) }
  for column in 0..order {
    // The pivot starts as "modulus times this coefficient is 0". Euclid's algorithm then clears
    // the column without dividing, and leaves a pivot that can be met whenever the others are.
    var pivot = List.filled(order + 1, u64(0))
    pivot[column] = modulus
    for edit equation in equations {
      while equation[column] != 0 {
        minus_times = modulus - pivot[column] / equation[column]
        pivot[column] %= equation[column]
        for i in column + 1..=order {
          add_product(edit pivot[i], equation[i], minus_times, modulus)
        }

        swap(edit pivot, edit equation)
      }
    }
  }

  equations.all(equation => equation[order] == 0)
}

// Zeros and the largest residue are favored, since they cause the odd cases.
pub fn random_residues(edit rng: random.Rng, count: Size, modulus: u64) -> List<u64> {
  List.filled_by(count, _ => match rng.below(6) {
    0 => 0
    1 => modulus - 1
    else => rng.next() % modulus
  })
}

pub fn random_sequence(edit rng: random.Rng, order: Size, modulus: u64) -> Sequence {
  first = random_residues(edit rng, order, modulus)
  Sequence { first, coefficients: random_residues(edit rng, order, modulus), modulus }
}

// Returns residues that share any number of factors with one of `composites`.
pub fn awkward_residues(edit rng: random.Rng, count: Size, modulus: u64) -> List<u64> {
  factors = [u64(2), 3, 5, 7, 11, 17, 641, 4_294_967_279, 4_294_967_291].filter(
    factor => modulus % factor == 0
  )
  most_factors = 1 << rng.below(7)
  var residues = random_residues(edit rng, count, modulus)
  for edit residue in residues {
    for _ in 0..rng.between(0, min(most_factors, modulus.bit_width())) {
      residue = multiply(residue, factors[rng.below(factors.size)], modulus)
    }
  }

  residues
}

pub fn awkward_sequence(edit rng: random.Rng, order: Size, modulus: u64) -> Sequence {
  first = awkward_residues(edit rng, order, modulus)
  Sequence { first, coefficients: awkward_residues(edit rng, order, modulus), modulus }
}
