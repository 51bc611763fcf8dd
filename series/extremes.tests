// Inputs at the limits of the jumps that use floats.
import random
import ../arithmetic/lattice { Lattice, Pairs }
import ../arithmetic/primes
import ../arithmetic/vectors { Row }
import ./digits { Digits }
import ./series { Series }

// The smallest and the largest prime of each width, from 3 on.
pub const edge_primes: List<u64> = find_edge_primes()

// These have d = 83, 97 and 79. The last is a square plus 79, which makes its pairs the longest.
pub const long_lattice_primes: List<u64> = [
  131_486_759, 18_446_702_126_965_312_199, 17_828_267_727_809_155_679,
]

fn find_edge_primes() -> List<u64> {
  var found = List<u64>()
  for bits in 2..=64 {
    var low = (u64(1) << (bits - 1)) + 1, high = u64.max_value() >> (64 - bits)
    while not primes.is_prime(low) { low += 2 }
    while not primes.is_prime(high) { high -= 2 }
    found.extend([low, high])
  }

  found
}

// Returns a number from -limit to limit, which is usually close to one of them.
pub fn up_to(limit: Int, edit rng: random.Rng) -> Int {
  gap = rng.below(if rng.below(4) == 0 { limit + 1 } else { min(limit + 1, 16) })
  if rng.below(2) == 0 { limit - gap } else { gap - limit }
}

// Returns a series that fills one row, with residues near 0, half the prime and the prime.
pub fn one_row_series(prime: u64, edit rng: random.Rng) -> Series {
  numerator = List.filled_by(7, _ => edge_residue(prime, edit rng))
  denominator = List.filled_by(8, at => if at == 0 { 1 } else { edge_residue(prime, edit rng) })
  Series { numerator, denominator, modulus: prime }
}

fn edge_residue(prime: u64, edit rng: random.Rng) -> u64 {
  half = Int(prime / 2)
  u64((i128(rng.below(2) * half) + up_to(half, edit rng)).floor_mod(prime))
}

pub fn whole(value: F64) -> i128 {
  expect value == value.floor()
  value.to_int() else panic("it's far too large")
}

// Returns the most that the products of a residue's digits can add up to in one place.
pub fn largest_place(lattice: Lattice, digits: Digits, residue: u64) -> F64 {
  var pairs = lattice.pairs_for([residue; 8]), lengths = List<F64>()
  for _ in 1..digits.count {
    (a, b) = (pairs.a.take_digit(digits.base), pairs.b.take_digit(digits.base))
    lengths.push(a.lanes[0].hypot(b.lanes[0] * lattice.stretch))
  }

  lengths.push(pairs.a.lanes[0].hypot(pairs.b.lanes[0] * lattice.stretch))
  var places = List.filled(2 * digits.count - 1, 0.0)
  for i, x in lengths {
    for j, y in lengths { places[i + j] += x * y }
  }

  places.max() else panic("there's at least one digit")
}

// Returns a residue whose pair is long, and whose lower digits are just under half their base.
pub fn hardest_residue(lattice: Lattice, digits: Digits, edit rng: random.Rng) -> u64 {
  large = Row.of(digits.base.value / 2.0 - 1.0)
  candidates = List.filled_by(50, _ => {
    Pairs { a, b } = lattice.pairs_for([rng.next(); 8])
    var parts = [a, b]
    for edit part in parts {
      for _ in 1..digits.count { _ = part.take_digit(digits.base) }
      for _ in 1..digits.count { part = part * digits.base.value + large }
    }

    lattice.residue_for(Pairs { a: parts[0], b: parts[1] }, 0)
  })

  candidates.max_by(residue => largest_place(lattice, digits, residue)) else panic("there are some")
}
