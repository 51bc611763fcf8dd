// Inputs at the limits of the jumps that use floats.
import random
import ../arithmetic/lattice { Lattice, Pairs }
import ../arithmetic/primes
import ../arithmetic/vectors { Row }
import ./digits { Digits }
import ./series { Series }

// The smallest and the largest prime of each width, from 3 on.
pub const edge_primes: List<u64> = find_edge_primes()

// The smallest and the largest number of each width from 4 on, apart from those that are prime, and
// the first modulus that the wide jump takes.
pub const edge_composites: List<u64> = find_edge_composites()

// These have d = 83, 97 and 79. The last is a square plus 79, which makes its pairs the longest.
pub const long_lattice_primes: List<u64> = [
  131_486_759, 18_446_702_126_965_312_199, 17_828_267_727_809_155_679,
]

fn find_edge_primes() -> List<u64> {
  var found = List<u64>()
  for bits in 2..=64 {
    var low = (u64(1) << (bits - 1)) + 1, high = u64.max_value() >> (64 - bits)
    while not primes.is_prime(low) { low += 2 }
    while not primes.is_prime(high) { high -= 2 }
    found.extend([low, high])
  }

  found
}

fn find_edge_composites() -> List<u64> {
  var found: List<u64> = [(1 << 32) + 1]
  for bits in 3..=64 {
    found.extend([u64(1) << (bits - 1), u64.max_value() >> (64 - bits)])
  }

  found.filter(number => not primes.is_prime(number))
}

pub fn series_of(take numerator: List<u64>, take denominator: List<u64>, modulus: u64) -> Series {
  Series { numerator, denominator, modulus, is_prime: primes.is_prime(modulus) }
}

pub fn lattice_for(modulus: u64) -> Lattice { Lattice(modulus, primes.is_prime(modulus)) }

// Returns a number from -limit to limit, which is usually close to one of them.
pub fn up_to(limit: Int, edit rng: random.Rng) -> Int {
  widest_gap = if rng.below(4) == 0 { limit } else { min(limit, 15) }
  gap = Int(rng.next() % (u64(widest_gap) + 1))
  if rng.below(2) == 0 { limit - gap } else { gap - limit }
}

// Returns a series that fills one row, with residues near 0, half the modulus and the modulus.
pub fn one_row_series(modulus: u64, edit rng: random.Rng) -> Series {
  numerator = List.filled_by(7, _ => edge_residue(modulus, edit rng))
  denominator = List.filled_by(8, at => if at == 0 { 1 } else { edge_residue(modulus, edit rng) })
  series_of(numerator, denominator, modulus)
}

fn edge_residue(modulus: u64, edit rng: random.Rng) -> u64 {
  half = Int(modulus / 2)
  u64((i128(rng.below(2) * half) + up_to(half, edit rng)).floor_mod(modulus))
}

pub fn whole(value: F64) -> i128 {
  expect value == value.floor()
  value.to_int() else panic("it's far too large")
}

// Returns the absolute value of the number that the transform is given for the first pair.
pub fn length(lattice: Lattice, pairs: Pairs) -> F64 {
  number = lattice.complex(pairs, lattice.is_real)
  number.re.lanes[0].hypot(number.im.lanes[0])
}

// Returns the most that the products of a residue's digits can add up to in one place.
pub fn largest_place(lattice: Lattice, digits: Digits, residue: u64) -> F64 {
  var pairs = lattice.pairs_for([residue; 8]), lengths = List<F64>()
  for _ in 1..digits.count {
    lengths.push(length(lattice, lattice.take_digit(edit pairs, digits.base, lattice.is_real)))
  }

  lengths.push(length(lattice, pairs))
  var places = List.filled(2 * digits.count - 1, 0.0)
  for i, x in lengths {
    for j, y in lengths { places[i + j] += x * y }
  }

  places.max() else panic("there's at least one digit")
}

// Returns a residue whose pair is long, and whose lower digits are just under half their base.
pub fn hardest_residue(lattice: Lattice, digits: Digits, edit rng: random.Rng) -> u64 {
  if lattice.is_real { return hardest_real_residue(lattice.modulus, digits) }

  large = Row.of(digits.base.value / 2.0 - 1.0)
  candidates = List.filled_by(50, _ => {
    Pairs { a, b } = lattice.pairs_for([rng.next(); 8])
    var parts = [a, b]
    for edit part in parts {
      for _ in 1..digits.count { _ = part.take_digit(digits.base) }
      for _ in 1..digits.count { part = part * digits.base.value + large }
    }

    lattice.residue_for(Pairs { a: parts[0], b: parts[1] }, 0)
  })

  candidates.max_by(residue => largest_place(lattice, digits, residue)) else panic("there are some")
}

fn hardest_real_residue(modulus: u64, digits: Digits) -> u64 {
  var low: i128 = 0, unit: i128 = 1
  for _ in 1..digits.count {
    base = whole(digits.base.value)
    (low, unit) = (low * base + base / 2 - 1, unit * base)
  }

  u64((i128(modulus - 1) / 2 - low) / unit * unit + low)
}
