import ./primes

// Most of these have d = 1, 2, 3 or 5, and the last two have 83 and 97.
const odd_primes: List<u64> = [
  3,
  7,
  10_007,
  998_244_353,
  1_000_000_007,
  (1 << 61) - 1,
  0xffff_ffff_0000_0001,
  18_446_744_073_709_551_557,
  131_486_759,
  18_446_702_126_965_312_199,
]

// A square has the straightest basis, and two below a square has the most slanted.
const composites: List<u64> = [
  4,
  6,
  14,
  1000,
  1_000_000_000,
  (1 << 32) - 2,
  1 << 32,
  1 << 63,
  u64.max_value() - 1,
  u64.max_value(),
]

fn expect_reduced(lattice: Lattice, pairs: Pairs, lane: Size, residue: u64) {
  expect lattice.residue_for(pairs, lane) == residue
  expect pairs.a.lanes[lane].hypot(pairs.b.lanes[lane] * lattice.stretch) <= lattice.radius()

  number = lattice.complex(pairs, lattice.is_real)
  expect number.re.lanes[lane].hypot(number.im.lanes[lane]) <= lattice.largest_number()
}

fn expect_round_trip(numbers: [u64; 8], modulus: u64) {
  lattice = Lattice(modulus, primes.is_prime(modulus))
  pairs = lattice.pairs_for(numbers)
  for lane, number in numbers { expect_reduced(lattice, pairs, lane, number % modulus) }
}

test "a residue becomes a small pair, and comes back" (numbers: [u64; 8]) {
  for modulus in odd_primes + composites { expect_round_trip(numbers, modulus) }
}

test "every odd prime has a lattice" (start: u64, numbers: [u64; 8]) {
  var prime = max(start, 3)
  while not primes.is_prime(prime) { prime -= 1 }
  expect_round_trip(numbers, prime)
}

test "so has every other modulus" (modulus: u64, numbers: [u64; 8]) {
  expect_round_trip(numbers, max(modulus, 3))
}

test "the largest pairs are reduced exactly" (a: i32, b: i32) {
  for modulus in odd_primes + composites {
    lattice = Lattice(modulus, primes.is_prime(modulus))
    most = 1.0.ldexp(reducible_bits) / 2.0.sqrt()
    pairs = Pairs {
      a: Row.of((most - F64(a).abs()).floor().copysign(F64(a))),
      b: Row.of((most / lattice.stretch - F64(b).abs()).floor().copysign(F64(b))),
    }

    expect_reduced(lattice, lattice.reduce(pairs), 0, lattice.residue_for(pairs, 0))
  }
}

test "the root's square is -d, so that pairs multiply as complex numbers do" {
  prime = each(odd_primes)
  lattice = Lattice(prime, is_prime: true)
  d = (lattice.stretch * lattice.stretch).round().to_int() else panic("d is small")
  expect modular.multiply(lattice.root, lattice.root, prime) == prime - u64(d)
}
