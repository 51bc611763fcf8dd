import random
import ./extremes {
  edge_composites, edge_primes, hardest_residue, lattice_for, long_lattice_primes,
}

test "the sums of a real residue's digits stay within the bounds" (seed: u64) {
  var rng = random.new(seed)
  for modulus in edge_primes + long_lattice_primes + edge_composites {
    lattice = lattice_for(modulus)
    rows = 8 << rng.below(16)
    size = rng.between(10 * rows, 32 * rows)
    digits = digits_for(lattice, size, rows)
    residue = hardest_residue(lattice, digits, edit rng)
    expect F64(size) * extremes.largest_place(lattice, digits, residue)
      <= digits.largest_sum(lattice, size)
  }
}

test "a carried pair can always be reduced" {
  for modulus in edge_primes + long_lattice_primes + edge_composites {
    lattice = lattice_for(modulus)
    for size in [81, 128, 256] {
      digits = digits_for(lattice, size, 8)
      carried = lattice.radius() * if digits.count > 1 { digits.base.value } else { 0.0 }
      expect carried + digits.largest_sum(lattice, size) < F64(1 << reducible_bits)
    }
  }
}

test "a digit is added when only the carry is too large" {
  lattice = lattice_for(long_lattice_primes[2])
  two = Digits { count: 2, base: Base(16) }
  expect two.largest_error(lattice, 81, 8) < 0.5
  expect digits_for(lattice, 81, 8).count == 3
}

fn digit_count(modulus: u64, size: Size) -> Int {
  digits_for(lattice_for(modulus), size, size / 32).count
}

test digit_count {
  1_000_000_007, 2048                 => 1
  1_000_000_007, 1 << 20              => 2
  (1 << 61) - 1, 2048                 => 2
  18_446_744_073_709_551_557, 2048    => 2
  18_446_744_073_709_551_557, 4096    => 3
  18_446_702_126_965_312_199, 2048    => 3
  18_446_702_126_965_312_199, 1 << 30 => 29
  1000, 2048                          => 1
  1 << 32, 2048                       => 2
  u64.max_value(), 2048               => 4
  u64.max_value(), 1 << 30            => 13
}
