import random
import ../arithmetic/modular
import ../arithmetic/polynomials { product_coefficient }
import ./extremes {
  edge_composites, edge_primes, hardest_residue, lattice_for, long_lattice_primes,
}

// Takes one step on a full transform, in which all of the numerator's products add up.
//
// Rounding would hide an error until it reached one half. So the products are first multiplied by a
// power of two, which makes an error of half the bound large enough to change a coefficient.
fn expect_errors_within_bound<chunks>(modulus: u64, rows: Size, edit rng: random.Rng) {
  (lattice, size) = (lattice_for(modulus), 4 * rows * chunks)
  split = digits.digits_for(lattice, size, rows)
  large = hardest_residue(lattice, split, edit rng)
  odd = if rng.below(2) == 0 { large } else { 0 }
  p = List.filled(size - 1, large)
  mirrored = List.filled_by(size, k => if k == 0 { 1 } else if k % 2 == 0 { large } else { odd })
  q = List.filled_by(size, k => if k % 2 == 0 { mirrored[k] } else { modular.negate(odd, modulus) })

  var columns = Columns<chunks>.new(lattice, split, rows)
  var transform = blocks.Blocks(columns.angles(), 4 * chunks, rows, split.count)
  var values = columns.load(extremes.series_of(p, q, modulus))
  parity = rng.below(2)
  transform.halve_all(parity, edit values, columns.stride())

  magnifier = u64(1) << (1 - split.largest_error(lattice, size, rows).frexp().1)
  for edit value in values { value = value * F64(magnifier) }

  for column in [0, rng.below(rows / 2), rows / 2 - 1] {
    columns.gather_places(column, values, lattice.is_real)
    for chunk, pairs in columns.column[0] {
      for i in 0..4 {
        k = 4 * (chunk * rows / 2 + column) + i
        top = product_coefficient(p, mirrored, 2 * k + parity, modulus)
        bottom = product_coefficient(q, mirrored, 2 * k, modulus)
        expect lattice.residue_for(pairs, i) == modular.multiply(top, magnifier, modulus)
        expect lattice.residue_for(pairs, 4 + i) == modular.multiply(bottom, magnifier, modulus)
      }
    }
  }
}

test "rounding errors are within the bound, for every count of chunks" (seed: u64) {
  var rng = random.new(seed)
  primes = if rng.below(4) == 0 { long_lattice_primes } else { edge_primes }
  for moduli in [primes, edge_composites] {
    (modulus, rows) = (moduli[rng.below(moduli.size)], 8 << rng.below(4))
    expect_errors_within_bound<3>(modulus, rows, edit rng)
    expect_errors_within_bound<4>(modulus, rows, edit rng)
    expect_errors_within_bound<5>(modulus, rows, edit rng)
    expect_errors_within_bound<6>(modulus, rows, edit rng)
    expect_errors_within_bound<7>(modulus, rows, edit rng)
    expect_errors_within_bound<8>(modulus, rows, edit rng)
  }
}

test "rounding errors are within the bound at orders up to 65,535" {
  modulus = each(
    u64(1_000_000_007),
    18_446_744_073_709_551_557,
    long_lattice_primes[2],
    1 << 32,
    u64.max_value(),
  )
  var rng = random.new(modulus)
  expect_errors_within_bound<8>(modulus, each(128, 256, 512, 1024, 2048), edit rng)
}
