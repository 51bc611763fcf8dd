import random
import ./extremes
import ./integer_jump { expect_same_in_integers }

// The last two have the longest lattices, so that they need more digits than others of their size.
const primes: List<u64> = [
  3,
  10_007,
  998_244_353,
  1_000_000_007,
  4_294_967_311,
  (1 << 61) - 1,
  18_446_744_073_709_551_557,
  131_486_759,
  18_446_702_126_965_312_199,
]

const composites: List<u64> = [
  4,
  1000,
  1_000_000_000,
  1 << 32,
  (1 << 48) - 1,
  1 << 63,
  u64.max_value(),
]

fn series_by(order: Size, modulus: u64, coefficient: fn(Int) -> u64) -> Series {
  denominator = List.filled_by(order + 1, at => if at == 0 { 1 } else { coefficient(at) })
  extremes.series_of(List.filled_by(order, coefficient), denominator, modulus)
}

test "it agrees with the jump in integers" (seed: u64, index: u16) {
  moduli = each(primes, composites)
  var rng = random.new(seed)
  modulus = moduli[rng.below(moduli.size)]
  series = series_by(rng.between(1, 150), modulus, _ => rng.next() % modulus)
  expect_same_in_integers(term, series, index)
}

test "it agrees at each end of every size of transform" {
  moduli = each(primes, composites)
  size = each(64, 96, 128, 160, 192, 224, 256, 320, 512, 640, 1024, 1280, 2048)
  var rng = random.new(u64(size))
  for order in [size - 1, size] {
    modulus = moduli[rng.below(moduli.size)]
    series = series_by(order, modulus, _ => rng.next() % modulus)
    expect_same_in_integers(term, series, u64(2 * order - 3))
  }
}

// Random coefficients mostly cancel, so they would hide a rounding error that's too large.
test "sums are exact when all the coefficients are the same large pair" {
  modulus = each(primes + composites)
  lattice = extremes.lattice_for(modulus)
  var rng = random.new(modulus)
  candidates = List.filled_by(200, _ => rng.next() % modulus)
  largest = candidates.max_by(residue => {
    extremes.length(lattice, lattice.pairs_for([residue; 8]))
  }) else panic("there are candidates")

  // With no odd powers, Q(-x) is Q(x), and all the products have one sign.
  series = series_by(2047, modulus, at => if at % 2 == 0 { largest } else { 0 })
  expect_same_in_integers(term, series, 4094)
}
