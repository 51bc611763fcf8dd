import random
import ./plain_jump

// The last two have the longest lattices, so that they need more digits than others of their size.
const primes: [u64; 9] = [
  3,
  10_007,
  998_244_353,
  1_000_000_007,
  4_294_967_311,
  (1 << 61) - 1,
  18_446_744_073_709_551_557,
  131_486_759,
  18_446_702_126_965_312_199,
]

fn series_by(order: Size, prime: u64, coefficient: fn(Int) -> u64) -> Series {
  denominator = List.filled_by(order + 1, at => if at == 0 { 1 } else { coefficient(at) })
  Series { numerator: List.filled_by(order, coefficient), denominator, modulus: prime }
}

fn expect_same_as_plain(series: Series, index: u64) {
  at = Nat.from_u64(index)
  expect term(series, at) == plain_jump.term(series, at)
}

test "it agrees with the plain jump" (seed: u64, index: u16) {
  var rng = random.new(seed)
  prime = primes[rng.below(primes.size)]
  expect_same_as_plain(series_by(rng.between(1, 150), prime, _ => rng.next() % prime), index)
}

test "it agrees at each end of every size of transform" {
  size = each(64, 96, 128, 160, 192, 224, 256, 320, 512, 640, 1024, 1280, 2048)
  var rng = random.new(u64(size))
  for order in [size - 1, size] {
    prime = primes[rng.below(primes.size)]
    expect_same_as_plain(series_by(order, prime, _ => rng.next() % prime), u64(2 * order - 3))
  }
}

// Random coefficients mostly cancel, so they would hide a rounding error that's too large.
test "sums are exact when all the coefficients are the same large pair" {
  prime = each(primes)
  lattice = Lattice(prime)
  var rng = random.new(prime)
  candidates = List.filled_by(200, _ => rng.next() % prime)
  largest = candidates.max_by(residue => {
    pairs = lattice.pairs_for([residue; 8])
    pairs.a.lanes[0].hypot(pairs.b.lanes[0] * lattice.stretch)
  }) else panic("there are candidates")

  // With no odd powers, Q(-x) is Q(x), and all the products have one sign.
  expect_same_as_plain(series_by(2047, prime, at => if at % 2 == 0 { largest } else { 0 }), 4094)
}
