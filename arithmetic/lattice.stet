// Residues modulo an odd prime, held as small complex numbers.
//
// If s^2 = -d modulo the prime, then a + b s multiplies just as a + b sqrt(-d) does. Every residue
// is a + b s for some a and b of about the prime's square root. So a complex Fourier transform can
// multiply polynomials of residues, with numbers that have only half as many bits.
import ./modular { Modulus }
import ./vectors { ComplexRow, Row }

// The pairs (a, b) that stand for 0 form a lattice. Subtracting a nearby one reduces a pair.
pub type Lattice {
  pub readonly modulus: Modulus,
  root: u64,                  // s
  pub readonly stretch: F64,  // sqrt(d)
  basis: [Pair; 2],
  dual: [Pair; 2],  // The inverse of the basis, which gives a pair's coordinates in it
}

type Pair { a: F64, b: F64 }

// A row of pairs of whole numbers.
pub data Pairs { a: Row, b: Row }

pub fn Pairs.zero() -> Pairs { Pairs { a: Row.of(0.0), b: Row.of(0.0) } }

pub fn Lattice.new(prime: Modulus) -> Lattice {
  require prime % 2 == 1

  var d: u64 = 1
  while not modular.is_square(prime - d, prime) { d += 1 }
  root = modular.square_root(prime - d, prime)
  [u, v] = short_basis(prime, root, F64(d))

  // That's the determinant, apart from its sign.
  area = F64(prime).copysign(u.a * v.b - u.b * v.a)
  dual = [Pair { a: v.b / area, b: -v.a / area }, Pair { a: -u.b / area, b: u.a / area }]
  Lattice { modulus: prime, root, stretch: F64(d).sqrt(), basis: [u, v], dual }
}

// Shortens each of two vectors by the other until neither gains, by Lagrange's method. The floats
// only choose the steps, which are exact.
fn short_basis(prime: Modulus, root: u64, d: F64) -> [Pair; 2] {
  var long = (i128(prime), i128(0)), short = (-i128(root), i128(1))
  loop {
    u = Pair { a: F64(short.0), b: F64(short.1) }
    v = Pair { a: F64(long.0), b: F64(long.1) }
    if v.dot(v, d) < u.dot(u, d) {
      swap(edit long, edit short)
      continue
    }

    // A rounding error could turn a tie at 0.5 into an endless loop.
    ratio = v.dot(u, d) / u.dot(u, d)
    if ratio.abs() < 0.501 { return [u, v] }

    times = ratio.round().to_int() else panic("no vector is shorter than the prime's square root")
    long = (long.0 - short.0 * times, long.1 - short.1 * times)
  }
}

fn Pair.dot(self, other: Pair, d: F64) -> F64 { @a * other.a + d * @b * other.b }

// The most that the absolute value of a reduced a + b sqrt(-d) can be. The last term covers the
// rounding in `reduce`, which can pick the second nearest point when it's almost a tie.
pub fn Lattice.radius(self) -> F64 {
  [u, v] = @basis
  d = @stretch * @stretch
  (u.dot(u, d) + v.dot(v, d) + 2.0 * u.dot(v, d).abs()).sqrt() / 2.0 + 2.0 * @stretch
}

// `reduce` is exact up to this absolute value.
pub const reducible_bits = 50

pub inline fn Lattice.reduce(self, pairs: Pairs) -> Pairs {
  [u, v] = @basis
  along_u = (pairs.a * @dual[0].a).plus(pairs.b, Row.of(@dual[0].b)).rounded()
  along_v = (pairs.a * @dual[1].a).plus(pairs.b, Row.of(@dual[1].b)).rounded()
  Pairs {
    a: pairs.a.minus(along_u, Row.of(u.a)).minus(along_v, Row.of(v.a)),
    b: pairs.b.minus(along_u, Row.of(u.b)).minus(along_v, Row.of(v.b)),
  }
}

pub inline fn Lattice.complex(self, pairs: Pairs) -> ComplexRow {
  ComplexRow { re: pairs.a, im: pairs.b * @stretch }.loaded()
}

// Multiplies the pairs by `carry`, adds the pairs that are nearest to sums * scale, and reduces.
pub inline fn Lattice.accumulate(
  self,
  edit pairs: Pairs,
  carry: F64,
  sums: ComplexRow,
  scale: F64,
) {
  pairs = @reduce(Pairs {
    a: sums.re.scaled_to_whole(scale).plus(pairs.a, Row.of(carry)),
    b: sums.im.scaled_to_whole(scale / @stretch).plus(pairs.b, Row.of(carry)),
  })
}

pub simd fn Lattice.pairs_for(self, residues: [u64; vectors.lanes]) -> Pairs {
  var pairs = Pairs.zero()
  for byte in reverse 0..8 {
    digits = Row.by(lane => F64(u8.wrap(residues[lane] >> (8 * byte))))
    pairs = @reduce(Pairs { a: pairs.a * 256.0 + digits, b: pairs.b * 256.0 })
  }

  pairs
}

pub fn Lattice.residue_for(self, pairs: Pairs, lane: Size) -> u64 {
  a = pairs.a.lanes[lane].to_int() else panic("a reduced pair is small")
  b = pairs.b.lanes[lane].to_int() else panic("a reduced pair is small")
  u64((i128(b) * @root + a).floor_mod(@modulus))
}
