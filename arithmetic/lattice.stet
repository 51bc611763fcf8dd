// Residues, held as pairs of small numbers.
//
// If s^2 = -d modulo an odd prime, then a + b s multiplies just as a + b sqrt(-d) does. Every
// residue is a + b s for some a and b of about the prime's square root. So a complex Fourier
// transform can multiply polynomials of residues, with numbers that have only half as many bits.
//
// Another modulus may have no such s for any small d. There s is about the modulus's square root,
// and the transform is given the real number a + b s, which takes twice as many digits.
import ./modular { Modulus }
import ./vectors { Base, ComplexRow, Row }

// The pairs (a, b) that stand for 0 form a lattice. Subtracting a nearby one reduces a pair.
pub type Lattice {
  pub readonly modulus: Modulus,
  pub readonly is_real: Bool,
  root: u64,                  // s
  pub readonly stretch: F64,  // sqrt(d), or 1 for real numbers
  basis: [Pair; 2],
  dual: [Pair; 2],  // The inverse of the basis, which gives a pair's coordinates in it
}

type Pair { a: F64, b: F64 }

// A row of pairs of whole numbers.
pub data Pairs { a: Row, b: Row }

pub fn Pairs.zero() -> Pairs { Pairs { a: Row.of(0.0), b: Row.of(0.0) } }

pub fn Lattice.new(modulus: Modulus, is_prime: Bool) -> Lattice {
  claim result.modulus == modulus

  if is_prime { complex_lattice(modulus) } else { real_lattice(modulus) }
}

fn complex_lattice(prime: Modulus) -> Lattice {
  require prime % 2 == 1

  var d: u64 = 1
  while not modular.is_square(prime - d, prime) { d += 1 }
  root = modular.square_root(prime - d, prime)
  basis = short_basis(prime, root, F64(d))
  dual = dual_of(basis, prime)
  Lattice { modulus: prime, is_real: false, root, stretch: F64(d).sqrt(), basis, dual }
}

// As real numbers, the two vectors are 0 and the modulus. So a reduced pair is within about half
// the modulus of 0.
fn real_lattice(modulus: Modulus) -> Lattice {
  root = modulus.isqrt()
  basis = [Pair { a: -F64(root), b: 1.0 }, Pair { a: F64(modulus % root), b: F64(modulus / root) }]
  Lattice { modulus, is_real: true, root, stretch: 1.0, basis, dual: dual_of(basis, modulus) }
}

fn dual_of(basis: [Pair; 2], modulus: Modulus) -> [Pair; 2] {
  [u, v] = basis

  // That's the determinant, apart from its sign.
  area = F64(modulus).copysign(u.a * v.b - u.b * v.a)
  [Pair { a: v.b / area, b: -v.a / area }, Pair { a: -u.b / area, b: u.a / area }]
}

// Shortens each of two vectors by the other until neither gains, by Lagrange's method. The floats
// only choose the steps, which are exact.
fn short_basis(prime: Modulus, root: u64, d: F64) -> [Pair; 2] {
  var long = (i128(prime), i128(0)), short = (-i128(root), i128(1))
  loop {
    u = Pair { a: F64(short.0), b: F64(short.1) }
    v = Pair { a: F64(long.0), b: F64(long.1) }
    if v.dot(v, d) < u.dot(u, d) {
      swap(edit long, edit short)
      continue
    }

    // A rounding error could turn a tie at 0.5 into an endless loop.
    ratio = v.dot(u, d) / u.dot(u, d)
    if ratio.abs() < 0.501 { return [u, v] }

    times = ratio.round().to_int() else panic("no vector is shorter than the prime's square root")
    long = (long.0 - short.0 * times, long.1 - short.1 * times)
  }
}

fn Pair.dot(self, other: Pair, d: F64) -> F64 { @a * other.a + d * @b * other.b }

// The most that the absolute value of a reduced a + b sqrt(-d) can be. The last term covers the
// rounding in `reduce`, which can pick the second nearest point when it's almost a tie.
pub fn Lattice.radius(self) -> F64 {
  [u, v] = @basis
  d = @stretch * @stretch
  (u.dot(u, d) + v.dot(v, d) + 2.0 * u.dot(v, d).abs()).sqrt() / 2.0 + 2.0 * @stretch
}

// The most that the absolute value of a reduced pair can be, as the transform is given it.
pub fn Lattice.largest_number(self) -> F64 {
  if @is_real { F64(@modulus) / 2.0 + 2.0 * F64(@root) } else { @radius() }
}

// `reduce` is exact up to this absolute value.
pub const reducible_bits = 50

pub inline fn Lattice.reduce(self, pairs: Pairs) -> Pairs {
  [u, v] = @basis
  along_u = (pairs.a * @dual[0].a).plus(pairs.b, Row.of(@dual[0].b)).rounded()
  along_v = (pairs.a * @dual[1].a).plus(pairs.b, Row.of(@dual[1].b)).rounded()
  Pairs {
    a: pairs.a.minus(along_u, Row.of(u.a)).minus(along_v, Row.of(v.a)),
    b: pairs.b.minus(along_u, Row.of(u.b)).minus(along_v, Row.of(v.b)),
  }
}

// The next three functions are passed `is_real` as a constant, so that no inner loop tests it.
pub inline fn Lattice.complex(self, pairs: Pairs, is_real: Bool) -> ComplexRow {
  if is_real {
    ComplexRow { re: pairs.a.plus(pairs.b, Row.of(F64(@root))), im: Row.of(0.0) }.loaded()
  } else {
    ComplexRow { re: pairs.a, im: pairs.b * @stretch }.loaded()
  }
}

// Removes the low digit of the number that each pair stands for, and returns it.
pub inline fn Lattice.take_digit(self, edit pairs: Pairs, base: Base, is_real: Bool) -> Pairs {
  b = pairs.b.take_digit(base)
  if is_real {
    pairs.a = pairs.a.plus(b, Row.of(F64(@root)))
    Pairs { a: pairs.a.take_digit(base), b: Row.of(0.0) }
  } else {
    Pairs { a: pairs.a.take_digit(base), b }
  }
}

// Multiplies the pairs by `carry`, adds the pairs that are nearest to sums * scale, and reduces.
pub inline fn Lattice.accumulate(
  self,
  edit pairs: Pairs,
  carry: F64,
  sums: ComplexRow,
  scale: F64,
  is_real: Bool,
) {
  pairs = @reduce(Pairs {
    a: sums.re.scaled_to_whole(scale).plus(pairs.a, Row.of(carry)),
    b: if is_real {
      pairs.b * carry
    } else {
      sums.im.scaled_to_whole(scale / @stretch).plus(pairs.b, Row.of(carry))
    },
  })
}

pub simd fn Lattice.pairs_for(self, residues: [u64; vectors.lanes]) -> Pairs {
  var pairs = Pairs.zero()
  for byte in reverse 0..8 {
    digits = Row.by(lane => F64(u8.wrap(residues[lane] >> (8 * byte))))
    pairs = @reduce(Pairs { a: pairs.a * 256.0 + digits, b: pairs.b * 256.0 })
  }

  pairs
}

pub fn Lattice.residue_for(self, pairs: Pairs, lane: Size) -> u64 {
  a = pairs.a.lanes[lane].to_int() else panic("a reduced pair is small")
  b = pairs.b.lanes[lane].to_int() else panic("a reduced pair is small")
  u64((i128(b) * @root + a).floor_mod(@modulus))
}
