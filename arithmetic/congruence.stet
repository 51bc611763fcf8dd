// What the claims say about numbers modulo m, and the rules for working with them.

// The remainder from 0 to m - 1, even of a negative number.
pub spec fn residue(x: Int, m: Int) -> Int {
  opaque

  require m > 0
  claim 0 <= result < m
  claim if x >= 0 { result == x % m }

  if x % m < 0 { x % m + m } else { x % m }
}

pub spec fn congruent(x: Int, y: Int, m: Int) -> Bool { m > 0 and residue(x, m) == residue(y, m) }

// How many times m is taken from x to leave its residue.
pub spec fn quotient(x: Int, m: Int) -> Int {
  opaque

  require m > 0
  claim x == result * m + residue(x, m)

  if x % m < 0 { x / m - 1 } else { x / m }
}

pub spec fn is_prime(number: Int) -> Bool {
  number >= 2 and every divisor in 2..number { number % divisor != 0 }
}

pub proof fn own_residue(x: Int, m: Int) {
  require 0 <= x < m

  about residue(x, m)
  claim residue(x, m) == x
}

pub proof fn differ_by_multiple(x: Int, y: Int, times: Int, m: Int) {
  require m > 0, x == y + times * m
  claim congruent(x, y, m)

  gap = quotient(y, m) + times - quotient(x, m)
  prove residue(x, m) - residue(y, m) == gap * m
}

pub proof fn add_congruences(x: Int, y: Int, u: Int, v: Int, m: Int) {
  require congruent(x, y, m), congruent(u, v, m)
  claim congruent(x + u, y + v, m), congruent(x - u, y - v, m)

  (first, second) = (quotient(x, m) - quotient(y, m), quotient(u, m) - quotient(v, m))
  differ_by_multiple(x + u, y + v, first + second, m)
  differ_by_multiple(x - u, y - v, first - second, m)
}

pub proof fn scale_congruence(factor: Int, x: Int, y: Int, m: Int) {
  require congruent(x, y, m)
  claim congruent(factor * x, factor * y, m)

  differ_by_multiple(factor * x, factor * y, factor * (quotient(x, m) - quotient(y, m)), m)
}

pub proof fn multiply_congruences(x: Int, y: Int, u: Int, v: Int, m: Int) {
  require congruent(x, y, m), congruent(u, v, m)
  claim congruent(x * u, y * v, m)

  scale_congruence(u, x, y, m)
  scale_congruence(y, u, v, m)
}

pub proof fn congruent_modulo_divisor(x: Int, y: Int, m: Int, divisor: Int) {
  require congruent(x, y, m), divisor > 0, m % divisor == 0
  claim congruent(x, y, divisor)

  differ_by_multiple(x, y, (quotient(x, m) - quotient(y, m)) * (m / divisor), divisor)
}

pub proof fn subtracting_residue(a: Int, b: Int, m: Int) {
  require 0 <= a < m
  claim (a + m - residue(b, m)) % m == residue(a - b, m)
}
