// How a long rule's coefficients are split, so that the transform's rounding errors can't change a
// sum. The bounds here were worked out by hand, and columns.tests tries them on real steps.
import ../arithmetic/lattice { Lattice, reducible_bits }
import ../arithmetic/vectors { Base }

pub data Digits { count: Size, base: Base }

// Returns the fewest digits that keep every sum exact, whatever the coefficients are.
pub fn digits_for(lattice: Lattice, size: Size, rows: Size) -> Digits {
  claim result.are_enough(lattice, size, rows)

  bits = (lattice.largest_number() / half_diagonal(lattice)).log2()
  for count in 1..=64 {
    digits = Digits { count, base: Base((bits / F64(count)).round().to_int_clamped(1, 64)) }
    is_reducible = digits.largest_unreduced(lattice, size) < 1.0.ldexp(reducible_bits)
    if digits.largest_error(lattice, size, rows) < 0.5 and is_reducible { return digits }
  }

  panic("digits of one bit are enough for an order of a billion, which would take years to find")
}

pub spec fn Digits.are_enough(self, lattice: Lattice, size: Size, rows: Size) -> Bool {
  @largest_error(lattice, size, rows) < 0.5
    and @largest_unreduced(lattice, size) < 1.0.ldexp(reducible_bits)
}

// The error in a product's coefficient is at most the two polynomials' Euclidean lengths times the
// relative errors of the transforms (Percival, 2003). In units of 2^-53, each level of splitting
// adds 7.3 for each polynomial, and merging adds 6.4. Spreading adds 38 for each, gathering 19, and
// scaling 10. The leaves' products add 9, and 12 for each digit.
pub fn Digits.largest_error(self, lattice: Lattice, size: Size, rows: Size) -> F64 {
  @largest_sum(lattice, size).ldexp(-53) * F64(21 * rows.trailing_zeros() + 12 * @count + 114)
}

// The most that `Lattice.reduce` is given, which is a place's sum and the carry from above it.
fn Digits.largest_unreduced(self, lattice: Lattice, size: Size) -> F64 {
  carried = if @count > 1 { lattice.radius() * @base.value } else { 0.0 }
  carried + @largest_sum(lattice, size)
}

fn Digits.largest_sum(self, lattice: Lattice, size: Size) -> F64 {
  rounding = half_diagonal(lattice)
  var largest = List.filled(@count - 1, @base.value * rounding)
  largest.push(
    lattice.largest_number() / @base.value.powi(@count - 1) + F64(min(@count - 1, 2)) * rounding
  )

  var sums = List.filled(2 * @count - 1, 0.0)
  for i, a in largest {
    for j, b in largest { sums[i + j] += F64(size) * a * b }
  }

  sums.max() else panic("there's at least one digit")
}

// The farthest that a number can be from the nearest whole number, or pair of them.
fn half_diagonal(lattice: Lattice) -> F64 {
  if lattice.is_real { 0.5 } else { lattice.stretch.hypot(1.0) / 2.0 }
}
