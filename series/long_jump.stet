// The jump that jump.stet describes, for a long rule modulo an odd prime, by Fourier transforms.
//
// The fraction is held as up to 16 blocks, each of which is halved by itself, within the
// processor's first cache (blocks.stet). Then its coefficients are recovered and reduced, once for
// each step (columns.stet). The transforms use floats, but their errors are kept below one half, so
// rounding gives each sum of products exactly.
import big { Nat }
import ../arithmetic/lattice { Lattice, reducible_bits }
import ../arithmetic/vectors { Base }
import ./blocks { Blocks, leaf_rows }
import ./columns { Columns, Digits }
import ./series { Series }

const most_chunks = 8

pub fn term(series: Series, index: Nat) -> u64 {
  require series.prime % 2 == 1
  claim result < series.prime

  size = series.order() + 1
  var rows = leaf_rows
  while 4 * rows * most_chunks < size { rows *= 2 }
  lattice = Lattice(series.prime)
  jump<most_chunks>(series, index, lattice, digits_for(lattice, size, rows), rows)
}

fn jump<chunks>(series: Series, index: Nat, lattice: Lattice, digits: Digits, rows: Size) -> u64 {
  claim result < lattice.prime

  if chunks > 3 {
    if series.order() < 4 * rows * (chunks - 1) {
      return jump<chunks - 1>(series, index, lattice, digits, rows)
    }
  }

  var columns = Columns<chunks>.new(lattice, digits, rows)
  var blocks = Blocks(columns.angles(), 4 * chunks, rows, digits.count)
  var values = columns.load(series)
  for bit in 0..index.bit_length() {
    blocks.halve_all(Int(index.has_bit(bit)), edit values, columns.stride())
    columns.reduce(edit values)
  }

  // The index is now 0, and the denominator's constant is still 1.
  columns.constant()
}

// Returns the fewest digits that keep every sum exact, whatever the coefficients are.
//
// The error in a product's coefficient is at most the two polynomials' Euclidean lengths times the
// relative errors of the transforms (Percival, 2003). In units of 2^-53, each level of splitting
// adds 7.3 for each polynomial, and merging adds 6.4. Spreading adds 38 for each, gathering 19, and
// scaling 10. The leaves' products add 9, and 12 for each digit.
fn digits_for(lattice: Lattice, size: Size, rows: Size) -> Digits {
  radius = lattice.radius()
  half_diagonal = lattice.stretch.hypot(1.0) / 2.0
  for count in 1..=64 {
    base = Base(((radius / half_diagonal).log2() / F64(count)).round().to_int_clamped(1, 64))
    var largest = List.filled(count - 1, base.value * half_diagonal)
    largest.push(radius / base.value.powi(count - 1) + F64(min(count - 1, 2)) * half_diagonal)

    var sums = List.filled(2 * count - 1, 0.0)
    for i, a in largest {
      for j, b in largest { sums[i + j] += F64(size) * a * b }
    }

    largest_sum = sums.max() else panic("there's at least one digit")
    error = largest_sum.ldexp(-53) * F64(21 * rows.trailing_zeros() + 12 * count + 114)
    carried = if count > 1 { radius * base.value } else { 0.0 }
    if error < 0.5 and carried + largest_sum < 1.0.ldexp(reducible_bits) {
      return Digits { count, base }
    }
  }

  panic("digits of one bit are enough for an order of a billion, which would take years to find")
}
