// The jump that jump.stet describes, for a long rule and a modulus above 2, by Fourier transforms.
//
// The fraction is held as up to 16 blocks, each of which is halved by itself, within the
// processor's first cache (blocks.stet). Then its coefficients are recovered and reduced, once for
// each step (columns.stet). The transforms use floats, but their errors are kept below one half, so
// rounding gives each sum of products exactly.
import big { Nat }
import ../arithmetic/lattice { Lattice }
import ./blocks { Blocks, leaf_rows }
import ./columns { Columns }
import ./digits { Digits, digits_for }
import ./series { Series }

const most_chunks = 8

pub fn term(series: Series, index: Nat) -> u64 {
  require series.modulus > 2
  claim result < series.modulus

  size = series.order() + 1
  var rows = leaf_rows
  while 4 * rows * most_chunks < size { rows *= 2 }
  lattice = Lattice(series.modulus, series.is_prime)
  jump<most_chunks>(series, index, lattice, digits_for(lattice, size, rows), rows)
}

fn jump<chunks>(series: Series, index: Nat, lattice: Lattice, digits: Digits, rows: Size) -> u64 {
  proved require series.order() < 4 * rows * chunks
  proved require digits.are_enough(lattice, series.order() + 1, rows)
  claim result < lattice.modulus

  if chunks > 3 {
    if series.order() < 4 * rows * (chunks - 1) {
      return jump<chunks - 1>(series, index, lattice, digits, rows)
    }
  }

  var columns = Columns<chunks>.new(lattice, digits, rows)
  var blocks = Blocks(columns.angles(), 4 * chunks, rows, digits.count)
  var values = columns.load(series)
  for bit in 0..index.bit_length() {
    blocks.halve_all(Int(index.has_bit(bit)), edit values, columns.stride())
    columns.reduce(edit values)
  }

  // The index is now 0, and the denominator's constant is still 1.
  columns.constant()
}
