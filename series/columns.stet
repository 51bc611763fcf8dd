// Passes between a long fraction's coefficients and the blocks that blocks.stet halves.
//
// The fraction is cut into r chunks, so that it's a polynomial in some power Y of x, with the
// chunks as its coefficients. Its values at the 2r roots of Y^(2r) = -1 are the blocks. The
// products' blocks then give their 2r chunks, of half the size, which are reduced and make up the
// next fraction. That's done a column at a time, which is the same row of each block or chunk.
//
// Blocks 2t and 2t + 1 are at the angles of 2t + 1 steps and its negative, where a step is a
// quarter turn divided by r. The roots are symmetric about both axes, and the powers of Y are
// counted from the middle chunk, so that one sum of cosines or sines serves four blocks, or two
// chunks. If the coefficients are real, each odd block is the conjugate of the one before it, so
// only the even ones are stored and halved.
import ../arithmetic/lattice { Lattice, Pairs }
import ../arithmetic/vectors { Base, Complex, ComplexRow }
import ./blocks
import ./digits { Digits }
import ./series { Series }

pub type Columns<chunks> {
  lattice: Lattice,
  digits: Digits,
  rows: Size,  // In a chunk, and in each digit of a block

  // Each power of each root in the first quarter turn, in the order that each direction reads them.
  powers_by_root: List<[Complex; chunks / 2]>,
  roots_by_power: List<[Complex; (chunks + 1) / 2]>,

  column: List<[Pairs; 2 * chunks]>,  // Each digit of one column's chunks
  first_row: Pairs,
}

pub fn Columns.new(lattice: Lattice, digits: Digits, rows: Size) -> Columns<chunks> {
  zero = Complex { re: 0.0, im: 0.0 }
  var powers_by_root = List.filled((chunks + 1) / 2, [zero; chunks / 2])
  var roots_by_power = List.filled(chunks + 1, [zero; (chunks + 1) / 2])
  for t in 0..(chunks + 1) / 2 {
    for power in 0..=chunks {
      roots_by_power[power][t] = blocks.root_of_unity(power * (2 * t + 1), 4 * chunks)
      if 0 < power <= chunks / 2 { powers_by_root[t][power - 1] = roots_by_power[power][t] }
    }
  }

  column = List.filled(digits.count, [Pairs.zero(); 2 * chunks])
  Columns { lattice, digits, rows, powers_by_root, roots_by_power, column, first_row: Pairs.zero() }
}

// Returns each stored block's angle, in steps.
pub fn Columns.angles(self) -> List<Int> {
  if @lattice.is_real { return List.filled_by(chunks, t => 2 * t + 1) }
  List.filled_by(2 * chunks, block => if block % 2 == 0 { block + 1 } else { -block })
}

// The spare rows after each block keep a column's rows from sharing one set of the cache.
pub fn Columns.stride(self) -> Size { @digits.count * @rows + 2 }

// Returns the constant of the numerator that was last spread over the blocks.
pub fn Columns.constant(self) -> u64 { @lattice.residue_for(@first_row, 0) }

// Returns the blocks of a series.
pub fn Columns.load(edit self, series: Series) -> List<ComplexRow> {
  var values = List.filled(@angles().size * @stride(), ComplexRow.zero())
  for column in 0..@rows / 2 {
    for chunk in 0..2 * chunks {
      @column[0][chunk] = @lattice.pairs_for(four_of_each(series, chunk * @rows / 2 + column))
    }

    @spread_alone(column, edit values)
  }

  values
}

simd fn Columns.spread_alone(edit self, column: Size, edit values: [ComplexRow]) {
  if @lattice.is_real {
    @spread(column, edit values, is_real: true)
  } else {
    @spread(column, edit values, is_real: false)
  }
}

// Returns four of the numerator's coefficients, from 4 * row on, and then the denominator's.
fn four_of_each(series: Series, row: Size) -> [u64; 8] {
  (top, bottom) = (series.numerator_row(row / 2), series.denominator_row(row / 2))
  var residues = [u64(0); 8]
  for i in 0..4 {
    (residues[i], residues[4 + i]) = (top[row % 2 * 4 + i], bottom[row % 2 * 4 + i])
  }

  residues
}

// Turns the products' blocks into the next fraction's.
pub simd fn Columns.reduce(edit self, edit values: [ComplexRow]) {
  if @lattice.is_real {
    @reduce_columns(edit values, is_real: true)
  } else {
    @reduce_columns(edit values, is_real: false)
  }
}

inline fn Columns.reduce_columns(edit self, edit values: [ComplexRow], is_real: Bool) {
  for column in 0..@rows / 2 {
    @gather_places(column, values, is_real)
    @spread(column, edit values, is_real)
  }
}

// The places are added from the highest down, by Horner's rule.
inline fn Columns.gather_places(edit self, column: Size, values: [ComplexRow], is_real: Bool) {
  var carry = 0.0
  for place in reverse 0..2 * @digits.count - 1 {
    @gather(values[place * @rows / 2 + column..], carry, is_real)
    carry = @digits.base.value
  }
}

// Finds one place of a column's chunks from its blocks, adds `carry` times what the column held,
// and reduces.
inline fn Columns.gather(edit self, values: [ComplexRow], carry: F64, is_real: Bool) {
  var sums = [ComplexRow.zero(); chunks], differences = [ComplexRow.zero(); chunks]
  for t in 0..(chunks + 1) / 2 {
    far = chunks - 1 - t
    (a, b) = load_pair(values, t, @stride(), is_real)
    (sums[t], differences[t]) = (a + b, a - b)
    if t < far {
      (c, d) = load_pair(values, far, @stride(), is_real)
      (sums[t], sums[far]) = (sums[t] + (c + d), sums[t] - (c + d))
      (differences[t], differences[far]) = (differences[t] + (c - d), differences[t] - (c - d))
    }
  }

  scale = 1.0 / F64(2 * chunks * @rows)
  middle = chunks / 2 * 2
  edit out = @column[0]
  for odd in 0..2 {
    for power in odd..@roots_by_power.size by 2 {
      roots = @roots_by_power[power]
      var cosines = ComplexRow.zero(), sines = ComplexRow.zero()
      for t in 0..(chunks + 1) / 2 {
        // A root and its mirror image have the same cosine for an even power, and the same sine for
        // an odd one.
        cosines = cosines.plus_scaled(sums[t + odd * (chunks - 1 - 2 * t)], roots[t].re)
        sines = sines.plus_scaled(differences[t + (1 - odd) * (chunks - 1 - 2 * t)], roots[t].im)
      }

      if middle + power < 2 * chunks {
        @lattice.accumulate(
          edit out[middle + power],
          carry,
          cosines - sines.times_i(),
          scale,
          is_real,
        )
      }

      if 0 < power <= middle {
        @lattice.accumulate(
          edit out[middle - power],
          carry,
          cosines + sines.times_i(),
          scale,
          is_real,
        )
      }
    }
  }
}

// Sets the blocks from a column's chunks. Those are of half the size, so they fill two columns.
inline fn Columns.spread(edit self, column: Size, edit values: [ComplexRow], is_real: Bool) {
  if column == 0 { @first_row = @column[0][0] }
  for digit in 1..@digits.count {
    split_digit(edit @column[digit - 1], edit @column[digit], @lattice, @digits.base, is_real)
  }

  middle = chunks / 2
  for part in 0..2 * @digits.count {
    digits = @column[part / 2][part % 2..][..2 * chunks - 1]
    constant = @lattice.complex(digits[2 * middle], is_real)
    var sums = [ComplexRow.zero(); chunks / 2], differences = [ComplexRow.zero(); chunks / 2]
    for i in 0..middle {
      low = @lattice.complex(digits[2 * (middle - 1 - i)], is_real)
      if middle + 1 + i < chunks {
        high = @lattice.complex(digits[2 * (middle + 1 + i)], is_real)
        (sums[i], differences[i]) = (high + low, high - low)
      } else {
        (sums[i], differences[i]) = (low.loaded(), -low)
      }
    }

    edit out = values[part * @rows / 2 + column..]
    for t, powers in @powers_by_root {
      // The odd powers' terms are summed apart from the even powers'.
      var cosines = [ComplexRow.zero(), constant.loaded()], sines = [ComplexRow.zero(); 2]
      for i in 0..middle {
        cosines[i % 2] = cosines[i % 2].plus_scaled(sums[i], powers[i].re)
        sines[i % 2] = sines[i % 2].plus_scaled(differences[i], powers[i].im)
      }

      far = chunks - 1 - t
      store_pair(edit out, t, @stride(), cosines[1] + cosines[0], sines[0] + sines[1], is_real)
      if t < far {
        store_pair(edit out, far, @stride(), cosines[1] - cosines[0], sines[0] - sines[1], is_real)
      }
    }
  }
}

// Leaves the lowest digits in `low`, and puts the rest in `high`.
inline fn split_digit(
  edit low: [Pairs],
  edit high: [Pairs],
  lattice: Lattice,
  base: Base,
  is_real: Bool,
) {
  require low.size == high.size

  for chunk in 0..low.size {
    var rest = Pairs { a: low[chunk].a, b: low[chunk].b }
    low[chunk] = lattice.take_digit(edit rest, base, is_real)
    high[chunk] = Pairs { a: rest.a, b: rest.b }
  }
}

// Returns a row of each of blocks 2t and 2t + 1.
inline fn load_pair(
  values: [ComplexRow],
  t: Size,
  stride: Size,
  is_real: Bool,
) -> (ComplexRow, ComplexRow) {
  if is_real {
    row = values[t * stride].loaded()
    return (row.loaded(), ComplexRow { re: row.re, im: -row.im }.loaded())
  }

  (values[2 * t * stride].loaded(), values[(2 * t + 1) * stride].loaded())
}

// Stores blocks 2t and 2t + 1, and fetches their next column, which the processor wouldn't foresee.
inline fn store_pair(
  edit values: [ComplexRow],
  t: Size,
  stride: Size,
  cosines: ComplexRow,
  sines: ComplexRow,
  is_real: Bool,
) {
  if is_real {
    values.prefetch(t * stride + 1)
    values[t * stride].store(ComplexRow { re: cosines.re, im: sines.re })
    return
  }

  values.prefetch(2 * t * stride + 1)
  values.prefetch((2 * t + 1) * stride + 1)
  values[2 * t * stride].store(cosines + sines.times_i())
  values[(2 * t + 1) * stride].store(cosines - sines.times_i())
}
