// The jump that jump.stet describes, for a long rule modulo an odd prime, by Fourier transforms.
//
// The fraction is cut into r chunks, so that it's a polynomial in some power Y of x, with the
// chunks as its coefficients. Its values at the 2r roots of Y^(2r) = -1 are the blocks, each of
// which is halved by itself, within the processor's first cache. The products' blocks then give
// their 2r chunks, of half the size, which are reduced and make up the next fraction.
//
// Passing between chunks and blocks works on a column at a time: the same row of each of them. The
// powers of Y are counted from the middle chunk, which pairs each chunk with its opposite.
import big { Nat }
import ../arithmetic/lattice { Lattice, Pairs, reducible_bits }
import ../arithmetic/vectors { Base, Complex, ComplexRow, Row }
import ./blocks { Blocks, leaf_rows }
import ./series { Series }

const most_chunks = 8

// How the coefficients are split, so that the transform's rounding errors can't change a sum.
type Digits { count: Size, base: Base }

type Transform<chunks> {
  lattice: Lattice,
  digits: Digits,
  rows: Size,  // In a chunk, and in each digit of a block
  spreading: [[Complex; chunks / 2]; chunks],
  gathering: [[Complex; chunks]; chunks + 1],
  values: List<ComplexRow>,
  column: List<[ComplexRow; 2 * chunks]>,  // Scratch space for each place or digit of a column
}

pub fn term(series: Series, index: Nat) -> u64 {
  require series.prime % 2 == 1

  size = series.order() + 1
  var rows = leaf_rows
  while 4 * rows * most_chunks < size { rows *= 2 }
  lattice = Lattice(series.prime)
  jump<most_chunks>(series, index, lattice, digits_for(lattice, size, rows), rows)
}

fn jump<chunks>(series: Series, index: Nat, lattice: Lattice, digits: Digits, rows: Size) -> u64 {
  if chunks > 2 {
    if series.order() < 4 * rows * (chunks - 1) {
      return jump<chunks - 1>(series, index, lattice, digits, rows)
    }
  }

  angles = List.filled_by(2 * chunks, block => if block % 2 == 0 { block + 1 } else { -block })
  var blocks = Blocks(angles, 4 * chunks, rows, digits.count)
  var transform = Transform<chunks>.new(lattice, digits, rows)
  var first_row = transform.load(series)
  for bit in 0..index.bit_length() {
    for block in 0..2 * chunks {
      edit values = transform.values[block * transform.stride()..][..digits.count * rows]
      blocks.halve(block, Int(index.has_bit(bit)), edit values)
    }

    first_row = transform.reduce()
  }

  // The index is now 0, and the denominator's constant is still 1.
  lattice.residue_for(first_row, 0)
}

// Returns the fewest digits that keep every sum exact, whatever the coefficients are.
//
// The error in a product's coefficient is at most the two polynomials' Euclidean lengths times the
// relative errors of the transforms (Percival, 2003). In units of 2^-53, each level of splitting
// adds 7.3 for each polynomial, and merging adds 6.4. Spreading adds 38 for each, gathering 19, and
// scaling 10. The leaves' products add 9, and 12 for each digit.
fn digits_for(lattice: Lattice, size: Size, rows: Size) -> Digits {
  radius = lattice.radius()
  half_diagonal = lattice.stretch.hypot(1.0) / 2.0
  for count in 1..=64 {
    base = Base(((radius / half_diagonal).log2() / F64(count)).round().to_int_clamped(1, 64))
    var largest = List.filled(count - 1, base.value * half_diagonal)
    largest.push(radius / base.value.powi(count - 1) + F64(min(count - 1, 2)) * half_diagonal)

    var sums = List.filled(2 * count - 1, 0.0)
    for i, a in largest {
      for j, b in largest { sums[i + j] += F64(size) * a * b }
    }

    largest_sum = sums.max() else panic("there's at least one digit")
    error = largest_sum.ldexp(-53) * F64(21 * rows.trailing_zeros() + 12 * count + 114)
    carried = if count > 1 { radius * base.value } else { 0.0 }
    if error < 0.5 and carried + largest_sum < 1.0.ldexp(reducible_bits) {
      return Digits { count, base }
    }
  }

  panic("digits of one bit are enough for an order of a billion, which would take years to find")
}

fn Transform.new(lattice: Lattice, digits: Digits, rows: Size) -> Transform<chunks> {
  one = Complex { re: 1.0, im: 0.0 }
  var spreading = [[one; chunks / 2]; chunks], gathering = [[one; chunks]; chunks + 1]
  for pair in 0..chunks {
    for i in 0..chunks / 2 {
      spreading[pair][i] = blocks.root_of_unity((chunks - 1 - 2 * i) * (2 * pair + 1), 8 * chunks)
    }

    for power in 0..=chunks {
      gathering[power][pair] = blocks.root_of_unity(power * (2 * pair + 1), 4 * chunks)
    }
  }

  values = List.filled(2 * chunks * (digits.count * rows + 1), ComplexRow.zero())
  column = List.filled(2 * digits.count - 1, [ComplexRow.zero(); 2 * chunks])
  Transform { lattice, digits, rows, spreading, gathering, values, column }
}

// The spare row after each block keeps a column's rows from sharing one set of the cache.
fn Transform.stride(self) -> Size { @digits.count * @rows + 1 }

// Sets the blocks from a series, and returns its first row.
simd fn Transform.load(edit self, series: Series) -> Pairs {
  for column in 0..@rows / 2 {
    for chunk in 0..2 * chunks {
      @set_digits(chunk, @lattice.pairs_for(row_of(series, chunk * @rows / 2 + column)))
    }

    @spread(column)
  }

  @lattice.pairs_for(row_of(series, 0))
}

fn row_of(series: Series, row: Size) -> [u64; 8] {
  var residues = [u64(0); 8]
  for i in 0..4 {
    residues[i] = series.numerator.get(4 * row + i) else 0
    residues[4 + i] = series.denominator.get(4 * row + i) else 0
  }

  residues
}

// Turns the products' blocks into the next fraction's, and returns its first row.
simd fn Transform.reduce(edit self) -> Pairs {
  scale = 1.0 / F64(2 * chunks * @rows)
  scale_b = scale / @lattice.stretch
  places = @column.size
  var first_row = Pairs { a: Row.of(0.0), b: Row.of(0.0) }
  for column in 0..@rows / 2 {
    for place in 0..places { @gather(column, place) }
    for chunk in 0..2 * chunks {
      highest = @column[places - 1][chunk]
      var pairs = @lattice.reduce(Pairs {
        a: highest.re.scaled_to_whole(scale),
        b: highest.im.scaled_to_whole(scale_b),
      })

      for place in reverse 0..places - 1 {
        sums = @column[place][chunk]
        pairs = @lattice.reduce(Pairs {
          a: sums.re.scaled_to_whole(scale).plus(pairs.a, Row.of(@digits.base.value)),
          b: sums.im.scaled_to_whole(scale_b).plus(pairs.b, Row.of(@digits.base.value)),
        })
      }

      if column + chunk == 0 { first_row = pairs }
      @set_digits(chunk, pairs)
    }

    @spread(column)
  }

  first_row
}

inline fn Transform.set_digits(edit self, chunk: Size, pairs: Pairs) {
  var a = pairs.a, b = pairs.b
  for digit in 0..@digits.count - 1 {
    @column[digit][chunk] = ComplexRow {
      re: a.take_digit(@digits.base),
      im: b.take_digit(@digits.base) * @lattice.stretch,
    }
  }

  @column[@digits.count - 1][chunk] = ComplexRow { re: a, im: b * @lattice.stretch }
}

// Finds one place of a column's chunks from its blocks, multiplied by their number.
inline fn Transform.gather(edit self, column: Size, place: Size) {
  start = place * @rows / 2 + column
  var sums = [ComplexRow.zero(); chunks], differences = [ComplexRow.zero(); chunks]
  for pair in 0..chunks {
    a = @values[start + 2 * pair * @stride()]
    b = @values[start + (2 * pair + 1) * @stride()]
    (sums[pair], differences[pair]) = (a + b, a - b)
  }

  edit out = @column[place]
  for power in 0..=chunks {
    var even = ComplexRow.zero(), odd = ComplexRow.zero()
    for pair in 0..chunks {
      even = even.plus_scaled(sums[pair], @gathering[power][pair].re)
      odd = odd.plus_scaled(differences[pair], @gathering[power][pair].im)
    }

    out[chunks - 1 + power] = even - odd.times_i()
    if 0 < power < chunks { out[chunks - 1 - power] = even + odd.times_i() }
  }
}

// Sets the blocks from a column's chunks. Those are of half the size, so they fill two columns.
inline fn Transform.spread(edit self, column: Size) {
  for part in 0..2 * @digits.count {
    digits = @column[part / 2][part % 2..][..2 * chunks - 1]
    var sums = [ComplexRow.zero(); chunks / 2], differences = [ComplexRow.zero(); chunks / 2]
    for i in 0..chunks / 2 {
      (low, high) = (digits[2 * i], digits[2 * (chunks - 1 - i)])
      (sums[i], differences[i]) = (high + low, high - low)
    }

    start = part * @rows / 2 + column
    middle = if chunks % 2 == 1 { digits[chunks - 1] } else { ComplexRow.zero() }
    for pair in 0..chunks {
      var even = middle, odd = ComplexRow.zero()
      for i in 0..chunks / 2 {
        even = even.plus_scaled(sums[i], @spreading[pair][i].re)
        odd = odd.plus_scaled(differences[i], @spreading[pair][i].im)
      }

      @values[start + 2 * pair * @stride()] = even + odd.times_i()
      @values[start + (2 * pair + 1) * @stride()] = even - odd.times_i()
    }
  }
}
