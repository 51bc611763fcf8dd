// The jump that jump.stet describes, for a short rule and a modulus above 2^32.
//
// A residue is from about -p/2 to p/2, and has three digits of up to 21 bits. Read as a quadratic
// in the base, it's held as its values at five points, since those settle a product of two of them
// (Toom's method). Each value is at most a little over 2^23, so a sum of 80 products of them is
// exact in a float. The sums are reduced only once.
import big { Nat }
import ../arithmetic/halving { Padded, most_pairs }
import ../arithmetic/vectors { Base, Row, lanes }
import ./narrow_jump
import ./series { Series }

const points = 5

// The modulus is high * base + low.
type Reducer { modulus: u64, digit_bits: Size, base: Base, high: F64, inverse_high: F64, low: F64 }

// A row of numbers, as their digits from the lowest up. They have no limit until they're reduced.
type Digits<count> = [Row; count]

// A polynomial's coefficients, as their values at each point.
type Values = [Padded; points]

// The numerator, whose coefficients are in reverse order, and the denominator.
type Fraction = [Values; 2]

// This isn't `simd`, so that the vector code isn't inlined into a copy for each size.
pub fn term<pairs>(series: Series, index: Nat) -> u64 {
  require series.order() < 2 * pairs <= 2 * most_pairs, series.modulus > narrow_jump.largest_modulus

  // No sum outgrows a float, as long as `reduce` keeps to its limits.
  proved require halving.sums_fit(largest_value(series.modulus), largest_value(series.modulus))

  claim result < series.modulus

  rows = halving.row_count<pairs>()
  reducer = Reducer(series.modulus)
  var fraction = [[Padded.zero(); points]; 2], sums = [[Padded.zero(); points]; 2]
  reducer.load(series, rows, edit fraction)
  for bit in 0..index.bit_length() {
    multiply<pairs>(fraction, Int(index.has_bit(bit)), points, edit sums)
    reducer.reduce_rows(sums, rows, edit fraction)
  }

  // The index is now 0, and the denominator's constant is still 1.
  reducer.residue(fraction[0], rows * lanes - 1)
}

// This is given the count of points so that its loop isn't unrolled. Five copies of the products
// would overflow the processor's cache of decoded instructions.
simd fn multiply<pairs>(fraction: Fraction, parity: Size, count: Size, edit sums: Fraction) {
  require parity <= 1, count <= points

  for point in 0..count {
    q = fraction[1][point]
    sums[1][point].set_all(halving.denominator<pairs>(q, q))
    sums[0][point].set_all(halving.numerator<pairs>(fraction[0][point], q, parity))
  }
}

// Stores the values at 0, 1, -1, 1/2 (times 4) and infinity.
inline fn set_row(edit values: Values, row: Size, digits: Digits<3>) {
  outer = digits[0] + digits[2]
  values[0].set(row, digits[0])
  values[1].set(row, outer + digits[1])
  values[2].set(row, outer - digits[1])
  values[3].set(row, digits[2].plus(digits[1], Row.of(2.0)).plus(digits[0], Row.of(4.0)))
  values[4].set(row, digits[2])
}

// Returns the five digits of a sum of products, from its values.
inline fn interpolate(values: Values, row: Size) -> Digits<5> {
  (d0, d4) = (values[0].row(row), values[4].row(row))
  twice_odd = values[1].row(row) - values[2].row(row)
  d2 = values[1].row(row).minus(twice_odd, Row.of(0.5)) - (d0 + d4)
  six_d1 = ((values[3].row(row) - d4).minus(d0, Row.of(16.0)) - twice_odd).minus(d2, Row.of(4.0))
  d1 = six_d1.scaled_to_whole(1.0 / 6.0)
  [d0, d1, d2, (-d1).plus(twice_odd, Row.of(0.5)), d4]
}

fn digit_bits_for(modulus: u64) -> Size { (modulus.bit_width() - 1).ceil_div(3) }

// The limits on what `reduce` stores, which are only tested. The lower digits are at most half the
// base. The sums' lowest digit is never divided by the modulus, and adds about 20 to the top one.
fn largest_top_digit(modulus: u64) -> Int { Int(modulus >> (2 * digit_bits_for(modulus) + 1)) + 32 }

fn largest_value(modulus: u64) -> Int {
  largest_top_digit(modulus) + (3 << digit_bits_for(modulus))
}

fn Reducer.new(modulus: u64) -> Reducer {
  digit_bits = digit_bits_for(modulus)
  Reducer {
    modulus,
    digit_bits,
    base: Base(digit_bits),
    high: F64(modulus >> digit_bits),
    inverse_high: 1.0 / F64(modulus >> digit_bits),
    low: F64(modulus % (u64(1) << digit_bits)),
  }
}

simd fn Reducer.load(self, series: Series, rows: Size, edit fraction: Fraction) {
  for row in 0..rows {
    var top = series.numerator_row(rows - 1 - row)
    top.reverse()
    @reduce([@digits_of(top), @digits_of(series.denominator_row(row))], row, edit fraction)
  }
}

inline fn Reducer.digits_of(self, residues: [u64; lanes]) -> Digits<5> {
  low = Row.by(lane => F64(residues[lane] % (u64(1) << @digit_bits)))
  high = Row.by(lane => F64(residues[lane] >> @digit_bits))
  [low, high, Row.of(0.0), Row.of(0.0), Row.of(0.0)]
}

fn Reducer.residue(self, values: Values, at: Size) -> u64 {
  (low, high) = (values[0].coefficient(at), values[4].coefficient(at))
  middle = values[1].coefficient(at) - low - high
  base = i128(1) << @digit_bits
  u64(((high * base + middle) * base + low).floor_mod(@modulus))
}

simd fn Reducer.reduce_rows(self, sums: Fraction, rows: Size, edit fraction: Fraction) {
  require rows <= halving.most_rows

  for row in 0..rows - 1 by 2 {
    var digits = [[Row.of(0.0); 5]; 4]
    for i in 0..4 { digits[i] = interpolate(sums[i % 2], row + i / 2) }
    @reduce(digits, row, edit fraction)
  }

  if rows % 2 == 1 {
    @reduce(
      [interpolate(sums[0], rows - 1), interpolate(sums[1], rows - 1)],
      rows - 1,
      edit fraction,
    )
  }
}

// Clears the highest digit three times, as long division does, and then carries. Each step has to
// wait for the last, so rows of the numerator and the denominator take turns.
inline fn Reducer.reduce<count>(
  self,
  digits: [Digits<5>; count],
  first_row: Size,
  edit fraction: Fraction,
) {
  base = Row.of(@base.value)
  var high = [Row.of(0.0); count], next = [Row.of(0.0); count]
  for i in 0..count { (high[i], next[i]) = (digits[i][4], digits[i][3]) }
  for place in reverse 0..3 {
    for i in 0..count {
      // The quotient is only an estimate, but its multiple of the modulus is subtracted exactly.
      quotient = next[i].plus(high[i], base).scaled_to_whole(@inverse_high)
      high[i] = next[i].plus(high[i].minus(quotient, Row.of(@high * @base.inverse)), base)
      next[i] = digits[i][place].minus(quotient, Row.of(@low))
    }
  }

  for i in reverse 0..count {
    set_row(edit fraction[i % 2], first_row + i / 2, @carry(high[i], next[i]))
  }
}

// Returns the digits of high * base + low.
inline fn Reducer.carry(self, high: Row, low: Row) -> Digits<3> {
  var rest = low
  d0 = rest.take_digit(@base)
  rest = rest + high
  d1 = rest.take_digit(@base)
  [d0, d1, rest]
}
