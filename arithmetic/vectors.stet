// Rows of eight floats, real or complex. In a `simd fn`, a row stays in registers, and each of
// these functions is a vector instruction or a few.
//
// A float holds every whole number up to 2^53 exactly, so sums of products that stay below that
// are exact too.

pub const lanes = 8

pub data Row { lanes: [F64; lanes] }
pub Row is vector

// Adding this to a number below 2^51 leaves no bits for its fraction.
const rounder = 6_755_399_441_055_744.0

pub inline fn Row.by(lane_value: fn(Int) -> F64) -> Row {
  var row = [0.0; lanes]
  for lane in 0..lanes { row[lane] = lane_value(lane) }
  Row { lanes: row }
}

pub inline fn Row.of(value: F64) -> Row { Row { lanes: [value; lanes] } }

pub inline fn Row.times(self, other: Row) -> Row {
  Row.by(lane => @lanes[lane] * other.lanes[lane])
}

// Returns self + a b, which is rounded only once.
pub inline fn Row.plus(self, a: Row, b: Row) -> Row {
  Row.by(lane => a.lanes[lane].mul_add(b.lanes[lane], @lanes[lane]))
}

// Returns self - a b, which is rounded only once.
pub inline fn Row.minus(self, a: Row, b: Row) -> Row { @plus(-a, b) }

pub inline fn Row.rounded(self) -> Row { Row.by(lane => @lanes[lane].round_half_even()) }

// Returns the whole numbers nearest to self * factor, which has to be below 2^51.
pub inline fn Row.scaled_to_whole(self, factor: F64) -> Row {
  Row.of(rounder).plus(self, Row.of(factor)) - Row.of(rounder)
}

// Returns the nearest multiples of a power of two, which have to be below 2^51 times it.
pub inline fn Row.rounded_to(self, unit: F64) -> Row {
  self + Row.of(rounder * unit) - Row.of(rounder * unit)
}

// Removes the low digit of each whole number, and returns it. A digit is from -base/2 to base/2.
pub inline fn Row.take_digit(edit self, base: Base) -> Row {
  rest = @scaled_to_whole(base.inverse)
  digit = @minus(rest, Row.of(base.value))
  self = rest
  digit
}

// A power of two, in which numbers are split into digits.
pub data Base { value: F64, inverse: F64 }

pub fn Base.new(bits: Int) -> Base { Base { value: 1.0.ldexp(bits), inverse: 1.0.ldexp(-bits) } }

// Returns the even lanes of this row and the other in turn, or their odd lanes.
pub inline fn Row.zip(self, other: Row, odd: Int) -> Row {
  Row.by(lane => if lane % 2 == 0 { @lanes[lane + odd] } else { other.lanes[lane - 1 + odd] })
}

// Returns the even pairs of lanes from this row and then from the other, or their odd pairs.
pub inline fn Row.deal(self, other: Row, odd: Int) -> Row {
  Row.by(lane => {
    from = lane % 2 + 2 * odd + lane / 2 % 2 * 4
    if lane < 4 { @lanes[from] } else { other.lanes[from] }
  })
}

// Returns the even lanes of this row and then of the other, or their odd lanes.
pub inline fn Row.alternate(self, other: Row, odd: Int) -> Row {
  Row.by(lane => if lane < 4 { @lanes[2 * lane + odd] } else { other.lanes[2 * lane - 8 + odd] })
}

pub inline fn Row.alternate_reversed(self, other: Row, odd: Int) -> Row {
  Row.by(lane => if lane < 4 {
    other.lanes[6 - 2 * lane + odd]
  } else {
    @lanes[14 - 2 * lane + odd]
  })
}

// Moves each lane up by one, and brings in the last lane of the row below.
pub inline fn Row.shifted_up(self, below: Row) -> Row {
  Row.by(lane => if lane == 0 { below.lanes[7] } else { @lanes[lane - 1] })
}

pub data Complex { re: F64, im: F64 }

pub data ComplexRow { re: Row, im: Row }
pub ComplexRow is vector

pub inline fn ComplexRow.of(value: Complex) -> ComplexRow {
  ComplexRow { re: Row.of(value.re), im: Row.of(value.im) }
}

pub inline fn ComplexRow.zero() -> ComplexRow { ComplexRow.of(Complex { re: 0.0, im: 0.0 }) }

// These copy a row between memory and registers. A plain assignment is a copy from memory to
// memory, which would keep a local array of rows on the stack.
pub inline fn ComplexRow.loaded(self) -> ComplexRow {
  ComplexRow { re: Row.by(lane => @re.lanes[lane]), im: Row.by(lane => @im.lanes[lane]) }
}

pub inline fn ComplexRow.store(edit self, value: ComplexRow) {
  for lane in 0..lanes { @re.lanes[lane] = value.re.lanes[lane] }
  for lane in 0..lanes { @im.lanes[lane] = value.im.lanes[lane] }
}

pub inline fn ComplexRow.times_i(self) -> ComplexRow { ComplexRow { re: -@im, im: @re } }

// Multiplies by the conjugate, which for a root of unity is to divide by it.
pub inline fn ComplexRow.over(self, root: ComplexRow) -> ComplexRow {
  ComplexRow { re: (@re * root.re).plus(@im, root.im), im: (@im * root.re).minus(@re, root.im) }
}

pub inline fn ComplexRow.plus(self, a: ComplexRow, b: ComplexRow) -> ComplexRow {
  ComplexRow {
    re: @re.plus(a.re, b.re).minus(a.im, b.im),
    im: @im.plus(a.re, b.im).plus(a.im, b.re),
  }
}

pub inline fn ComplexRow.minus(self, a: ComplexRow, b: ComplexRow) -> ComplexRow {
  ComplexRow {
    re: @re.minus(a.re, b.re).plus(a.im, b.im),
    im: @im.minus(a.re, b.im).minus(a.im, b.re),
  }
}

pub inline fn ComplexRow.plus_scaled(self, a: ComplexRow, factor: F64) -> ComplexRow {
  ComplexRow { re: @re.plus(a.re, Row.of(factor)), im: @im.plus(a.im, Row.of(factor)) }
}

pub inline fn ComplexRow.zip(self, other: ComplexRow, odd: Int) -> ComplexRow {
  ComplexRow { re: @re.zip(other.re, odd), im: @im.zip(other.im, odd) }
}

pub inline fn ComplexRow.deal(self, other: ComplexRow, odd: Int) -> ComplexRow {
  ComplexRow { re: @re.deal(other.re, odd), im: @im.deal(other.im, odd) }
}
