// The two products of a step of the jump, for short polynomials of whole numbers, as exact sums.
//
// A polynomial has `pairs` pairs of coefficients. A vector of sums is for four consecutive results,
// with a lane for each one's even products and a lane for its odd ones. A pair from one polynomial
// is repeated across a row, and multiplied by a window of four pairs from the other. That wastes
// fewer lanes at the polynomials' ends than eight results in a vector would. Every loop is
// unrolled, so the sums that a shorter polynomial doesn't reach cost nothing.
import ./vectors { Row, lanes }

// The callers' sums are only known to be exact up to this many. A Fourier transform takes over
// there.
pub const most_pairs = 40

// A float holds every whole number up to this.
const exact_limit = 1 << 53

// Whether the longest sum of products stays exact, if their factors are at most a and b.
pub spec fn sums_fit(a: Int, b: Int) -> Bool { 2 * most_pairs * a * b <= exact_limit }

const pairs_per_row = lanes / 2
pub const most_rows = most_pairs / pairs_per_row

// The fewest rows that hold this many pairs. It's a type, since an array's size can't be a call.
pub type Rows<pairs> = [Row; (pairs + pairs_per_row - 1) / pairs_per_row]

inline fn zero_rows<pairs>() -> Rows<pairs> { zeros() }

inline fn zeros<count>() -> [Row; count] { [Row.of(0.0); count] }

pub inline fn row_count<pairs>() -> Size { zero_rows<pairs>().size }

// A polynomial with a row of zeros at each end, so that a window can reach past its coefficients.
pub type Padded { values: [F64; 2 * most_pairs + 2 * lanes] = [0.0; 2 * most_pairs + 2 * lanes] }

pub inline fn Padded.zero() -> Padded { Padded {} }

pub inline fn Padded.set(edit self, number: Size, row: Row) {
  for lane in 0..lanes { @values[(number + 1) * lanes + lane] = row.lanes[lane] }
}

pub inline fn Padded.set_all<count>(edit self, rows: [Row; count]) {
  for number in 0..count { @set(number, rows[number]) }
}

pub inline fn Padded.row(self, number: Size) -> Row { @window(4 * number) }

pub inline fn Padded.coefficient(self, at: Size) -> i128 {
  @values[lanes + at].to_int() else panic("a coefficient is below 2^53")
}

// Returns eight coefficients, starting with the pair at `first`.
inline fn Padded.window(self, first: Int) -> Row {
  Row.by(lane => @values[lanes + 2 * first + lane])
}

inline fn repeated_pair(values: [F64], at: Size) -> Row { Row.by(lane => values[at + lane % 2]) }

// Returns the coefficients of P(x) Q(-x) that have this parity. P is in reverse order, as the
// result is.
pub inline fn numerator<pairs>(p: Padded, q: Padded, parity: Size) -> Rows<pairs> {
  require parity <= 1

  rows = row_count<pairs>()
  shifted = p.values[lanes - parity..]
  var sums = [Row.of(0.0); 2 * most_rows]
  for phase in 0..4 {
    for group in 0..rows {
      j = 4 * group + phase
      if j < pairs {
        factors = repeated_pair(shifted, rows * lanes - 1 - 2 * j)
        for k in 0..(pairs + 1) / 2 {
          if -4 < 4 * k - j < pairs { sums[k] = sums[k].plus(q.window(4 * k - j), factors) }
        }
      }
    }
  }

  var result = zero_rows<pairs>()
  for row in 0..rows {
    (low, high) = (sums[2 * row], sums[2 * row + 1])
    result[rows - 1 - row] = low.alternate_reversed(high, 0) - low.alternate_reversed(high, 1)
  }

  result
}

// Returns the even coefficients of Q(x) Q(-x). Each product of two different coefficients occurs
// twice, so only those whose first factor is the lower one are worked out. That's taken from `q`,
// and the other from `part`, which may be Q itself or one of several parts that add up to it.
pub inline fn denominator<pairs>(q: Padded, part: Padded) -> Rows<pairs> {
  rows = row_count<pairs>()
  var sums = [Row.of(0.0); 2 * most_rows]
  for phase in 0..4 {
    for group in 0..rows {
      j = 4 * group + phase
      if j < pairs {
        factors = repeated_pair(q.values, lanes + 2 * j)
        for k in 0..(pairs + 1) / 2 {
          if j / 2 <= k and 4 * k - j < pairs {
            weighted = if k > j / 2 { factors } else { factors * diagonal_weights(j % 2) }
            sums[k] = sums[k].plus(part.window(4 * k - j), weighted)
          }
        }
      }
    }
  }

  // The odd coefficients of two pairs have a product that belongs one place higher.
  var result = zero_rows<pairs>(), odd_below = Row.of(0.0)
  for row in 0..rows {
    (low, high) = (sums[2 * row], sums[2 * row + 1])
    odd = low.alternate(high, 1)
    half = low.alternate(high, 0) - odd.shifted_up(odd_below)
    (result[row], odd_below) = (half + half, odd)
  }

  result
}

// In the window that has a pair's own square, that counts for half, and the pairs below it for
// nothing.
inline fn diagonal_weights(odd: Int) -> Row {
  if odd == 0 {
    Row { lanes: [0.5, 0.5, 1.0, 1.0, 1.0, 1.0, 1.0, 1.0] }
  } else {
    Row { lanes: [0.0, 0.0, 0.0, 0.0, 0.5, 0.5, 1.0, 1.0] }
  }
}
