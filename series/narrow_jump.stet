// The jump that jump.stet describes, for a short rule and a modulus of up to 2^32.
//
// A residue is a float from about -p/2 to p/2. Each of Q's is split into its low 16 bits and the
// rest, so that a sum of products accumulates exactly in two floats, and is reduced only once.
import big { Nat }
import ../arithmetic/halving { Padded, most_pairs }
import ../arithmetic/vectors { Row, lanes }
import ./series { Series }

// A little above this, a sum of products would outgrow its two floats. So wide_jump.stet takes
// over.
pub const largest_modulus = 1 << 32

// Each of Q's residues is split at this.
const base = 65_536

type Denominator { whole: Padded, low: Padded, high: Padded }

pub fn term<pairs>(series: Series, index: Nat) -> u64 {
  require series.order() < 2 * pairs <= 2 * most_pairs, series.modulus <= largest_modulus

  // Neither part's sums outgrow a float, as long as `reduce` keeps to its limit.
  spec largest = largest_residue(Int(series.modulus))
  proved require halving.sums_fit(largest, base / 2)
  proved require halving.sums_fit(largest, largest.ceil_div(base))

  claim result < series.modulus

  rows = halving.row_count<pairs>()
  var p = Padded.zero()
  var q = [Denominator { whole: Padded.zero(), low: Padded.zero(), high: Padded.zero() }; 2]
  load(series, rows, edit p, edit q[0])
  halve_to_zero<pairs>(index, F64(series.modulus), edit p, edit q)

  // The denominator's constant is still 1.
  u64(p.coefficient(rows * lanes - 1).floor_mod(series.modulus))
}

// Two denominators take turns, so that the next one is stored well before it's read. A load that
// spans two recent stores would stall.
simd fn halve_to_zero<pairs>(index: Nat, modulus: F64, edit p: Padded, edit q: [Denominator; 2]) {
  rows = halving.row_count<pairs>()
  for bit in 0..index.bit_length() {
    now = bit % 2
    bottom_high = halving.denominator<pairs>(q[now].whole, q[now].high)
    bottom_low = halving.denominator<pairs>(q[now].whole, q[now].low)
    for row in 0..rows {
      q[1 - now].set(row, reduce(bottom_high[row], bottom_low[row], modulus))
    }

    parity = Int(index.has_bit(bit))
    top_high = halving.numerator<pairs>(p, q[now].high, parity)
    top_low = halving.numerator<pairs>(p, q[now].low, parity)
    for row in 0..rows { p.set(row, reduce(top_high[row], top_low[row], modulus)) }
  }
}

simd fn load(series: Series, rows: Size, edit p: Padded, edit q: Denominator) {
  for row in 0..rows {
    top = series.numerator_row(rows - 1 - row)
    bottom = series.denominator_row(row)
    p.set(row, reduce(Row.by(lane => F64(top[lanes - 1 - lane])), Row.of(0.0), F64(series.modulus)))
    q.set(row, reduce(Row.by(lane => F64(bottom[lane])), Row.of(0.0), F64(series.modulus)))
  }
}

// The limit on what `reduce` returns, which is only tested. A sum is below 2^69, and is rounded
// twice on the way to its quotient.
fn largest_residue(modulus: Int) -> Int { modulus / 2 + (1 << 17) }

// The quotient is only an estimate, but its multiple of the modulus is subtracted exactly.
inline fn reduce(high: Row, low: Row, modulus: F64) -> Row {
  high.minus((high + low).scaled_to_whole(1.0 / modulus), Row.of(modulus)) + low
}

inline fn Denominator.set(edit self, row: Size, residues: Row) {
  rounded = residues.rounded_to(F64(base))
  @whole.set(row, residues)
  @high.set(row, rounded)
  @low.set(row, residues - rounded)
}
