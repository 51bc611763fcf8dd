// The jump that jump.stet describes, modulo 2, with a bit for each coefficient.
//
// Here Q(x) Q(-x) is Q(x^2), so the denominator never changes. That lets a table hold its products
// with every four bits of the numerator, already halved.
import big { Nat }
import ../arithmetic/products { is_reduced }
import ../proofs/binary_table { early_entry, entry }
import ../proofs/binary_sums { is_byte_of, is_partial_sum, next_numerator, packs }
import ../proofs/bostan_mori { halved }
import ./series { Series, term_of }

// The bytes that are summed at once.
const width = 32

const rows = 2 * 4 * 16

// There's a product for each parity, each nibble of a piece of 16 bits, and each value of that
// nibble. The next piece's products would be the same, a byte higher. `width` zeros come before
// each product and after the last, so that a sum can start or end outside it.
type Products { bytes: List<u8>, size: Size }
  claim @bytes.size == width + rows * (@size + width)

pub simd fn term(series: Series, index: Nat) -> u64 {
  require series.modulus == 2, series.order() > 0
  claim result == series.term(index.value())
  claim never panics

  q = series.denominator
  table = Products(q)
  var numerator = pack(series.numerator)
  var next = copy numerator
  spec var p: [Int] = series.numerator
  for bit in 0..index.bit_length() {
    invariant p.size == series.order() and packs(numerator, p)
    invariant numerator.size == packed_size(series.order()) and next.size == numerator.size
    invariant term_of(p, q, halved(index, bit), 2) == series.term(index.value())

    parity = Int(index.has_bit(bit))
    for start in 0..next.size by width {
      invariant packs(next[..start], next_numerator(p, q, parity))

      sum = table.sum(numerator, parity, start, proof_only(Fraction { p, q }))
      edit out = next[start..][..width]
      for lane in 0..width { out[lane] = sum[lane] }
    }

    swap(edit numerator, edit next)
    proof bostan_mori.halving_drops_bit(index, bit)
    proof binary_sums.step_keeps_term(p, q, halved(index, bit))
    spec p = next_numerator(p, q, parity)
  }

  // The index is now 0, and the denominator's constant is 1.
  prove numerator[0] & 1 == binary_table.bit_of(numerator[0], 0)
  prove binary_table.bit_of(numerator[0], 0) == p[0]
  proof bostan_mori.first_term_is_constant(p, q, 2)
  numerator[0] & 1
}

inline fn packed_size(order: Size) -> Size { (2 * order.ceil_div(16)).round_up(width) }

fn pack(p: [u64]) -> List<u8> {
  proved require is_reduced(p, 2)
  claim result.size == packed_size(p.size) and packs(result, p)

  var bytes = List.filled(packed_size(p.size), u8(0))
  for degree, bit in p {
    invariant packs(bytes, p[..degree])

    spec before = bytes
    bytes[degree / 8] |= u8(bit) << (degree % 8)
    prove every at in 0..bytes.size { is_byte_of(bytes[at], p[..degree + 1], at) } by {
      binary_sums.packing_sets_one_bit(before[at], p, at, degree)
    }
  }

  bytes
}

// The polynomials that the numerator's bytes and the table stand for.
spec data Fraction { p: List<Int>, q: List<Int> }

// Returns the next numerator's bytes from `start` on.
inline fn Products.sum(
  self,
  numerator: [u8],
  parity: Size,
  start: Size,
  fraction: ProofOnly<Fraction>,
) -> [u8; width] {
  spec p = fraction.p
  spec q = fraction.q
  proved require parity <= 1, q.size == p.size + 1, is_reduced(q, 2), packs(numerator, p)
  proved require @is_table_of(q), start < 2 * (@size - 1)
  claim every lane in 0..width {
    is_byte_of(result[lane], next_numerator(p, q, parity), start + lane)
  }

  pieces = @size - 1
  (first, end) = (max(0, start - pieces), min(pieces, start + width))
  prove every lane in 0..width { is_partial_sum(0, p, q, parity, start + lane, 16 * first) } by {
    binary_sums.sum_starts_at_zero(p, q, parity, start + lane, 16 * first)
  }

  var sum = [u8(0); width]
  for at in first..end {
    invariant every lane in 0..width {
      is_partial_sum(sum[lane], p, q, parity, start + lane, 16 * at)
    }

    piece = numerator.load_le16(2 * at)
    for nibble in 0..4 {
      spec count = 16 * at + 4 * nibble

      invariant every lane in 0..width {
        is_partial_sum(sum[lane], p, q, parity, start + lane, count)
      }

      row = row_for(parity, nibble, Int((piece >> (4 * nibble)) & 15))
      part = @window(row, start - at)
      proof binary_sums.piece_has_nibble(
        piece,
        numerator[2 * at],
        numerator[2 * at + 1],
        p,
        at,
        nibble,
      )
      prove row / 64 == parity
        and row / 16 % 4 == nibble
        and row % 16 == (piece >> (4 * nibble)) & 15
      prove every lane in 0..width {
        is_partial_sum(sum[lane] ^ part[lane], p, q, parity, start + lane, count + 4)
      } by {
        prove part[lane] == entry(q, row, start + lane - at)
        binary_sums.row_adds_nibble(sum[lane], p, q, row, start + lane, at)
      }

      for lane in 0..width { sum[lane] ^= part[lane] }
    }
  }

  prove every lane in 0..width {
    is_byte_of(sum[lane], next_numerator(p, q, parity), start + lane)
  } by {
    binary_sums.sum_is_complete(sum[lane], p, q, parity, start + lane, 16 * end)
  }

  sum
}

fn Products.new(q: [u64]) -> Products {
  proved require is_reduced(q, 2)
  claim result.is_table_of(q)

  size = (q.size + 15).ceil_div(16)
  var table = Products { bytes: List.filled(width + rows * (size + width), u8(0)), size }
  for power in 0..16 {
    for degree, bit in q {
      invariant table.size == size
        and table.holds((row, at) => early_entry(q, row, at, power, degree))

      half = (degree + power) / 2
      to = row_for((degree + power) % 2, power / 4, 1 << (power % 4))
      table.set(to, half / 8, table.get(to, half / 8) | (u8(bit) << (half % 8)))
      prove every row in 0..rows {
        every at in -width..size + width {
          table.byte(row, at) == early_entry(q, row, at, power, degree + 1)
        }
      } by {
        binary_table.coefficient_sets_one_bit(q, row, at, power, degree)
      }
    }
  }

  // Each other value's product is the sum of those for its lowest bit and for the rest.
  for to in 0..rows {
    if to % 16 == 0 { continue }
    lowest = 1 << (to % 16).trailing_zeros()
    first = to - to % 16
    prove [1, 2, 4, 8].has(lowest) and to % 16 / lowest % 2 == 1
    for at in 0..size {
      invariant table.size == size and table.is_filled_before(q, to, at)

      proof binary_table.rows_add_up(q, first, to % 16, lowest, at)
      table.set(to, at, table.get(first + lowest, at) ^ table.get(to - lowest, at))
    }
  }

  table
}

inline fn row_for(parity: Size, nibble: Size, value: Size) -> Size {
  (parity * 4 + nibble) * 16 + value
}

inline fn Products.start(self, row: Size) -> Size { width + row * (@size + width) }

inline fn Products.window(self, row: Size, at: Int) -> [u8] {
  claim result.size == width and every lane in 0..width { result[lane] == @byte(row, at + lane) }

  @bytes[@start(row) + at..][..width]
}

inline fn Products.get(self, row: Size, at: Size) -> u8 {
  claim result == @byte(row, at)

  @bytes[@start(row) + at]
}

inline fn Products.set(edit self, row: Size, at: Size, value: u8) {
  proved require row < rows, at < @size
  claim @holds((r, i) => if r == row and i == at { value } else { (old self).byte(r, i) })

  @bytes[@start(row) + at] = value
}

spec fn Products.byte(self, row: Int, at: Int) -> u8 {
  opaque

  @bytes.get(width + row * (@size + width) + at) else 0
}

// This covers the zeros on both sides of each row too.
spec fn Products.holds(self, expected: fn(Int, Int) -> u8) -> Bool {
  every row in 0..rows {
    every at in -width..@size + width { @byte(row, at) == expected(row, at) }
  }
}

spec fn Products.is_table_of(self, q: [Int]) -> Bool {
  @size == (q.size + 30) / 16 and @holds((row, at) => entry(q, row, at))
}

spec fn Products.is_filled_before(self, q: [Int], next_row: Int, next_at: Int) -> Bool {
  @holds((row, at) => if row < next_row or (row == next_row and at < next_at) {
    entry(q, row, at)
  } else {
    early_entry(q, row, at, 16, 0)
  })
}
