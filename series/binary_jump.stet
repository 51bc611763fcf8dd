// The jump that jump.stet describes, modulo 2, with a bit for each coefficient.
//
// Here Q(x) Q(-x) is Q(x^2), so the denominator never changes. That lets a table hold its products
// with every four bits of the numerator, already halved.
import big { Nat }
import ../arithmetic/products { is_reduced }
import ../proofs/binary_table { early_entry, entry }
import ./series { Series }

// The bytes that are summed at once.
const width = 32

const rows = 2 * 4 * 16

// There's a product for each parity, each nibble of a piece of 16 bits, and each value of that
// nibble. The next piece's products would be the same, a byte higher. `width` zeros come before
// each product and after the last, so that a sum can start or end outside it.
type Products { bytes: List<u8>, size: Size }
  claim @bytes.size == width + rows * (@size + width)

pub simd fn term(series: Series, index: Nat) -> u64 {
  require series.prime == 2, series.order() > 0

  multiples = Products(series.denominator)
  pieces = series.order().ceil_div(16)
  var numerator = List.filled((2 * pieces).round_up(width), u8(0))
  for degree, bit in series.numerator { numerator[degree / 8] |= u8(bit) << (degree % 8) }

  var next = copy numerator
  for bit in 0..index.bit_length() {
    parity = Int(index.has_bit(bit))
    for start in 0..next.size by width {
      var sum = [u8(0); width]
      for at in max(0, start + 1 - multiples.size)..min(pieces, start + width) {
        piece = numerator.load_le16(2 * at)
        for nibble in 0..4 {
          value = Int((piece >> (4 * nibble)) & 15)
          part =
            multiples.bytes[multiples.start(row_for(parity, nibble, value)) + start - at..][..width]
          for lane in 0..width { sum[lane] ^= part[lane] }
        }
      }

      edit out = next[start..][..width]
      for lane in 0..width { out[lane] = sum[lane] }
    }

    swap(edit numerator, edit next)
  }

  // The index is now 0, and the denominator's constant is 1.
  numerator[0] & 1
}

fn Products.new(q: [u64]) -> Products {
  proved require is_reduced(q, 2)
  claim result.size == (q.size + 30) / 16
  claim result.holds((row, at) => entry(q, row, at))

  size = (q.size + 15).ceil_div(16)
  var table = Products { bytes: List.filled(width + rows * (size + width), u8(0)), size }
  for power in 0..16 {
    invariant table.size == size and table.holds((row, at) => early_entry(q, row, at, power, 0))

    for degree, bit in q {
      invariant table.size == size
        and table.holds((row, at) => early_entry(q, row, at, power, degree))

      half = (degree + power) / 2
      to = row_for((degree + power) % 2, power / 4, 1 << (power % 4))
      table.set(to, half / 8, table.get(to, half / 8) | (u8(bit) << (half % 8)))
      prove every row in 0..rows {
        every at in -width..size + width {
          table.byte(row, at) == early_entry(q, row, at, power, degree + 1)
        }
      } by {
        binary_table.coefficient_sets_one_bit(q, row, at, power, degree)
      }
    }
  }

  // Each other value's product is the sum of those for its lowest bit and for the rest.
  for to in 0..rows {
    invariant table.size == size and table.is_filled_before(q, to, 0)

    if to % 16 == 0 { continue }
    lowest = 1 << (to % 16).trailing_zeros()
    first = to - to % 16
    prove [1, 2, 4, 8].has(lowest) and to % 16 / lowest % 2 == 1 by { cases to % 16 }
    for at in 0..size {
      invariant table.size == size and table.is_filled_before(q, to, at)

      proof binary_table.rows_add_up(q, first, to % 16, lowest, at)
      table.set(to, at, table.get(first + lowest, at) ^ table.get(to - lowest, at))
    }
  }

  table
}

inline fn row_for(parity: Size, nibble: Size, value: Size) -> Size {
  (parity * 4 + nibble) * 16 + value
}

inline fn Products.start(self, row: Size) -> Size { width + row * (@size + width) }

inline fn Products.get(self, row: Size, at: Size) -> u8 {
  claim result == @byte(row, at)

  @bytes[@start(row) + at]
}

inline fn Products.set(edit self, row: Size, at: Size, value: u8) {
  proved require row < rows, at < @size
  claim @holds((r, i) => if r == row and i == at { value } else { (old self).byte(r, i) })

  @bytes[@start(row) + at] = value
}

spec fn Products.byte(self, row: Int, at: Int) -> u8 {
  opaque

  @bytes.get(width + row * (@size + width) + at) else 0
}

// This covers the zeros on both sides of each row too.
spec fn Products.holds(self, expected: fn(Int, Int) -> u8) -> Bool {
  every row in 0..rows {
    every at in -width..@size + width { @byte(row, at) == expected(row, at) }
  }
}

spec fn Products.is_filled_before(self, q: [Int], next_row: Int, next_at: Int) -> Bool {
  @holds((row, at) => if row < next_row or (row == next_row and at < next_at) {
    entry(q, row, at)
  } else {
    early_entry(q, row, at, 16, 0)
  })
}
