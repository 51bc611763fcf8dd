// The jump that jump.stet describes, modulo 2, with a bit for each coefficient.
//
// Here Q(x) Q(-x) is Q(x^2), so the denominator never changes. That lets a table hold its products
// with every four bits of the numerator, already halved.
import big { Nat }
import ./series { Series }

// The bytes that are summed at once.
const width = 32

// There's a product for each parity, each nibble of a piece of 16 bits, and each value of that
// nibble. The next piece's products would be the same, a byte higher. `width` zeros come before
// each product and after the last, so that a sum can start or end outside it.
type Products { bytes: List<u8>, size: Size }

pub simd fn term(series: Series, index: Nat) -> u64 {
  require series.prime == 2, series.order() > 0

  products = Products(series.denominator)
  pieces = series.order().ceil_div(16)
  var numerator = List.filled((2 * pieces).round_up(width), u8(0))
  for degree, bit in series.numerator { numerator[degree / 8] |= u8(bit) << (degree % 8) }

  var next = copy numerator
  for bit in 0..index.bit_length() {
    parity = Int(index.has_bit(bit))
    for start in 0..next.size by width {
      var sum = [u8(0); width]
      for at in max(0, start + 1 - products.size)..min(pieces, start + width) {
        piece = numerator.load_le16(2 * at)
        for nibble in 0..4 {
          value = Int((piece >> (4 * nibble)) & 15)
          part = products.bytes[products.start(parity, nibble, value) + start - at..][..width]
          for lane in 0..width { sum[lane] ^= part[lane] }
        }
      }

      edit out = next[start..][..width]
      for lane in 0..width { out[lane] = sum[lane] }
    }

    swap(edit numerator, edit next)
  }

  // The index is now 0, and the denominator's constant is 1.
  numerator[0] & 1
}

fn Products.new(denominator: [u64]) -> Products {
  size = (denominator.size + 15).ceil_div(16)
  var products = Products { bytes: List.filled(width + 2 * 4 * 16 * (size + width), u8(0)), size }
  for power in 0..16 {
    for degree, bit in denominator {
      half = (degree + power) / 2
      start = products.start((degree + power) % 2, power / 4, 1 << (power % 4))
      products.bytes[start + half / 8] |= u8(bit) << (half % 8)
    }
  }

  for parity in 0..2 {
    for nibble in 0..4 { products.add_up(parity, nibble) }
  }

  products
}

inline fn Products.start(self, parity: Size, nibble: Size, value: Size) -> Size {
  width + ((parity * 4 + nibble) * 16 + value) * (@size + width)
}

// Fills in the products for a nibble's other values, from those for its single bits.
fn Products.add_up(edit self, parity: Size, nibble: Size) {
  for value in 1..16 {
    lowest = 1 << value.trailing_zeros()
    to = @start(parity, nibble, value)
    (a, b) = (@start(parity, nibble, lowest), @start(parity, nibble, value - lowest))
    for at in 0..@size { @bytes[to + at] = @bytes[a + at] ^ @bytes[b + at] }
  }
}
