// Why adding up rows of binary_jump.stet's table is a step of the jump.
import ../arithmetic/congruence { congruent }
import ../arithmetic/products { coefficient, is_reduced, partial_product, product_at }
import ../series/series { term_of }
import ./binary_table { bit_of, entry, first_degree }
import ./bostan_mori

// Whether the bytes have a bit for each of the polynomial's coefficients, and then zeros.
pub spec fn packs(bytes: [u8], p: [Int]) -> Bool {
  every at in 0..bytes.size { is_byte_of(bytes[at], p, at) }
}

pub spec fn is_byte_of(byte: u8, p: [Int], at: Int) -> Bool {
  opaque

  every bit in 0..8 { bit_of(byte, bit) == coefficient(p, 8 * at + bit) }
}

// Whether this is a byte of the next numerator, as far as `count` of P's coefficients give it.
pub spec fn is_partial_sum(byte: u8, p: [Int], q: [Int], parity: Int, at: Int, count: Int) -> Bool {
  opaque

  every bit in 0..8 {
    (partial_product(p, q, 16 * at + 2 * bit + parity, count) - bit_of(byte, bit)) % 2 == 0
  }
}

pub spec fn next_numerator(p: [Int], q: [Int], parity: Int) -> [Int] {
  opaque

  claim result.size == p.size and is_reduced(result, 2)
  claim bostan_mori.is_half(result, p, q, parity, 2)

  range_list(0, p.size).map(k => congruence.residue(product_at(p, q, 2 * k + parity), 2))
}

pub proof fn packing_sets_one_bit(byte: u8, p: [Int], at: Int, degree: Int) {
  require is_reduced(p, 2), 0 <= degree < p.size, is_byte_of(byte, p[..degree], at)

  spec next = if at == degree / 8 { byte | (u8(p[degree]) << (degree % 8)) } else { byte }
  claim is_byte_of(next, p[..degree + 1], at)
}

pub proof fn sum_starts_at_zero(p: [Int], q: [Int], parity: Int, at: Int, count: Int) {
  require parity >= 0, count == 0 or 0 < count <= 16 * at + 1 - q.size
  claim is_partial_sum(0, p, q, parity, at, count)
}

// Whether these are four of the polynomial's coefficients, from this degree on.
pub spec fn is_nibble_of(value: Int, p: [Int], degree: Int) -> Bool {
  0 <= value < 16 and every bit in 0..4 { bit_of(u8(value), bit) == coefficient(p, degree + bit) }
}

pub proof fn piece_has_nibble(piece: u16, low: u8, high: u8, p: [Int], at: Int, nibble: Int) {
  require piece == low + 256 * high, 0 <= nibble < 4
  require is_byte_of(low, p, 2 * at), is_byte_of(high, p, 2 * at + 1)
  claim is_nibble_of((piece >> (4 * nibble)) & 15, p, 16 * at + 4 * nibble)

  value = u8((piece >> (4 * nibble)) & 15)
  prove every bit in 0..4 {
    bit_of(value, bit) == bit_of(if nibble < 2 { low } else { high }, nibble % 2 * 4 + bit)
  }
}

pub proof fn row_adds_nibble(sum: u8, p: [Int], q: [Int], row: Int, at: Int, piece: Int) {
  spec (parity, count) = (row / 64, 16 * piece + 4 * (row / 16 % 4))

  require row >= 0, is_reduced(q, 2), is_nibble_of(row % 16, p, count)
  require is_partial_sum(sum, p, q, parity, at, count)

  claim is_partial_sum(sum ^ entry(q, row, at - piece), p, q, parity, at, count + 4)

  added = entry(q, row, at - piece)
  prove every bit in 0..8 {
    (partial_product(p, q, 16 * at + 2 * bit + parity, count + 4) - bit_of(sum ^ added, bit)) % 2
      == 0
  } by {
    n = 16 * at + 2 * bit + parity
    prove every i in 0..4 {
      partial_product(p, q, n, count + i + 1)
        == partial_product(p, q, n, count + i) + binary_table.share(q, u8(row % 16), n - count, i)
    }

    binary_table.bit_of_entry(q, row, at - piece, bit)
  }
}

pub proof fn sum_is_complete(sum: u8, p: [Int], q: [Int], parity: Int, at: Int, count: Int) {
  require 0 <= parity <= 1, at >= 0, q.size == p.size + 1, count >= min(p.size, 16 * at + 16)
  require is_partial_sum(sum, p, q, parity, at, count)
  claim is_byte_of(sum, next_numerator(p, q, parity), at)

  prove every bit in 0..8 {
    bit_of(sum, bit) == coefficient(next_numerator(p, q, parity), 8 * at + bit)
  } by {
    n = 2 * (8 * at + bit) + parity
    products.zeros_add_nothing(p, q, n, min(count, p.size), max(count, p.size))
    prove (product_at(p, q, n) - bit_of(sum, bit)) % 2 == 0
  }
}

pub proof fn step_keeps_term(p: [Int], q: [Int], n: Int) {
  require n >= 0, q.size == p.size + 1, q[0] == 1, is_reduced(q, 2)
  claim term_of(next_numerator(p, q, n % 2), q, n / 2, 2) == term_of(p, q, n, 2)

  prove every k in 0..q.size { congruent(q[k], product_at(q, q, 2 * k), 2) } by {
    other_products_pair_up(q, k, k)
    products.zeros_add_nothing(q, q, 2 * k, min(2 * k + 1, q.size), max(2 * k + 1, q.size))
  }

  bostan_mori.step_keeps_term(p, q, q, next_numerator(p, q, n % 2), q, n, 2)
}

// In Q's square, the products at the same distance on each side of q[k]^2 are equal.
proof fn other_products_pair_up(q: [Int], k: Int, distance: Int) {
  require 0 <= distance <= k < q.size, is_reduced(q, 2)

  spec middle =
    partial_product(q, q, 2 * k, k + 1 + distance) - partial_product(q, q, 2 * k, k - distance)
  claim (middle - q[k]) % 2 == 0

  if distance > 0 { other_products_pair_up(q, k, distance - 1) }
}
