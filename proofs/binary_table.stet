// What binary_jump.stet's table holds. It has a row for each parity, nibble and value.
import ../arithmetic/products { coefficient, is_reduced }

// A byte of a row. Its bits are every second coefficient of Q times the row's nibble, modulo 2.
pub spec fn entry(q: [Int], row: Int, at: Int) -> u8 {
  opaque

  chosen(u8.wrap(row % 16), shifts(q, first_degree(row, at)))
}

// A byte of Q times each of 1, x, x^2 and x^3.
spec fn shifts(q: [Int], from: Int) -> (u8, u8, u8, u8) {
  (
    packed(q, q.size, from),
    packed(q, q.size, from - 1),
    packed(q, q.size, from - 2),
    packed(q, q.size, from - 3),
  )
}

spec fn chosen(nibble: u8, bytes: (u8, u8, u8, u8)) -> u8 {
  opaque

  only_if(nibble & 1, bytes.0)
    ^ only_if(nibble & 2, bytes.1)
    ^ only_if(nibble & 4, bytes.2)
    ^ only_if(nibble & 8, bytes.3)
}

spec fn only_if(bit: u8, byte: u8) -> u8 {
  if bit == 0 { 0 } else { byte }
}

pub spec fn first_degree(row: Int, at: Int) -> Int { 16 * at + row / 64 - 4 * (row / 16 % 4) }

// A byte of the coefficients at `from`, `from + 2` and so on, leaving out those from `count` on.
pub spec fn packed(q: [Int], count: Int, from: Int) -> u8 {
  claim if from >= count or from <= -15 { result == 0 }

  if count <= 0 { return 0 }
  gap = count - 1 - from
  is_set = 0 <= gap < 16 and gap % 2 == 0 and coefficient(q, count - 1) == 1
  if is_set {
    packed(q, count - 1, from) | (u8(1) << (gap / 2))
  } else {
    packed(q, count - 1, from)
  }
}

// A byte while the rows for single bits are filled in, just before Q's coefficient at `degree` is
// multiplied by x^power.
pub spec fn early_entry(q: [Int], row: Int, at: Int, power: Int, degree: Int) -> u8 {
  opaque

  bit = match row % 16 {
    1 => 0
    2 => 1
    4 => 2
    8 => 3
    else => return 0
  }

  own_power = 4 * (row / 16 % 4) + bit
  count = if own_power < power { q.size } else if own_power == power { degree } else { 0 }
  packed(q, count, first_degree(row, at) - bit)
}

pub proof fn power_starts_where_last_ended(q: [Int], row: Int, at: Int, power: Int) {
  require row >= 0

  about early_entry(q, row, at, power, 0)
  claim early_entry(q, row, at, power, 0)
    == if power == 0 { 0 } else { early_entry(q, row, at, power - 1, q.size) }
}

pub proof fn coefficient_sets_one_bit(q: [Int], row: Int, at: Int, power: Int, degree: Int) {
  require 0 <= row < 128, 0 <= power < 16, 0 <= degree < q.size

  spec (half, before) = ((degree + power) / 2, early_entry(q, row, at, power, degree))
  spec own_row = ((degree + power) % 2 * 4 + power / 4) * 16 + (1 << (power % 4))
  spec is_set = row == own_row and at == half / 8 and q[degree] == 1
  claim early_entry(q, row, at, power, degree + 1)
    == if is_set { before | (u8(1) << (half % 8)) } else { before }
}

pub proof fn rows_add_up(q: [Int], first: Int, value: Int, lowest: Int, at: Int) {
  require first >= 0,
    first % 16 == 0,
    1 <= value < 16,
    [1, 2, 4, 8].has(lowest),
    value / lowest % 2 == 1
  claim entry(q, first + value, at)
    == entry(q, first + lowest, at) ^ entry(q, first + value - lowest, at)

  (low, rest) = (u8(lowest), u8(value - lowest))
  prove u8(value) == low ^ rest

  choices_add_up(low, rest, shifts(q, first_degree(first, at)))
}

proof fn choices_add_up(a: u8, b: u8, bytes: (u8, u8, u8, u8)) {
  claim chosen(a ^ b, bytes) == chosen(a, bytes) ^ chosen(b, bytes) by bits
}

pub proof fn single_bits_and_zeros_are_done(q: [Int], row: Int, at: Int) {
  require 0 <= row < 128, row % 16 is 0 | 1 | 2 | 4 | 8 or at < 0 or 16 * at >= q.size + 15

  about early_entry(q, row, at, 16, 0)
  claim early_entry(q, row, at, 16, 0) == entry(q, row, at)
}

pub spec fn bit_of(byte: u8, bit: Int) -> Int {
  opaque

  require 0 <= bit < 8
  claim 0 <= result <= min(byte, 1)

  (byte >> bit) & 1
}

pub proof fn adding_bits(a: u8, b: u8, bit: Int) {
  require 0 <= bit < 8
  claim bit_of(a ^ b, bit) == (bit_of(a, bit) + bit_of(b, bit)) % 2
}

// The coefficient of x^degree in Q times a nibble, before it's reduced.
pub spec fn nibble_product(q: [Int], nibble: u8, degree: Int) -> Int {
  share(q, nibble, degree, 0)
    + share(q, nibble, degree, 1)
    + share(q, nibble, degree, 2)
    + share(q, nibble, degree, 3)
}

pub spec fn share(q: [Int], nibble: u8, degree: Int, bit: Int) -> Int {
  require 0 <= bit < 4

  if bit_of(nibble, bit) == 1 { coefficient(q, degree - bit) } else { 0 }
}

pub proof fn bit_of_entry(q: [Int], row: Int, at: Int, bit: Int) {
  require row >= 0, 0 <= bit < 8, is_reduced(q, 2)

  spec (nibble, from) = (u8(row % 16), first_degree(row, at))
  claim bit_of(entry(q, row, at), bit) == nibble_product(q, nibble, from + 2 * bit) % 2

  bytes = shifts(q, from)
  (a, b) = (only_if(nibble & 1, bytes.0), only_if(nibble & 2, bytes.1))
  (c, d) = (only_if(nibble & 4, bytes.2), only_if(nibble & 8, bytes.3))
  prove bit_of(a ^ b ^ c ^ d, bit)
    == (bit_of(a, bit) + bit_of(b, bit) + bit_of(c, bit) + bit_of(d, bit)) % 2

  prove bit_of(a, bit) == share(q, nibble, from + 2 * bit, 0) by {
    bit_of_packed(q, q.size, from, bit)
  }

  prove bit_of(b, bit) == share(q, nibble, from + 2 * bit, 1) by {
    bit_of_packed(q, q.size, from - 1, bit)
  }

  prove bit_of(c, bit) == share(q, nibble, from + 2 * bit, 2) by {
    bit_of_packed(q, q.size, from - 2, bit)
  }

  prove bit_of(d, bit) == share(q, nibble, from + 2 * bit, 3) by {
    bit_of_packed(q, q.size, from - 3, bit)
  }
}

proof fn bit_of_packed(q: [Int], count: Int, from: Int, bit: Int) {
  require 0 <= bit < 8, is_reduced(q, 2)

  spec degree = from + 2 * bit
  claim bit_of(packed(q, count, from), bit)
    == if degree < count { coefficient(q, degree) } else { 0 }

  if count <= 0 { return }
  bit_of_packed(q, count - 1, from, bit)
}
