// One step of the jump on one block of a fraction, by a fast Fourier transform.
//
// A row has four consecutive coefficients of the numerator P, and the same four of the denominator
// Q. A block of n rows is the fraction modulo x^(4n) - u, for some root of unity u. It splits into
// two blocks of half the size, modulo x^(2n) - sqrt(u) and x^(2n) + sqrt(u), and so on down to
// single rows. Those are multiplied directly, and the products are merged back up. A step keeps
// only half of each product, so the block comes back with half as many rows.
import math { tau }
import ../arithmetic/vectors { Complex, ComplexRow, Row }

// A leaf is the smallest block. It's transposed, so that each of its rows is in a lane.
pub const leaf_rows = 8

type Leaf = [ComplexRow; leaf_rows]

// A polynomial modulo x^4 - w, with a different w in each lane.
type Cubic = [ComplexRow; 4]

// The even powers of a product of Cubics are (low[0] + w high[0]) + (low[1] + w high[1]) x^2.
type EvenPowers { low: [ComplexRow; 2], high: [ComplexRow; 2] }

// Blocks are numbered like the nodes of a heap, so that a node's parts are 2 node and 2 node + 1.
pub type Blocks {
  count: Size,
  rows: Size,
  digits: Size,
  roots: List<Complex>,  // Each node's sqrt(u)
  leaves: List<Leaf>,    // Scratch space for one block
}

// Prepares for a block for each of `angles`, which give its u in parts of a full turn.
pub fn Blocks.new(angles: [Int], full_turn: Size, rows: Size, digits: Size) -> Blocks {
  require rows >= leaf_rows, rows.is_power_of_two()

  count = angles.size
  fine_turn = full_turn * rows
  var root_angles = List.filled(count * rows, 0)
  var roots = List.filled(count * rows, Complex { re: 0.0, im: 0.0 })
  for node in count..count * rows {
    angle = if node < 2 * count {
      angles[node - count] * rows
    } else {
      root_angles[node / 2] + node % 2 * fine_turn / 2
    }

    root_angles[node] = angle / 2
    roots[node] = root_of_unity(angle / 2, fine_turn)
  }

  leaves = List.filled(rows / leaf_rows * digits, [ComplexRow.zero(); leaf_rows])
  Blocks { count, rows, digits, roots, leaves }
}

// The angle is first brought within an eighth of a turn of 0, so that the error is below 3.5 /
// 2^53.
pub fn root_of_unity(angle: Int, full_turn: Size) -> Complex {
  quarters = (8 * angle + full_turn).floor_div(2 * full_turn)
  rest = tau * (F64(4 * angle - quarters * full_turn) / F64(4 * full_turn))
  (cos, sin) = (rest.cos(), rest.sin())
  match quarters.floor_mod(4) {
    0 => Complex { re: cos, im: sin }
    1 => Complex { re: -sin, im: cos }
    2 => Complex { re: -cos, im: -sin }
    else => Complex { re: sin, im: -cos }
  }
}

// Halves each block. They start `stride` rows apart.
pub simd fn Blocks.halve_all(edit self, parity: Size, edit values: [ComplexRow], stride: Size) {
  for number in 0..@count {
    @halve(number, parity, edit values[number * stride..][..@digits * @rows])
  }
}

// Replaces P and Q with the half of P(x) Q(-x) that has this parity, and the even half of
// Q(x) Q(-x), both multiplied by the number of rows.
//
// The coefficients are split into digits, and `block` has the rows for each digit in turn. It's
// left with half as many rows for each of the product's 2 digits - 1 places.
inline fn Blocks.halve(edit self, number: Size, parity: Size, edit block: [ComplexRow]) {
  require block.size == @digits * @rows

  top = @count + number
  leaf_count = @rows / leaf_rows
  for digit in 0..@digits {
    edit rows = block[digit * @rows..][..@rows]
    split_to_leaves(edit rows, @roots, top)
    for leaf in 0..leaf_count {
      node = top * leaf_count + leaf
      edit transposed = @leaves[leaf * @digits + digit]
      transpose_leaf(rows[leaf * leaf_rows..][..leaf_rows], @roots, node, parity, edit transposed)
    }
  }

  for place in 0..2 * @digits - 1 {
    edit rows = block[place * @rows / 2..][..@rows / 2]
    for leaf in 0..leaf_count {
      digits = @leaves[leaf * @digits..][..@digits]
      product = if @digits == 1 {
        leaf_product(digits[..1], 0, @roots, top * leaf_count + leaf)
      } else {
        leaf_product(digits, place, @roots, top * leaf_count + leaf)
      }

      edit out = rows[4 * leaf..][..4]
      for i in 0..4 { out[i].store(product[i]) }
    }

    merge_from_leaves(edit rows, @roots, top)
  }
}

// Each pass over the rows does three levels of splitting, since storing is as slow as computing.
inline fn split_to_leaves(edit rows: [ComplexRow], roots: [Complex], top: Size) {
  levels = (rows.size / leaf_rows).trailing_zeros()
  if levels % 3 == 1 { split_pass<1>(edit rows, roots, top, 0) }
  if levels % 3 == 2 { split_pass<2>(edit rows, roots, top, 0) }
  for level in levels % 3..levels by 3 { split_pass<3>(edit rows, roots, top, level) }
}

inline fn merge_from_leaves(edit rows: [ComplexRow], roots: [Complex], top: Size) {
  levels = (2 * rows.size / leaf_rows).trailing_zeros()
  for pass in 1..=levels / 3 { merge_pass<3>(edit rows, roots, top, levels - 3 * pass) }
  if levels % 3 == 2 { merge_pass<2>(edit rows, roots, top, 0) }
  if levels % 3 == 1 { merge_pass<1>(edit rows, roots, top, 0) }
}

inline fn split_pass<levels>(edit rows: [ComplexRow], roots: [Complex], top: Size, level: Size) {
  gap = rows.size >> (level + levels)
  for part in 0..1 << level {
    factors = factors_at<levels>(roots, (top << level) + part)
    for start in (part * gap) << levels..((part * gap) << levels) + gap {
      var group = [ComplexRow.zero(); 1 << levels]
      for i in 0..1 << levels { group[i] = rows[start + i * gap].loaded() }
      group = split<levels>(group, factors)
      for i in 0..1 << levels { rows[start + i * gap].store(group[i]) }
    }
  }
}

inline fn merge_pass<levels>(edit rows: [ComplexRow], roots: [Complex], top: Size, level: Size) {
  gap = rows.size >> (level + levels)
  for part in 0..1 << level {
    factors = factors_at<levels>(roots, (top << level) + part)
    for start in (part * gap) << levels..((part * gap) << levels) + gap {
      var group = [ComplexRow.zero(); 1 << levels]
      for i in 0..1 << levels { group[i] = rows[start + i * gap].loaded() }
      group = merge<levels>(group, factors)
      for i in 0..1 << levels { rows[start + i * gap].store(group[i]) }
    }
  }
}

// Returns the roots of a node and of those below it, as a heap that starts at 1. A node's second
// part has i times the root of its first, which saves registers.
inline fn factors_at<levels>(roots: [Complex], node: Size) -> [ComplexRow; 1 << levels] {
  var factors = [ComplexRow.zero(); 1 << levels]
  for level in 0..levels {
    for part in 0..1 << level {
      root = ComplexRow.of(roots[(node << level) + part - part % 2])
      factors[(1 << level) + part] = if part % 2 == 0 { root } else { root.times_i() }
    }
  }

  factors
}

inline fn split<levels>(
  take group: [ComplexRow; 1 << levels],
  factors: [ComplexRow; 1 << levels],
) -> [ComplexRow; 1 << levels] {
  for level in 0..levels {
    gap = 1 << (levels - 1 - level)
    for pair in 0..1 << (levels - 1) {
      low = pair + pair / gap * gap
      sum = group[low].plus(group[low + gap], factors[(1 << level) + pair / gap])
      group[low + gap] = (-sum).plus_scaled(group[low], 2.0)
      group[low] = sum
    }
  }

  group
}

// Undoes `split`, apart from doubling at each level.
inline fn merge<levels>(
  take group: [ComplexRow; 1 << levels],
  factors: [ComplexRow; 1 << levels],
) -> [ComplexRow; 1 << levels] {
  for level in reverse 0..levels {
    gap = 1 << (levels - 1 - level)
    for pair in 0..1 << (levels - 1) {
      low = pair + pair / gap * gap
      difference = group[low] - group[low + gap]
      group[low] = group[low] + group[low + gap]
      group[low + gap] = difference.over(factors[(1 << level) + pair / gap])
    }
  }

  group
}

// Splits a leaf into single rows, and returns P's Cubic and then Q's. For an odd parity P is
// divided by x, so that it's always the even powers that are kept.
inline fn transpose_leaf(
  rows: [ComplexRow],
  roots: [Complex],
  node: Size,
  parity: Size,
  edit out: Leaf,
) {
  require rows.size == leaf_rows

  var leaf = [ComplexRow.zero(); leaf_rows]
  for i in 0..leaf_rows { leaf[i] = rows[i].loaded() }
  leaf = split<3>(leaf, factors_at<3>(roots, node))

  var zipped = [ComplexRow.zero(); leaf_rows], dealt = [ComplexRow.zero(); leaf_rows]
  for i in 0..leaf_rows { zipped[i] = leaf[i & 6].zip(leaf[i | 1], i % 2) }
  for i in 0..leaf_rows { dealt[i] = zipped[i & 5].deal(zipped[i | 2], i / 2 % 2) }
  for i in 0..leaf_rows { leaf[i] = dealt[i & 3].deal(dealt[i | 4], i / 4) }
  for i in 4..leaf_rows { out[i].store(leaf[i]) }
  if parity == 0 {
    for i in 0..4 { out[i].store(leaf[i]) }
  } else {
    for i in 0..3 { out[i].store(leaf[i + 1]) }
    out[3].store(leaf[0].over(row_moduli(pair_roots(roots, node))))
  }
}

// Returns the four rows of one place of a leaf's product.
inline fn leaf_product(
  digits: [Leaf],
  place: Size,
  roots: [Complex],
  node: Size,
) -> [ComplexRow; 4] {
  root = pair_roots(roots, node)
  w = row_moduli(root)
  lowest = max(0, place + 1 - digits.size)

  var top = EvenPowers.zero()
  for i in lowest..=place - lowest { top.add(cubic(digits[i], 0), cubic(digits[place - i], 1)) }
  numerator = top.untransposed(w, root)

  // Each product of two different digits of Q occurs twice.
  var bottom = EvenPowers.zero()
  for i in lowest..(place + 1) / 2 { bottom.add(cubic(digits[i], 1), cubic(digits[place - i], 1)) }
  if 2 * lowest < place { bottom.double() }
  if place % 2 == 0 { bottom.add_square(cubic(digits[place / 2], 1)) }

  denominator = bottom.untransposed(w, root)

  var rows = [ComplexRow.zero(); 4]
  for i in 0..4 { rows[i] = numerator[i % 2].deal(denominator[i % 2], i / 2) }
  rows = merge<2>(rows, factors_at<2>(roots, node))
  rows
}

inline fn cubic(leaf: Leaf, which: Size) -> Cubic {
  [leaf[4 * which], leaf[4 * which + 1], leaf[4 * which + 2], leaf[4 * which + 3]]
}

// Returns the root of each pair of a leaf's rows, in both of that pair's lanes.
inline fn pair_roots(roots: [Complex], node: Size) -> ComplexRow {
  four = roots[4 * node..][..4]
  parts = Row.by(lane => if lane % 2 == 0 { four[lane / 2].re } else { four[lane / 2].im })
  ComplexRow { re: parts.zip(parts, 0), im: parts.zip(parts, 1) }
}

// Returns the w of each of a leaf's rows.
inline fn row_moduli(root: ComplexRow) -> ComplexRow {
  signs = Row.by(lane => if lane % 2 == 0 { 1.0 } else { -1.0 })
  ComplexRow { re: root.re * signs, im: root.im * signs }
}

inline fn EvenPowers.zero() -> EvenPowers {
  EvenPowers { low: [ComplexRow.zero(); 2], high: [ComplexRow.zero(); 2] }
}

// Adds the even powers of a(x) b(-x).
inline fn EvenPowers.add(edit self, a: Cubic, b: Cubic) {
  @low[0] = @low[0].plus(a[0], b[0])
  @low[1] = @low[1].plus(a[0], b[2]).minus(a[1], b[1]).plus(a[2], b[0])
  @high[0] = @high[0].minus(a[1], b[3]).plus(a[2], b[2]).minus(a[3], b[1])
  @high[1] = @high[1].minus(a[3], b[3])
}

inline fn EvenPowers.add_square(edit self, a: Cubic) {
  @low[0] = @low[0].plus(a[0], a[0])
  @low[1] = @low[1].plus(a[0] + a[0], a[2]).minus(a[1], a[1])
  @high[0] = @high[0].minus(a[1] + a[1], a[3]).plus(a[2], a[2])
  @high[1] = @high[1].minus(a[3], a[3])
}

inline fn EvenPowers.double(edit self) {
  for i in 0..2 {
    (@low[i], @high[i]) = (@low[i] + @low[i], @high[i] + @high[i])
  }
}

// Merges each pair of lanes, and does two of the three shuffles that turn lanes back into rows.
inline fn EvenPowers.untransposed(self, w: ComplexRow, root: ComplexRow) -> [ComplexRow; 2] {
  constant = @low[0].plus(@high[0], w)
  linear = @low[1].plus(@high[1], w)
  var pair = [constant.zip(linear, 0), constant.zip(linear, 1)]
  pair = merge<1>(pair, [root; 2])
  [pair[0].deal(pair[1], 0), pair[0].deal(pair[1], 1)]
}
