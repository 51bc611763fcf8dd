// Arithmetic on rows of residues, modulo an odd number below 2^31. A residue is a u32, and products
// accumulate in u64s. The functions on rows become vector instructions in a `simd fn`.

pub const lanes = 8

pub type Residues = [u32; lanes]
pub type Sums = [u64; lanes]
pub type SmallModulus = u32 where 3 <= it < 1 << 31 and it % 2 == 1

// The constants for reducing sums without dividing.
pub type Reducer {
  pub readonly modulus: SmallModulus,
  pub readonly products_per_fold: Int,
  word_residue: u32,   // 2^32 modulo the modulus
  minus_inverse: u32,  // -1 / modulus, modulo 2^32
}

pub fn Reducer.new(modulus: SmallModulus) -> Reducer {
  // An odd number is its own inverse in its low 3 bits, and each of Newton's steps doubles that.
  var inverse: u32 = modulus
  for _ in 0..4 { inverse = inverse *% (2 -% modulus *% inverse) }
  Reducer {
    modulus,
    products_per_fold: products_per_fold(modulus),
    word_residue: u32((u64(1) << 32) % modulus),
    minus_inverse: 0 -% inverse,
  }
}

// How many products fit on top of a folded sum, if their factors are at most the modulus.
fn products_per_fold(modulus: SmallModulus) -> Int {
  claim result >= 2
  claim u32.max_value() * modulus + result * modulus * modulus <= u64.max_value()

  largest_folded: u64 = u32.max_value() * modulus
  largest_product: u64 = modulus * modulus
  Int((u64.max_value() - largest_folded) / largest_product)
}

// The caller has to fold the sums before they would wrap.
pub inline fn add_products(edit sums: Sums, row: Residues, factor: u32) {
  for lane in 0..lanes { sums[lane] = sums[lane] +% u64(row[lane]) * u64(factor) }
}

// Shrinks each sum to at most (2^32 - 1) * modulus, and keeps its residue.
pub inline fn Reducer.fold(self, edit sums: Sums) {
  for lane in 0..lanes {
    sums[lane] = (sums[lane] >> 32) * u64(@word_residue) + (sums[lane] & 0xffff_ffff)
  }
}

// Returns each folded sum divided by 2^32, modulo the modulus, by Montgomery's method.
pub inline fn Reducer.reduce_scaled(self, folded: Sums) -> Residues {
  var residues = [u32(0); lanes]
  for lane in 0..lanes {
    multiple = u32.wrap(folded[lane]) *% @minus_inverse
    scaled = u32((folded[lane] +% u64(multiple) * u64(@modulus)) >> 32)

    // This is below twice the modulus. If it's below the modulus, the difference wraps and loses.
    residues[lane] = min(scaled, scaled -% @modulus)
  }

  residues
}

pub inline fn load(from: [u32], at: Size) -> Residues {
  require at + lanes <= from.size

  var row = [u32(0); lanes]
  for lane in 0..lanes { row[lane] = from[at + lane] }
  row
}

pub inline fn store(edit to: [u32], at: Size, row: Residues) {
  require at + lanes <= to.size

  for lane in 0..lanes { to[at + lane] = row[lane] }
}
