// Products of long polynomials in integers, by Karatsuba's method.
//
// A polynomial is split into its even and odd powers. A product is then made of four products of
// half the size, and three are enough to work those out.
//
// The lists here are filled by loops, since `List.filled_by` is measurably slower.
import ../proofs/splitting
import ./congruence { residue }
import ./modular { Modulus, add, low_half, subtract }
import ./polynomials { product_coefficient }
import ./products { coefficient, is_reduced, partial_product, product_at }

// Below this size, splitting costs more than it saves.
const least_split_size = 64

// A depth that's fixed when the program is built can be proved not to run out of stack. This one is
// enough for a rule of order 125,000, and a longer rule just has longer pieces.
const most_splits = 10

// A product of two small residues has twice their bits, and the rest of the word is room to add
// such products up. That's room for 64, which is enough for any piece that's too short to split.
const small_residue_bits = 29
const small_product_bits = 2 * small_residue_bits
const most_small_products = 1 << (64 - small_product_bits)

// A polynomial's even and odd powers, and the first less the second. The three products of two
// polynomials' parts are held in the same way.
pub data Parts { even: List<u64>, odd: List<u64>, gap: List<u64> }

// Returns the coefficients of x^parity, x^(parity + 2) and so on in the product of a and b, as many
// as a has.
pub fn half_product(a: [u64], b: [u64], parity: Size, modulus: Modulus) -> List<u64> {
  proved require parity <= 1, is_reduced(a, modulus), is_reduced(b, modulus)
  claim result.size == a.size
  claim every k in 0..a.size {
    result[k] == residue(product_at(a, b, 2 * k + parity), modulus)
  }

  (a_even, a_odd) = (every_other(a, 0), every_other(a, 1))
  (b_same, b_other) = (every_other(b, parity), every_other(b, 1 - parity))
  from_even = product<most_splits>(a_even, b_same, modulus)
  from_odd = product<most_splits>(a_odd, b_other, modulus)

  var half = List.filled(a.size, u64(0))
  for k in 0..a.size {
    // The coefficients so far are right.
    invariant every i in 0..k {
      half[i] == residue(product_at(a, b, 2 * i + parity), modulus)
    }

    (x, y) = (coefficient_or_zero(from_even, k), coefficient_or_zero(from_odd, k + parity - 1))
    proof {
      splitting.halves_add_up(a, a_even, a_odd, b, b_same, b_other, parity, k)

      // Either degree may be outside its list.
      splitting.holds_at_any_degree(from_even, a_even, b_same, k, modulus)
      splitting.holds_at_any_degree(from_odd, a_odd, b_other, k + parity - 1, modulus)
      congruence.add_congruences(
        x,
        product_at(a_even, b_same, k),
        y,
        product_at(a_odd, b_other, k + parity - 1),
        modulus,
      )
    }

    half[k] = add(x, y, modulus)
  }

  half
}

fn product<splits>(a: [u64], b: [u64], modulus: Modulus) -> List<u64> {
  proved require is_reduced(a, modulus), is_reduced(b, modulus)
  claim is_product(result, a, b, modulus)

  if splits > 0 {
    if a.size >= least_split_size {
      (left, right) = (split(a, modulus), split(b, modulus))
      parts = Parts {
        even: product<splits - 1>(left.even, right.even, modulus),
        odd: product<splits - 1>(left.odd, right.odd, modulus),
        gap: product<splits - 1>(left.gap, right.gap, modulus),
      }

      proof splitting.three_products_are_enough(a, left, b, right, parts, modulus)
      return parts.join(a.size + b.size, modulus)
    }
  }

  unsplit_product(a, b, modulus)
}

fn unsplit_product(a: [u64], b: [u64], modulus: Modulus) -> List<u64> {
  proved require is_reduced(a, modulus), is_reduced(b, modulus)
  claim is_product(result, a, b, modulus)

  if sums_fit_one_word(a.size, modulus) { return small_product(a, b, modulus) }

  var whole = List.filled(a.size + b.size, u64(0))
  for degree in 0..whole.size { whole[degree] = product_coefficient(a, b, degree, modulus) }
  whole
}

fn sums_fit_one_word(count: Size, modulus: Modulus) -> Bool {
  count <= most_small_products and modulus <= 1 << small_residue_bits
}

simd fn small_product(a: [u64], b: [u64], modulus: Modulus) -> List<u64> {
  proved require is_reduced(a, modulus), is_reduced(b, modulus), sums_fit_one_word(a.size, modulus)
  claim is_product(result, a, b, modulus)

  var whole = List.filled(a.size + b.size, u64(0))
  for degree in 0..whole.size {
    (start, end) = (max(0, degree + 1 - b.size), min(a.size, degree + 1))
    proof products.zeros_add_nothing(a, b, degree, 0, start)
    proof products.zeros_add_nothing(a, b, degree, end, a.size)

    var sum: u64 = 0
    for i in start..end {
      invariant sum <= (i - start) * ((1 << small_product_bits) - 1)
      invariant sum == partial_product(a, b, degree, i)

      // The residues are small already, but `low_half` makes their product quicker.
      sum = sum +% low_half(a[i]) * low_half(b[degree - i])
    }

    whole[degree] = sum % modulus
  }

  whole
}

fn split(a: [u64], modulus: Modulus) -> Parts {
  proved require is_reduced(a, modulus)
  claim result.are_reduced(modulus), result.are_of(a, modulus)

  (even, odd) = (every_other(a, 0), every_other(a, 1))
  var gap = List.filled(even.size, u64(0))
  for k in 0..gap.size {
    gap[k] = subtract(even[k], coefficient_or_zero(odd, k), modulus)
  }

  Parts { even, odd, gap }
}

fn Parts.join(self, size: Size, modulus: Modulus) -> List<u64> {
  proved require @are_reduced(modulus)
  claim result.size == size and every n in 0..size { result[n] == @joined_at(n, modulus) }

  var whole = List.filled(size, u64(0))
  for degree in 0..size {
    k = degree / 2
    whole[degree] = if degree % 2 == 0 {
      add(coefficient_or_zero(@even, k), coefficient_or_zero(@odd, k - 1), modulus)
    } else {
      both = add(coefficient_or_zero(@even, k), coefficient_or_zero(@odd, k), modulus)
      subtract(both, coefficient_or_zero(@gap, k), modulus)
    }
  }

  whole
}

fn every_other(a: [u64], parity: Size) -> List<u64> {
  proved require parity <= 1
  claim is_every_other(result, a, parity)

  var half = List.filled((a.size + 1 - parity) / 2, u64(0))
  for k in 0..half.size { half[k] = a[2 * k + parity] }
  half
}

// A polynomial's coefficients are 0 beyond both of its ends.
inline fn coefficient_or_zero(a: [u64], degree: Int) -> u64 {
  claim result == coefficient(a, degree)

  a.get(degree) else 0
}

pub spec fn is_product(c: [Int], a: [Int], b: [Int], m: Int) -> Bool {
  m > 0
    and c.size == a.size + b.size
    and every n in 0..c.size { c[n] == residue(product_at(a, b, n), m) }
}

pub spec fn is_every_other(half: [Int], a: [Int], parity: Int) -> Bool {
  half.size == (a.size + 1 - parity) / 2
    and every k in 0..half.size { half[k] == coefficient(a, 2 * k + parity) }
}

spec fn Parts.are_reduced(self, m: Int) -> Bool {
  is_reduced(@even, m) and is_reduced(@odd, m) and is_reduced(@gap, m)
}

pub spec fn Parts.are_of(self, a: [Int], m: Int) -> Bool {
  m > 0
    and is_every_other(@even, a, 0)
    and is_every_other(@odd, a, 1)
    and @gap.size == @even.size
    and every k in 0..@gap.size { @gap[k] == residue(@even[k] - coefficient(@odd, k), m) }
}

// A coefficient of the whole product, from the three products of the parts.
pub spec fn Parts.joined_at(self, degree: Int, m: Int) -> Int {
  require m > 0

  k = degree / 2
  if degree % 2 == 0 {
    residue(coefficient(@even, k) + coefficient(@odd, k - 1), m)
  } else {
    residue(residue(coefficient(@even, k) + coefficient(@odd, k), m) - coefficient(@gap, k), m)
  }
}
