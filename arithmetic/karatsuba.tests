import random

const moduli: List<u64> = [
  2,
  1000,
  1 << 29,
  (1 << 29) + 1,
  1_000_000_007,
  (1 << 32) - 1,
  1 << 32,
  1 << 63,
  u64.max_value(),
]

fn expect_same_as_unsplit(a: [u64], b: [u64], modulus: u64) {
  for parity in 0..2 {
    expect half_product(a, b, parity, modulus)
      == List.filled_by(a.size, k => product_coefficient(a, b, 2 * k + parity, modulus))
  }
}

test "(1 + 2x + 3x^2)(4 + 5x) is 4 + 13x + 22x^2 + 15x^3" {
  expect half_product([1, 2, 3], [4, 5], 0, 17) == [4, 5, 0]
  expect half_product([1, 2, 3], [4, 5], 1, 17) == [13, 15, 0]
}

test "splitting doesn't change a product, whatever the two sizes are" {
  modulus = each(moduli)
  var rng = random.new(modulus)
  for (a_size, b_size) in [
    (0, 5),
    (126, 127),
    (127, 128),
    (517, 518),
    (600, 0),
    (600, 1),
    (300, 700),
  ] {
    a = List.filled_by(a_size, _ => rng.next() % modulus)
    b = List.filled_by(b_size, _ => rng.next() % modulus)
    expect_same_as_unsplit(a, b, modulus)
  }
}

test "sums of the largest residues don't wrap" {
  (modulus, size) = (each(moduli), each(126, 600))
  largest = List.filled(size, modulus - 1)
  expect_same_as_unsplit(largest, largest, modulus)
}
