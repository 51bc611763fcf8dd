import big { Nat }

const largest_prime: u64 = 18_446_744_073_709_551_557

test add {
  2, 3, 7 => 5
  3, 4, 7 => 0
  5, 0, 7 => 5
  largest_prime - 1, largest_prime - 1, largest_prime => 18_446_744_073_709_551_555
}

test subtract {
  5, 3, 7                             => 2
  3, 5, 7                             => 5
  0, largest_prime - 1, largest_prime => 1
}

test power {
  0, 0, 2              => 1
  2, 10, 1000          => 24
  2, 64, largest_prime => 59
}

test "a residue times its inverse is 1" (number: u64) {
  prime = each(u64(2), 3, 1_000_000_007, largest_prime)
  residue = number % (prime - 1) + 1
  expect inverse(residue, prime) is some(other) and multiply(residue, other, prime) == 1
}

expect inverse(6, 15) is none

test "the greatest common divisor is found as a multiple" (a: u64, modulus: Modulus) {
  (divisor, multiple) = common_divisor(a, modulus)
  expect divisor == a.gcd(modulus) and multiply(a, multiple, modulus) == divisor % modulus
}

test "a sum of products agrees with big integers" (pairs: List<(u64, u64)>, modulus: Modulus) {
  var sum = ProductSum(), exact = Nat.zero()
  for (a, b) in pairs {
    sum.add(a, b)
    exact = exact.add(Nat.from_u64(a).mul(Nat.from_u64(b)))
  }

  expect exact.div_rem(Nat.from_u64(modulus))?.remainder == Nat.from_u64(sum.reduce(modulus))
}

test "a sum can overflow its double word many times" {
  var sum = ProductSum()
  for _ in 0..1000 { sum.add(largest_prime - 1, largest_prime - 1) }
  expect sum.reduce(largest_prime) == 1000
}

test "a square has a square root" (number: u64) {
  prime = each(u64(3), 5, 17, 998_244_353, 1_000_000_007, 0xffff_ffff_0000_0001, largest_prime)
  residue = number % (prime - 1) + 1
  square = multiply(residue, residue, prime)
  expect is_square(square, prime)
  expect [residue, prime - residue].has(square_root(square, prime))
}

expect [u64(1), 2, 3, 4, 5, 6].filter(a => is_square(a, 7)) == [1, 2, 4]
