fn is_prime_by_trial_division(number: u64) -> Bool {
  for divisor in 2..=number.isqrt() {
    if number % divisor == 0 { return false }
  }

  number >= 2
}

test "small numbers agree with trial division" {
  for number in u64(0)..5000 {
    expect is_prime(number) == is_prime_by_trial_division(number)
  }
}

test "numbers of 32 bits agree with trial division" (number: u32) {
  expect is_prime(number) == is_prime_by_trial_division(number)
}

test "large primes are accepted" {
  expect is_prime(
    each(u64(998_244_353), (1 << 61) - 1, 0xffff_ffff_0000_0001, 0xffff_ffff_ffff_ffc5)
  )
}

test "no number above the largest prime is accepted" {
  for gap in u64(0)..58 { expect not is_prime(u64.max_value() - gap) }
}

// Each is the smallest that passes for the first few bases. The last passes for all but 37.
test "strong pseudoprimes are refused" {
  expect not is_prime(each(u64(2047), 1_373_653, 25_326_001, 3_215_031_751, 2_152_302_898_747))
  expect not is_prime(each(u64(3_474_749_660_383), 341_550_071_728_321, 3_825_123_056_546_413_051))
}

// These came from a search of every composite number up to `first_to_pass_four`.
test "each of the four bases is the only one to refuse some composite number" {
  (needed, composite) = each(
    (u64(2), u64(1_024_651)),
    (2, 32_817_151),
    (3, 746_331_041),
    (5, 2_284_453),
    (7, 25_326_001),
  )
  expect not is_prime_by_trial_division(composite) and not is_prime(composite)
  expect [u64(2), 3, 5, 7].filter(base => not is_strong_probable_prime(composite, base)) == [needed]
}
