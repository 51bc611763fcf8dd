fn expect_exact_reduction(sums: Sums, modulus: SmallModulus) {
  reducer = Reducer(modulus)
  var folded = sums
  reducer.fold(edit folded)
  for lane, residue in reducer.reduce_scaled(folded) {
    expect folded[lane] <= u64(u32.max_value()) * modulus
    expect residue < modulus and (u64(residue) << 32) % modulus == sums[lane] % modulus
  }
}

test "any sum can be folded and reduced" (sums: Sums, modulus: SmallModulus) {
  expect_exact_reduction(sums, modulus)
}

test "sums at the ends of their range can be folded and reduced" {
  modulus = each(u32(3), 998_244_353, 1_431_655_777, 2_147_483_647)
  most = u64.max_value()
  sums: Sums = [0, 1, modulus, 0xffff_ffff, 1 << 32, 1 << 63, most - most % modulus, most]
  expect_exact_reduction(sums, modulus)
}
